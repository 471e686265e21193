// A slow, plain narrator, which the tests hold the real one to, word for word. It works from the
// evening's facts and the rules in README.md and NOTES.md. Keep it from calling the code that it
// checks, or one slip would change both. The exception is `clock.lead_in`, which is tested for
// every step.
import ./clock { Tick }
import ./evening { Dish, Evening, Scene }
import ./fixtures { Person, dish_of, people_at }
import ./follow { Direction }
import ./guests { Seat }
import ./motifs { Backdrop }
import ./plot { Part }
import ./themes { Theme }

pub const surprises: List<Text> = [
  "You stop scrubbing. Oh, you think. Oh.",
  "Ah.",
  "There it is.",
  "You thought that you were past being surprised.",
]

pub type Model {
  evening: Evening,
  people: List<Person>,
  washed: List<Dish> = [],
  met: List<Seat> = [],
  story: Text = "",
  backdrops_said: List<(Tick, Text)> = [],
  surprises_left: List<Text> = surprises,
}

pub fn Model.new(take evening: Evening) -> Model { Model { people: people_at(evening), evening } }

// Returns the dish's paragraphs: how it looks, its scene, and what the narrator makes of that.
pub fn Model.wash(edit self, dish: Dish) -> List<Text> {
  scene = @evening.sink[dish]
  beat = @evening.beat(dish)
  last = @washed.last().map(other => @evening.sink[other].tick)
  in_tense = keep_one(beat.action, '[', ']', second: last is some(then) and then > scene.tick)
  action = keep_one(in_tense, '(', ')', second: @has_read(scene.theme, :secret))
  backdrop = @backdrop(scene.tick)
  scripts: List<Text> = [
    Text(beat.at_sink),
    "{clock.lead_in(last, scene.tick)} {action}"
      .replace("<habit>", @habit(scene.theme.a, scene.tick))
      .replace("<backdrop>", backdrop),
  ]

  remarks = if scene.part == :secret { @explain(scene.theme) } else { @react(scene) }
  paragraphs = (scripts + remarks).map(script => @fill_in(scene.theme, script))
  @backdrops_said.push((scene.tick, backdrop))
  @washed.push(dish)
  @story.add(paragraphs.join(" "))
  paragraphs
}

// The afterword of the plot that was finished last, if any was.
pub fn Model.afterword(edit self) -> List<Text> {
  for dish in @washed.reversed() {
    theme = @evening.sink[dish].theme
    if Part.all.all(part => @has_read(theme, part)) {
      return [@fill_in(theme, @evening.strand(theme).plot.afterword)]
    }
  }

  []
}

// Walks along the timeline from the scene that was told last, as far as the first dish that fits.
pub fn Model.next_dish(self, direction: Direction, name: Text?) -> Dish? {
  if name is some(guest) and not @has_come_across(guest) { return none }
  var timeline = @by_time()
  if direction == :earlier { timeline.reverse() }
  var has_set_out = @washed.is_empty()
  for dish in timeline {
    if has_set_out and not @washed.has(dish) {
      if name is not some(guest) or @scene_of(dish).contains(guest) { return dish }
    }

    if @washed.last() == dish { has_set_out = true }
  }

  none
}

// The lines that "rack" gives, with each question on one line.
pub fn Model.rack(self) -> List<Text> {
  if @washed.is_empty() { return ["The rack is empty."] }
  var lines: List<Text> = ["In the rack, in the order that things happened:"]
  for dish in @by_time().filter(dish => @washed.has(dish)) {
    scene = @evening.sink[dish]
    plot = @evening.strand(scene.theme).plot
    tens = scene.tick + 3  // of minutes since seven o'clock
    line = "{"{7 + tens / 6}".pad_start(2)}:{tens % 6}0 {@evening.beat(dish).dish}"
    if scene.part == :secret {
      lines.push(line)
    } else if @has_read(scene.theme, :secret) {
      lines.push("{line}, explained by the {plot.secret.dish}")
    } else {
      var again = copy self
      question = again.fill_in(scene.theme, plot.clue(scene.part).question)
      lines += ["{line}, unexplained", "      {question}"]
    }
  }

  lines
}

pub fn Model.has_come_across(self, name: Str) -> Bool { @story.contains(name) }

// The paragraphs that "who" gives, for everybody or for one name.
pub fn Model.who(self, name: Text?) -> List<Text> {
  met = @people
    .filter(person => @has_come_across(person.name))
    .sorted_by(person => @story.cut_text(person.name).0.size)
  asked = met.filter(person => name is none or name == person.name)
  if asked.is_empty() {
    return ["You haven't come across anybody {if name is none { "yet" } else { "of that name" }}."]
  }

  asked.map(person => {
    dishes = @by_time().filter(dish => @washed.has(dish) and @scene_of(dish).contains(person.name))
    list = dishes.map(dish => "the {@evening.beat(dish).dish}").join(", ")
    (most, last) = list.cut_last(',')
    "{person.introduction} is remembered by {most}{last.map(rest => " and{rest}") else ""}."
  })
}

// What "look" says of a dish. Guests who haven't been met are counted, after the others.
pub fn Model.look_at(self, dish: Dish) -> Text {
  name = @evening.beat(dish).dish
  if @washed.has(dish) {
    return "The {name} is in the rack, and has nothing more to tell."
  }

  scene = @scene_of(dish)
  named = @people
    .map(person => person.name)
    .filter(guest => scene.contains(guest))
    .sorted_by(guest => scene.cut_text(guest).0.size)
  var listed = named.filter(guest => @has_come_across(guest))
  if listed.size < named.size {
    counts: List<Text> = ["a guest", "two guests", "three guests"]
    listed.push("{counts[named.size - listed.size - 1]} you haven't come across")
  }

  list = listed.join(", ")
  (most, last) = list.cut_last(',')
  tens = @evening.sink[dish].tick + 3  // of minutes since seven o'clock
  time = "{7 + tens / 6}:{tens % 6}0"
  "The {name} remembers {most}{last.map(rest => " and{rest}") else ""}, at {time}."
}

// The scene as it would be told if this dish were washed first.
fn Model.scene_of(self, dish: Dish) -> Text {
  var fresh = Model { evening: @evening, people: @people }
  fresh.wash(dish)[1]
}

// All of the dishes, washed or not.
fn Model.by_time(self) -> List<Dish> {
  var timeline = List<Dish>()
  for tick in 0..clock.tick_count {
    if @evening.sink.find_where(scene => scene.tick == tick) is some(dish) { timeline.push(dish) }
  }

  timeline
}

fn Model.has_read(self, theme: Theme, part: Part) -> Bool {
  @washed.has(dish_of(@evening, theme, part))
}

// What follows a clue.
fn Model.react(self, scene: Scene) -> List<Text> {
  plot = @evening.strand(scene.theme).plot
  clue = plot.clues[if scene.part == :first_clue { 0 } else { 1 }]
  if @has_read(scene.theme, :secret) { return [clue.recognition] }
  if @has_read(scene.theme, :first_clue) or @has_read(scene.theme, :second_clue) {
    return [clue.question, plot.theory]
  }

  [clue.question]
}

// What follows a secret. The clues are answered in the order that they were read.
fn Model.explain(edit self, theme: Theme) -> List<Text> {
  plot = @evening.strand(theme).plot
  answers: List<Text> = @washed.flat_map(dish => {
    plot.clues.filter(clue => clue.beat == @evening.beat(dish)).map(clue => Text(clue.answer))
  })

  if answers.is_empty() { return [plot.omen] }
  surprise = @surprises_left.remove(0)
  ["{surprise} {if answers.size == 2 { plot.retraction } else { "" }} {answers.join(" ")}"]
}

// Keeps one wording from each pair between these brackets.
fn keep_one(script: Str, open: Ascii, close: Ascii, second: Bool) -> Text {
  (before, some(rest)) = script.cut(open) else return script
  (pair, some(after)) = rest.cut(close) else panic("a bracket is closed")
  (one, some(other)) = pair.cut('|') else panic("a pair has two wordings")
  "{before}{if second { other } else { one }}{keep_one(after, open, close, second)}"
}

// The times at which the reader has seen a scene with this mark.
fn Model.times_read(self, mark: Str) -> List<Tick> {
  @washed
    .filter(dish => @evening.beat(dish).action.contains(mark))
    .map(dish => @evening.sink[dish].tick)
}

fn Model.habit(self, seat: Seat, now: Tick) -> Text {
  own_scenes = @evening.sink.filter(scene => scene.theme.a == seat).map(scene => scene.tick)
  seen = @times_read("<habit>").filter(then => own_scenes.has(then))
  gesture = @evening.habits[seat].gesture
  if seen.is_empty() { return gesture }
  if seen.any(then => then < now) { "{gesture} again" } else { "{gesture}, not for the last time," }
}

fn Model.backdrop(self, now: Tick) -> Text {
  backdrop = @evening.backdrops.first_where(each => each.noticed.has(now)) else return ""
  seen =
    @times_read("<backdrop>").filter(then => backdrop.noticed.has(then) and backdrop.is_on[then])
  kind = backdrop.kind
  latest_before = seen.filter(then => then < now).max()
  soonest_after = seen.filter(then => then > now).min()
  last_word =
    @backdrops_said.last_where(((then, said)) => backdrop.noticed.has(then) and said != "")
  would_jar = last_word is some((then, said)) and then < now and said.contains(" had ")
  match (backdrop.is_on[now], latest_before, soonest_after) {
    (true, some(then), _) if is_one_spell(backdrop, then, now) =>
      "{kind.subject} was {if would_jar { "" } else { "still " }}{kind.doing}."
    (true, some(_), _) => "{kind.subject} was {kind.doing} again."
    (true, none, some(then)) if is_one_spell(backdrop, now, then) =>
      "{kind.subject} was already {kind.doing}."
    (true, none, some(_)) => "{kind.subject} was {kind.doing}, not for the last time."
    (true, none, none) => kind.first
    (false, some(_), _) => "{kind.subject} had {kind.ended}."
    (false, none, some(_)) if backdrop.is_on.find(true) is some(start) and start > now =>
      "{kind.subject} had not yet {kind.begun}."
    (false, none, _) => ""
  }
}

fn is_one_spell(backdrop: Backdrop, from: Tick, to: Tick) -> Bool {
  backdrop.is_on[from..to + 1].all(is_on => is_on)
}

// Fills in who and what. Nothing here depends on the order, but for where a guest is introduced.
fn Model.fill_in(edit self, theme: Theme, script: Str) -> Text {
  var text = script
    .replace("<soup>", @evening.menu.soup)
    .replace("<roast>", @evening.menu.roast)
    .replace("<dessert>", @evening.menu.dessert)
    .replace("<detail>", @evening.strand(theme).detail)
  for (letter, seat) in [("A", theme.a), ("B", theme.b), ("C", theme.c)] {
    person = @people[seat]
    if not @met.has(seat) and text.cut_text("<{letter}>") is (before, some(after)) {
      text = "{before}{person.introduction}{after}"
      @met.push(seat)
    }

    text = text.replace("<{letter}>", person.name)
    for (his, hers) in [("he", "she"), ("He", "She"), ("him", "her"), ("his", "her")] {
      text = text.replace("<{letter}.{his}>", if person.is_woman { hers } else { his })
    }
  }

  text.words().list().join(" ").replace(",,", ",").replace(",.", ".")
}
