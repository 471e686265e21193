// Tells each dish's scene in words that suit what the reader has been told so far.
import ./clock { Tick }
import ./ending
import ./evening { Dish, Evening, Scene }
import ./guests { Company, Seat }
import ./motifs { Backdrop, Habit }
import ./plot { Part }
import ./script { Piece, Pronoun, Script, Wording }
import ./suspense
import ./themes { Theme }
import ./told

// The paragraphs that one dish adds to the story.
pub data Passage { at_sink: Text, scene: Text, remarks: List<Text> }

pub type Narrator {
  pub readonly evening: Evening,
  pub readonly washed: List<Dish> = [],       // in the order of washing
  pub readonly passages: List<Passage> = [],  // what each of those dishes told
  pub readonly company: Company,
}
  // No scene is told twice.
  claim every dish in @washed { @washed.count(other => other == dish) == 1 }
  claim @passages.size == @washed.size

pub fn Narrator.new(take evening: Evening) -> Narrator {
  claim result.washed == [] and identical(result.evening, old evening)
  claim every seat: Seat { not result.company.has_met(seat) }

  Narrator { company: Company(evening.guests), evening }
}

pub fn Narrator.prologue(self) -> Text {
  menu = @evening.menu
  """
    The guests have gone. There were five of them, and you gave them {menu.soup}, {menu.roast} and
    {menu.dessert}, which means that you saw most of your own party from the kitchen door. The dishes
    were closer, and they remember. You run the water until it is hot.
    """
}

pub fn Narrator.dirty(self) -> List<Dish> {
  claim every dish: Dish { result.has(dish) == not @washed.has(dish) }

  evening.dishes.filter(dish => not @washed.has(dish))
}

// Tells the dish's scene, or returns none if it has been told.
pub fn Narrator.wash(edit self, dish: Dish) -> Passage? {
  claim (result is none) == (old @washed).has(dish)
  claim @washed == if result is none { old @washed } else { old @washed + [dish] }
  claim match result {
    some(passage) => @passages == old @passages + [passage]
    none => identical(self, old self)
  }

  // Telling the story doesn't change what happened.
  claim identical(@evening, old @evening)

  // The narrator remembers just who has been mentioned, and so who needs introducing.
  claim remembers_mentions(old @company, @company)
  claim before Company.mention(company, _) { remembers_mentions(old @company, company) }
  claim Company.acquaintances never called

  // The rest is about what the narrator's choices are based on, wherever they're made.
  spec party = old @evening
  spec scene = party.sink[dish]
  spec so_far = (old @washed).map(other => party.sink[other])
  spec last_tick = so_far.last().map(last => last.tick)

  // The scene that's returned was written from this dish's own script, after its lead-in.
  claim if result is some(passage) {
    any clock.lead_in(_, _) returned lead_in {
      any write(_, _, text) returned prose {
        prose == passage.scene and text == "{lead_in} {party.beat(dish).action}"
      }
    }
  }

  // Every blank is one of a script's own, and is filled in for this scene of this evening.
  claim before fill(_, view, piece) {
    identical(view.evening, party)
      and view.scene == scene
      and last script.pieces_of(_, _) returned pieces
      and pieces.has(piece)
  }

  // "Earlier", "later" and "had" are all measured from the scene that was washed last.
  claim before clock.lead_in(from, to) { from == last_tick and to == scene.tick }
  claim before script.pieces_of(_, wording) {
    wording.steps_back == (last_tick is some(then) and scene.tick < then)
  }

  // "Again", "still" and the like look back on just the scenes that have been washed.
  claim before Habit.repetition(habit, ticks, now) {
    habit == party.habits[scene.theme.a] and now == scene.tick and ticks == ticks_of(so_far)
  }

  claim before Backdrop.continuity(backdrop, ticks, now) {
    party.backdrops.has(backdrop)
      and backdrop.noticed.has(now)
      and now == scene.tick
      and ticks == ticks_of(so_far)
  }

  // A scene is a mystery or an explanation by which of its own plot's dishes have been washed.
  claim before script.pieces_of(_, wording) {
    wording.knows_secret == has_part(so_far, scene.theme, :secret)
  }

  claim suspense.remarks called == (result is not none)
  claim before suspense.remarks(part, parts) {
    part == scene.part
      and every other: Part { parts.has(other) == has_part(so_far, scene.theme, other) }
  }

  // Only the remarks that were chosen are looked up, and in this scene's plot.
  claim before suspense.Remark.script(remark, plot) {
    plot == party.strand(scene.theme).plot
      and any suspense.remarks(_, _) returned chosen { chosen.has(remark) }
  }

  // The narrator is surprised just when a mystery is solved, and knows how many have been.
  claim suspense.surprise called == (result is not none and solves_mystery(scene, so_far))
  claim before suspense.surprise(count) { count == mysteries_solved(so_far) }

  if @washed.has(dish) { return none }
  passage = tell(edit @company, @evening, @washed, dish)
  @washed.push(dish)
  @passages.push(passage)
  passage
}

// Whether `now` has met the guests that `start` had, those mentioned since, and nobody else.
spec fn remembers_mentions(start: Company, now: Company) -> Bool {
  every seat: Seat {
    now.has_met(seat) == (start.has_met(seat) or Company.mention(_, seat) returned _)
  }
}

spec fn ticks_of(scenes: [Scene]) -> [Tick] { scenes.map(scene => scene.tick) }

spec fn has_part(scenes: [Scene], theme: Theme, part: Part) -> Bool {
  any scene in scenes { scene.theme == theme and scene.part == part }
}

// Whether this scene is the secret of a plot that the reader has already come across.
spec fn solves_mystery(scene: Scene, so_far: [Scene]) -> Bool {
  scene.part == :secret and any other in so_far { other.theme == scene.theme }
}

spec fn mysteries_solved(scenes: [Scene]) -> Int {
  last = scenes.last() else return 0
  others = scenes[..scenes.size - 1]
  mysteries_solved(others) + if solves_mystery(last, others) { 1 } else { 0 }
}

// The story's last paragraphs, whether or not the sink is empty.
pub fn Narrator.epilogue(edit self) -> List<Text> {
  claim @washed == old @washed and identical(@evening, old @evening)
  claim before Company.mention(company, _) { remembers_mentions(old @company, company) }
  claim Company.acquaintances never called

  // An afterword tells its plot's secret and speaks of its clues, so it waits for all three.
  claim before write(_, view, text) {
    text == (old @evening).strand(view.scene.theme).plot.afterword and every part: Part {
      has_part((old @washed).map(dish => (old @evening).sink[dish]), view.scene.theme, part)
    }
  }

  summary = ending.summary(@evening, @washed)
  dish = ending.last_to_finish_a_plot(@evening, @washed) else return [summary]
  scene = @evening.sink[dish]
  wording = Wording { knows_secret: true }
  view = Viewpoint { evening: @evening, scene, ticks_told: [], wording }
  [summary, write(edit @company, view, @evening.strand(scene.theme).plot.afterword)]
}

// Where the story stands as a paragraph is written.
type Viewpoint { evening: read Evening, scene: Scene, ticks_told: List<Tick>, wording: Wording }

fn tell(edit company: Company, evening: Evening, washed: [Dish], dish: Dish) -> Passage {
  scene = evening.sink[dish]
  beat = evening.beat(dish)
  ticks_told = told.ticks(evening, washed)
  wording = Wording {
    steps_back: clock.step(ticks_told.last(), scene.tick) is :earlier(_),
    knows_secret: told.secret(evening, washed, scene.theme) is not none,
  }

  view = Viewpoint { evening, scene, ticks_told, wording }
  lead_in = clock.lead_in(ticks_told.last(), scene.tick)
  var passage = Passage {
    at_sink: write(edit company, view, beat.at_sink),
    // allow(slow-guard): a script is one paragraph, and is checked once for each dish
    scene: write(edit company, view, "{lead_in} {beat.action}"),
    remarks: [],
  }

  for remark in remarks_on(evening, washed, scene) {
    invariant remembers_mentions(old company, company)

    passage.remarks.push(write(edit company, view, remark))
  }

  passage
}

// Whether this scene solves a mystery, if it's told after those dishes.
fn is_explanation(evening: Evening, washed: [Dish], scene: Scene) -> Bool {
  claim result == solves_mystery(scene, washed.map(dish => evening.sink[dish]))

  scene.part == :secret and not told.parts(evening, washed, scene.theme).is_empty()
}

fn count_explanations(evening: Evening, washed: [Dish]) -> Int {
  claim result == mysteries_solved(washed.map(dish => evening.sink[dish]))

  var count = 0
  for index, dish in washed {
    if is_explanation(evening, washed[..index], evening.sink[dish]) { count += 1 }
  }

  count
}

// Returns a script for each paragraph. A theory is an afterthought, so it has one of its own.
fn remarks_on(evening: Evening, washed: [Dish], scene: Scene) -> List<Script> {
  strand = evening.strand(scene.theme)
  var paragraphs: List<Text> = [""]
  if is_explanation(evening, washed, scene) {
    paragraphs[0] = suspense.surprise(count_explanations(evening, washed))
  }

  for remark in suspense.remarks(scene.part, told.parts(evening, washed, scene.theme)) {
    if remark == :theory { paragraphs.push("") }
    paragraphs[paragraphs.size - 1].add(" {remark.script(strand.plot)}")
  }

  paragraphs.map(paragraph => Script(paragraph))
}

fn write(edit company: Company, view: Viewpoint, text: Script) -> Text {
  claim remembers_mentions(old company, company)
  claim before Company.mention(asked, _) { remembers_mentions(old company, asked) }

  var paragraph = ""
  for piece in script.pieces_of(text, view.wording) {
    paragraph.add(fill(edit company, view, piece))
  }

  // An introduction or an aside ends with a comma, which gives way to the script's own punctuation.
  paragraph.words().list().join(" ").replace(",,", ",").replace(",.", ".")
}

fn fill(edit company: Company, view: Viewpoint, piece: Piece) -> Text {
  // Who does what, and what's eaten, owe nothing to what has been told.
  claim match piece {
    :words(text) => result == text
    :name(role) => any Company.mention(_, seat) returned name {
      seat == view.scene.theme.seat(role) and result == name
    }
    :pronoun(role, pronoun) =>
      result == inflect(company.pronouns(view.scene.theme.seat(role)), pronoun)
    :detail => result == view.evening.strand(view.scene.theme).detail
    :soup => result == view.evening.menu.soup
    :roast => result == view.evening.menu.roast
    :dessert => result == view.evening.menu.dessert
    :habit | :backdrop => true  // These are worded by what has been told. See the claims on `wash`.
  }

  theme = view.scene.theme
  match piece {
    :words(text) => text
    :name(role) => company.mention(theme.seat(role))
    :pronoun(role, pronoun) => inflect(company.pronouns(theme.seat(role)), pronoun)
    :habit => {
      habit = view.evening.habits[theme.a]
      habit.gesture.replace("<A.his>", company.pronouns(theme.a).possessive)
        + habit.repetition(view.ticks_told, view.scene.tick).suffix()
    }
    :backdrop => backdrop_sentence(view)
    :detail => view.evening.strand(theme).detail
    :soup => view.evening.menu.soup
    :roast => view.evening.menu.roast
    :dessert => view.evening.menu.dessert
  }
}

fn inflect(pronouns: guests.Pronouns, pronoun: Pronoun) -> Text {
  match pronoun {
    :subject => pronouns.subject
    :capital_subject => pronouns.subject[..1].upper_ascii() + pronouns.subject[1..]
    :object => pronouns.object
    :possessive => pronouns.possessive
  }
}

// This is empty if there's nothing to remark on.
fn backdrop_sentence(view: Viewpoint) -> Text {
  now = view.scene.tick
  backdrop = view.evening.backdrops.first_where(each => each.noticed.has(now))
    else panic("a scene with a <backdrop> is dealt one")
  continuity = backdrop.continuity(view.ticks_told, now) else return ""
  backdrop.kind.sentence(continuity)
}
