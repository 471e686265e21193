// These tests read the finished prose, as a reader would, and hold it against the evening.
import ./fixtures { Stamina, dish_of, each_plot, shuffled }
import ./model { Model, surprises }
import ./motifs

const names: List<Text> = [
  "Ines", "Marguerite", "Priya", "Odile", "Hana", "Winifred", "Zadie", "Noor",
  "Tobias", "Anselm", "Kwame", "Lorcan", "Dmitri", "Felix", "Ravi", "Gus",
]

fn passages(evening: Evening, order: [Dish]) -> List<Passage> {
  var narrator = Narrator(evening)
  order.map(dish => narrator.wash(dish) else panic("the dishes are all different"))
}

fn Passage.whole(self) -> Text { "{@at_sink} {@scene} {@remarks.join(" ")}" }

// The runs of a script that are outside all of its marks.
fn fixed_runs(text: Str) -> List<Text> {
  var runs: List<Text> = [""], depth = 0
  for char in text.replace("\n", " ").chars {
    match char {
      '[' | '(' | '<' => {
        depth += 1
        runs.push("")
      }
      ']' | ')' | '>' => depth -= 1
      else => if depth == 0 { runs[runs.size - 1].push_char(char) }
    }
  }

  runs.map(run => Text(run.trim()))
}

fn gestures() -> List<Text> {
  Set.of(motifs.gestures.flat_map(gesture => {
    ["his", "her"].map(pronoun => gesture.replace("<A.his>", pronoun))
  })).keys()
}

// Who and what a scene shows, leaving out how it's worded.
fn contents(evening: Evening, dish: Dish, scene: Str) -> List<Text> {
  detail = evening.strand(evening.sink[dish].theme).detail
  (names + gestures() + [detail]).filter(word => scene.contains(word))
}

test "each scene has the same events in any two orders" (number: Int, one: Int, other: Int) {
  evening = Evening(number)
  var by_dish = Map<Dish, List<Text>>()
  for order in [shuffled(one), shuffled(other)] {
    for index, passage in passages(evening, order) {
      dish = order[index]
      shown = contents(evening, dish, passage.scene)
      expect by_dish.get_or_insert(dish, shown) == shown

      var rest = passage.scene[..]
      for run in fixed_runs(evening.beat(dish).action).filter(run => not run.is_empty()) {
        rest = rest.cut_text(run).1 else panic("{run} is missing from {passage.scene}")
      }
    }
  }
}

fn expect_same_as_model(evening: Evening, order: [Dish]) {
  var narrator = Narrator(evening), plain = Model(evening)
  for dish in order {
    passage = narrator.wash(dish) else panic("the dishes are all different")
    expect [passage.at_sink, passage.scene] + passage.remarks == plain.wash(dish)
  }

  expect narrator.epilogue() == [ending.summary(evening, order)] + plain.afterword()
}

test "the story is the plain model's, word for word" (number: Int, seed: Int, stamina: Stamina) {
  expect_same_as_model(Evening(number), shuffled(seed))
  expect_same_as_model(Evening(number), shuffled(seed)[..stamina])
}

// Each plot comes first, when no guest has been met, and last, when they all have.
test "every plot is told as the model tells it, in every order of its dishes" {
  (theme, number) = each_plot()
  evening = Evening(number)
  rest = shuffled(number).filter(dish => evening.sink[dish].theme != theme)
  for first in Part.all {
    others = Part.all.filter(part => part != first)
    for parts in [[first] + others, [first] + others.reversed()] {
      dishes = parts.map(part => dish_of(evening, theme, part))
      expect_same_as_model(evening, dishes)
      expect_same_as_model(evening, rest + dishes)
    }
  }
}

test "each guest is introduced where they first appear, and nowhere else" (number: Int, seed: Int) {
  story = passages(Evening(number), shuffled(seed)).map(passage => passage.whole()).join(" ")
  present = names.filter(name => story.contains(name))
  expect present.size == 5
  for name in present {
    after_name = story.cut_text(name).1 else panic("it's present")
    expect [", a ", ", your ", ", the "].any(start => after_name.starts_with(start))
    expect story.count(after_name.first_bytes(28)) == 1
  }
}

test "a scene is 'earlier', with a 'had', just when it came before the last" (
  number: Int,
  seed: Int,
) {
  evening = Evening(number)
  order = shuffled(seed)
  for index, passage in passages(evening, order) {
    is_earlier = index > 0 and evening.sink[order[index]].tick < evening.sink[order[index - 1]].tick
    expect passage.scene.contains(" earlier, ") == is_earlier
    expect passage.scene.contains(" later, ") == (index > 0 and not is_earlier)

    first_verb = evening.beat(order[index]).action.cut('[').1 else panic("it has a verb")
    [past, past_perfect, ..] =
      first_verb.split_in(ascii_set("|]")).list() else panic("and two tenses")
    expect passage.scene.contains(if is_earlier { past_perfect } else { past })
    expect passage.scene.cut_text(". ").0.contains(" had ") == is_earlier
  }
}

// The words about time that the prose puts to a habit or a backdrop. This isn't the narrator's own
// type, and the phrases below are written out again, so that a slip there can't change the tests.
type TimeWords = news | bare | still | again | already | not_for_the_last_time | ended | not_yet

// One scene's word on a habit or a backdrop, with what the reader had heard of it by then.
data Mention {
  now: Tick,
  words: TimeWords,
  showings: List<Tick>,  // the scenes that had shown it happening
  lull: Tick?,           // the scene that had spoken of it last, if that said that it was off
}

// Each passage, with the time of its scene.
type Story = List<(Tick, Passage)>

fn story_of(evening: Evening, order: [Dish]) -> Story {
  in_order = passages(evening, order)
  List.filled_by(order.size, turn => (evening.sink[order[turn]].tick, in_order[turn]))
}

// Walks the story for one thing. A scene that has one of its `signs` has to have just one, and in
// one of these phrases, of which the first that's found counts.
fn mentions(story: Story, signs: [Text], phrases: [(Text, TimeWords)]) -> List<Mention> {
  var found = List<Mention>(), showings = List<Tick>(), lull: Tick? = none
  for (now, passage) in story {
    count = signs.sum(sign => passage.scene.count(sign))
    if count == 0 { continue }
    expect count == 1
    (_, words) = phrases.first_where(((phrase, _)) => passage.scene.contains(phrase))
      else panic("no known phrase is in {passage.scene}")
    found.push(Mention { now, words, showings, lull })
    lull = if words is :ended | :not_yet { now } else { none }
    if lull is none { showings.push(now) }
  }

  found
}

fn habit_mentions(story: Story) -> List<Mention> {
  gestures().flat_map(gesture => {
    mentions(
      story,
      [gesture],
      [
        ("{gesture} again", :again),
        ("{gesture}, not for the last time", :not_for_the_last_time),
        (gesture, :bare),
      ],
    )
  })
}

fn backdrop_mentions(story: Story, backdrop: Backdrop) -> List<Mention> {
  kind = backdrop.kind
  mentions(
    story,
    [Text(kind.first), "{kind.subject} was ", "{kind.subject} had "],
    [
      (Text(kind.first), :news),
      ("{kind.subject} was {kind.doing}.", :bare),
      ("{kind.subject} was still {kind.doing}.", :still),
      ("{kind.subject} was {kind.doing} again.", :again),
      ("{kind.subject} was already {kind.doing}.", :already),
      ("{kind.subject} was {kind.doing}, not for the last time.", :not_for_the_last_time),
      ("{kind.subject} had {kind.ended}.", :ended),
      ("{kind.subject} had not yet {kind.begun}.", :not_yet),
    ],
  )
}

test "every 'again' and 'still' in the prose is true of the timeline" (number: Int, seed: Int) {
  evening = Evening(number)
  story = story_of(evening, shuffled(seed))
  var checked = habit_mentions(story)
  for mention in checked {
    expect (mention.words == :again) == mention.showings.any(then => then < mention.now)
  }

  for backdrop in evening.backdrops {
    for mention in backdrop_mentions(story, backdrop) {
      now = mention.now
      latest = mention.showings.filter(then => then < now).max()
      is_unbroken = latest is some(then) and backdrop.is_on[then..now + 1].all(is_on => is_on)
      if mention.words is :still | :bare { expect is_unbroken }
      if mention.words == :again {
        expect latest is not none and backdrop.is_on[now] and not is_unbroken
      }

      checked.push(mention)
    }
  }

  // There are no others, but for the "still" in a lead-in that stays in the same course.
  for (now, passage) in story {
    here = checked.filter(mention => mention.now == now)
    in_lead_in = if passage.scene.contains(" later, with ") { 1 } else { 0 }
    words = passage.whole().split_in(ascii_set(" ,.")).map(word => Text(word))
    expect words.count(word => word == "again") == here.count(mention => mention.words == :again)
    expect words.count(word => word == "still")
      == in_lead_in + here.count(mention => mention.words == :still)
  }
}

test "'still' is left out just when the last that I heard was of an earlier lull" (
  number: Int,
  seed: Int,
) {
  evening = Evening(number)
  story = story_of(evening, shuffled(seed))
  for backdrop in evening.backdrops {
    for mention in backdrop_mentions(story, backdrop) {
      follows_lull = mention.lull is some(then) and then < mention.now
      if mention.words == :still { expect not follows_lull }
      if mention.words == :bare { expect follows_lull }
    }
  }
}

test "'already', 'not yet' and the like are true, and only of what's been read" (
  number: Int,
  seed: Int,
) {
  evening = Evening(number)
  story = story_of(evening, shuffled(seed))
  for mention in habit_mentions(story) {
    if mention.words == :not_for_the_last_time {
      expect mention.showings.any(then => then > mention.now)
    }
  }

  for backdrop in evening.backdrops {
    is_on = backdrop.is_on
    for mention in backdrop_mentions(story, backdrop) {
      Mention { now, words, showings, .. } = mention
      match words {
        :news => expect is_on[now] and showings.is_empty()
        :already => expect showings.any(then => then > now and not is_on[now..then + 1].has(false))
        :not_for_the_last_time =>
          expect is_on[now] and showings.any(then => then > now and is_on[now..then].has(false))
        :not_yet => expect not is_on[..now + 1].has(true) and showings.any(then => then > now)
        :ended => expect not is_on[now] and showings.any(then => then < now)
        :bare | :still | :again => {}  // The two tests above check these.
      }
    }
  }
}

// Whether the prose has all of a script's own words.
fn says(prose: Str, text: Script) -> Bool { fixed_runs(text).all(run => prose.contains(run)) }

test "a scene is a mystery until its secret is told, and is then explained" (
  number: Int,
  seed: Int,
) {
  evening = Evening(number)
  order = shuffled(seed)
  for index, passage in passages(evening, order) {
    scene = evening.sink[order[index]]
    plot = evening.strand(scene.theme).plot
    remark = passage.remarks.join(" ")
    read_so_far = order[..index].map(dish => evening.beat(dish).dish)
    knows_secret = read_so_far.has(plot.secret.dish)
    is_secret = evening.beat(order[index]) == plot.secret
    clues_read = plot.clues.count(clue => read_so_far.has(clue.beat.dish))
    expect says(remark, plot.omen) == (is_secret and clues_read == 0)
    expect says(remark, plot.theory) == (not is_secret and not knows_secret and clues_read == 1)
    expect says(remark, plot.retraction) == (is_secret and clues_read == 2)
    for clue in plot.clues {
      is_this_clue = evening.beat(order[index]) == clue.beat
      expect says(remark, clue.question) == (is_this_clue and not knows_secret)
      expect says(remark, clue.recognition) == (is_this_clue and knows_secret)
      expect says(remark, clue.answer) == (is_secret and read_so_far.has(clue.beat.dish))
      if is_this_clue and clue.beat.action.cut('(').1 is some(choice) {
        [puzzled, knowing, ..] = choice.split_in(ascii_set("|)")).list() else panic("two wordings")
        expect says(passage.scene, if knows_secret { knowing } else { puzzled })
        expect knows_secret or not says(passage.scene, knowing)
      }
    }
  }
}

// Washes each plot in turn, with its parts in this order, and returns where each surprise came.
fn surprised_at(parts: List<Part>) -> List<(Int, Text)> {
  evening = Evening(7)
  order = Theme.all.flat_map(theme => parts.map(part => dish_of(evening, theme, part)))
  var found = List<(Int, Text)>()
  for index, passage in passages(evening, order) {
    for surprise in surprises {
      if passage.whole().contains(surprise) { found.push((index, surprise)) }
    }
  }

  found
}

test "only a secret that explains something is a surprise, and each is milder than the last" {
  expect surprised_at([:first_clue, :second_clue]) == []
  expect surprised_at([:secret, :first_clue, :second_clue]) == []
  expect surprised_at([:first_clue, :second_clue, :secret]).map(found => found.0) == [2, 5, 8, 11]
  expect surprised_at([:second_clue, :secret, :first_clue]) == [
    (1, "You stop scrubbing. Oh, you think. Oh."),
    (4, "Ah."),
    (7, "There it is."),
    (10, "You thought that you were past being surprised."),
  ]
}

test "the prose has no marks or stray punctuation left in it" (number: Int, seed: Int) {
  for passage in passages(Evening(number), shuffled(seed)) {
    strays = ["<", ">", "[", "]", "(", ")", "|", "\n", "  ", " ,", ",,", ",.", ",?", ",'", ",:"]
    expect strays.filter(stray => passage.whole().contains(stray)) == []
  }
}

test "a whole story ends with the afterword of the last dish's plot" (number: Int, seed: Int) {
  var narrator = Narrator(Evening(number))
  order = shuffled(seed)
  for dish in order { _ = narrator.wash(dish) }
  [_, afterword] = narrator.epilogue() else panic("a summary and an afterword")
  expect says(
    afterword,
    narrator.evening.strand(narrator.evening.sink[order[11]].theme).plot.afterword,
  )
}

test "a clean dish has nothing more to tell" {
  var narrator = Narrator(Evening(1))
  expect narrator.wash(4) is not none
  expect narrator.wash(7) is not none
  expect narrator.wash(4) is none
  expect narrator.washed == [4, 7]
}
