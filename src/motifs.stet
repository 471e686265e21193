// The things that run through an evening, and so earn an "again" or a "still": each guest's habit,
// and the weather and the neighbors. `ticks_told` is what `told.ticks` gives.
import random
import ./clock { Tick, tick_count }

// Something that a guest does for a moment, at these ticks. A gesture's only mark is <A.his>.
pub data Habit { gesture: Text, ticks: List<Tick> }

pub const gestures: List<Text> = [
  "wound <A.his> watch",
  "polished <A.his> glasses",
  "tugged <A.his> left ear",
  "cracked one knuckle",
  "pushed up <A.his> sleeves",
  "hummed two bars of a hymn",
  "smoothed an eyebrow",
  "twisted a shirt button",
]

pub type Repetition = unremarked | again | not_for_the_last_time

pub fn Habit.repetition(self, ticks_told: [Tick], now: Tick) -> Repetition {
  // It's "again" exactly when the reader has seen it done at an earlier time.
  claim (result == :again) == any tick in @ticks { tick < now and ticks_told.has(tick) }
  claim (result == :not_for_the_last_time)
    == (result != :again and any tick in @ticks { tick > now and ticks_told.has(tick) })

  seen = ticks_told.filter(tick => @ticks.has(tick))
  if seen.any(tick => tick < now) {
    :again
  } else if seen.any(tick => tick > now) {
    :not_for_the_last_time
  } else {
    :unremarked
  }
}

pub table Repetition.suffix(self) -> Str {
  :unremarked            => ""
  :again                 => " again"
  :not_for_the_last_time => ", not for the last time,"
}

// `first` is for a reader who hasn't heard of it. The other columns fit together in `sentence`.
pub table Kind | is_weather: Bool | first: Str | subject: Str | doing: Str | begun: Str
    | ended: Str {
  rain  | true  | "Outside, it was raining."                     | "The rain"           | "coming down"    | "begun"           | "stopped"
  snow  | true  | "Outside, it was snowing."                     | "The snow"           | "falling"        | "begun"           | "stopped"
  wind  | true  | "A wind was leaning on the windows."           | "The wind"           | "at the windows" | "risen"           | "dropped"
  piano | false | "Upstairs, somebody was practicing the piano." | "The piano upstairs" | "going"          | "started"         | "stopped"
  dog   | false | "Next door, a dog was barking."                | "The dog next door"  | "barking"        | "started barking" | "gone quiet"
  alarm | false | "Down the street, a car alarm was going off."  | "The car alarm"      | "wailing"        | "gone off"        | "given up"
}

// Something that goes on in spells. The scenes at the `noticed` ticks show whether it's going on.
pub data Backdrop { kind: Kind, is_on: [Bool; tick_count], noticed: List<Tick> }

// Returns whether a backdrop is on at each tick. Its spells are longer than the lulls between them.
pub fn spells(edit rng: random.Rng) -> [Bool; tick_count] {
  var is_on = [false; tick_count], tick = if rng.chance(0.6) { 0 } else { rng.between(2, 6) }
  while tick < tick_count {
    end = min(tick + rng.between(6, 13), tick_count)
    for each_tick in tick..end { is_on[each_tick] = true }
    tick = end + rng.between(2, 5)
  }

  is_on
}

// How a backdrop's state in one scene relates to what the reader has heard of it. The first case
// that's true applies.
pub type Continuity =
  | first                  // it's on, and the reader hasn't heard of it
  | after_word_of_lull     // as `still`, but the last that the reader heard was of an earlier lull
  | still                  // it has been on ever since a scene that showed it
  | again                  // it's on, after a lull since such a scene
  | already                // it stays on until such a scene
  | not_for_the_last_time  // it's on, with a lull to come before such a scene
  | over                   // it's off, after such a scene
  | not_yet                // it has never been on, and such a scene lies ahead

pub fn Kind.sentence(self, continuity: Continuity) -> Text {
  match continuity {
    :first => @first
    :still => "{@subject} was still {@doing}."
    :after_word_of_lull => "{@subject} was {@doing}."
    :again => "{@subject} was {@doing} again."
    :already => "{@subject} was already {@doing}."
    :not_for_the_last_time => "{@subject} was {@doing}, not for the last time."
    :over => "{@subject} had {@ended}."
    :not_yet => "{@subject} had not yet {@begun}."
  }
}

// Returns how to put the backdrop's state at `now`, or none if it's off and the reader has no
// reason to wonder about it.
pub fn Backdrop.continuity(self, ticks_told: [Tick], now: Tick) -> Continuity? {
  // It's said to be going on exactly when it is.
  claim @is_on[now]
    == (result
      is some(:first | :still | :after_word_of_lull | :again | :already | :not_for_the_last_time))

  // "Still" and "already" join this scene to one that was told, with no lull in between.
  claim (result is some(:still | :after_word_of_lull)) == any then in ticks_told {
    then < now and @noticed.has(then) and every t in then..=now { @is_on[t] }
  }

  claim if result == :already {
    any then in ticks_told {
      then > now and @noticed.has(then) and every t in now..=then { @is_on[t] }
    }
  }

  // "Still" never seems to contradict what the reader heard last, and is left out only if it would.
  claim if result == :still { not @was_last_heard_off(ticks_told, now) }
  claim if result == :after_word_of_lull { @was_last_heard_off(ticks_told, now) }

  // "Again" needs a lull since a scene that was told, and "not for the last time" one to come.
  claim if result == :again {
    any then in ticks_told {
      then < now and @is_seen_on(then) and any t in then..=now { not @is_on[t] }
    }
  }

  claim if result == :not_for_the_last_time {
    any then in ticks_told {
      then > now and @is_seen_on(then) and any t in now..=then { not @is_on[t] }
    }
  }

  // When it's off, that's remarked on just if the reader has seen it on.
  claim (result == :over) == @is_said_over(ticks_told, now)
  claim (result == :not_yet) == @is_said_not_yet(ticks_told, now)

  // It's only news once.
  claim if result == :first {
    every then in ticks_told { then == now or not @is_seen_on(then) }
  }

  if not @is_on[now] { return @continuity_when_off(ticks_told, now) }
  before = ticks_told.filter(then => then < now and @shows_on(then))
  after = ticks_told.filter(then => then > now and @shows_on(then))
  if before.any(then => not @is_on[then..now].has(false)) {
    heard_of_lull = @last_mention(ticks_told) is some(then) and then < now and not @is_on[then]
    return if heard_of_lull { :after_word_of_lull } else { :still }
  }

  if not before.is_empty() { return :again }
  if after.any(then => not @is_on[now..then].has(false)) { return :already }
  if not after.is_empty() { return :not_for_the_last_time }
  :first
}

// Whether the scene at this tick shows the backdrop going on.
fn Backdrop.shows_on(self, tick: Tick) -> Bool { @noticed.has(tick) and @is_on[tick] }

// How to put it that the backdrop is off at `now`, if the reader has reason to wonder.
fn Backdrop.continuity_when_off(self, ticks_told: [Tick], now: Tick) -> Continuity? {
  if ticks_told.any(then => then < now and @shows_on(then)) { return :over }
  has_begun = @is_on[..now].has(true)
  if not has_begun and ticks_told.any(then => then > now and @shows_on(then)) { return :not_yet }
  none
}

// The time of the last scene to say anything of the backdrop. A lull may have gone unmentioned.
fn Backdrop.last_mention(self, ticks_told: [Tick]) -> Tick? {
  for turn, then in reverse ticks_told {
    if not @noticed.has(then) { continue }
    if @is_on[then] or @continuity_when_off(ticks_told[..turn], then) is not none { return then }
  }

  none
}

// The claims don't use `shows_on`, so that a slip there can't change them too.
spec fn Backdrop.is_seen_on(self, tick: Tick) -> Bool {
  @is_on[tick] and any noticed in @noticed { noticed == tick }
}

spec fn Backdrop.is_said_over(self, ticks_told: [Tick], now: Tick) -> Bool {
  not @is_on[now] and any then in ticks_told { then < now and @is_seen_on(then) }
}

spec fn Backdrop.is_said_not_yet(self, ticks_told: [Tick], now: Tick) -> Bool {
  (every t in 0..=now { not @is_on[t] })
    and any then in ticks_told { then > now and @is_seen_on(then) }
}

// Whether the scene that was told at this turn said that it had ended or not yet begun.
spec fn Backdrop.was_said_off(self, ticks_told: [Tick], turn: Int) -> Bool {
  0 <= turn < ticks_told.size
    and @noticed.has(ticks_told[turn])
    and (@is_said_over(ticks_told[..turn], ticks_told[turn])
      or @is_said_not_yet(ticks_told[..turn], ticks_told[turn]))
}

// Whether a scene that happened before `now` said that, and nothing has been said of it since.
spec fn Backdrop.was_last_heard_off(self, ticks_told: [Tick], now: Tick) -> Bool {
  any turn, then in ticks_told {
    then < now and @was_said_off(ticks_told, turn) and every since in turn + 1..ticks_told.size {
      not @is_seen_on(ticks_told[since]) and not @was_said_off(ticks_told, since)
    }
  }
}
