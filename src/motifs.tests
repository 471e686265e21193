// What's said at `now` about a rain that falls from tick 2 to tick 5, and from tick 9 to the end.
// Every scene but the one at tick 3 looks out of the window.
fn rain_at(now: Tick, ticks_told: List<Tick>) -> Text? {
  var rain = Backdrop { kind: :rain, is_on: [false; tick_count], noticed: [] }
  for tick in 0..tick_count {
    rain.is_on[tick] = 2 <= tick <= 5 or tick >= 9
    if tick != 3 { rain.noticed.push(tick) }
  }

  rain.continuity(ticks_told, now).map(continuity => rain.kind.sentence(continuity))
}

test rain_at {
  4, []            => "Outside, it was raining."
  4, [3]           => "Outside, it was raining."
  4, [0, 7]        => "Outside, it was raining."
  5, [2]           => "The rain was still coming down."
  9, [5]           => "The rain was coming down again."
  23, [4, 9]       => "The rain was still coming down."
  2, [5]           => "The rain was already coming down."
  2, [12]          => "The rain was coming down, not for the last time."
  7, [4]           => "The rain had stopped."
  1, [12]          => "The rain had not yet begun."
  7, [12]          => none
  1, []            => none

  // "Still" goes if the last word on the rain was of an earlier lull, whatever was told since.
  12, [4, 9, 7]    => "The rain was coming down."
  5, [2, 1]        => "The rain was coming down."
  12, [4, 9, 7, 3] => "The rain was coming down."
  12, [9, 1, 7]    => "The rain was coming down."

  // It stays if that lull came later, went unmentioned or wasn't the last word.
  5, [2, 7]        => "The rain was still coming down."
  5, [2, 1, 7]     => "The rain was still coming down."
  12, [9, 7]       => "The rain was still coming down."
  12, [4, 7, 9]    => "The rain was still coming down."
  12, [9, 1, 20]   => "The rain was still coming down."
  12, [4, 7]       => "The rain was coming down again."
}

fn habit_at(now: Tick, ticks_told: List<Tick>) -> Text {
  Habit { gesture: "sighed", ticks: [4, 10] }.repetition(ticks_told, now).suffix()
}

test habit_at {
  4, []       => ""
  10, []      => ""
  10, [3, 11] => ""
  10, [4]     => " again"
  4, [10]     => ", not for the last time,"
}

test "every backdrop is on at some time, and off at another" (seed: u32) {
  var rng = random.new(seed)
  is_on = spells(edit rng)
  expect is_on.has(true) and is_on.has(false)
}
