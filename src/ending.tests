import ./fixtures { dish_of, shuffled }
import ./plot { Part }

test "going to bed early names the mysteries that are left, and no others" (number: Int) {
  party = Evening(number)
  glass = evening.dishes.first_where(dish => party.beat(dish).dish == "cracked glass")
    else panic("it's there")
  plate = evening.dishes.first_where(dish => party.beat(dish).dish == "untouched plate")
    else panic("it's there")
  grudge = dish_of(party, :grudge, :secret)
  expect summary(party, []).ends_with("it can soak.")
  expect summary(party, [glass, plate]).ends_with("over the cracked glass and the untouched plate.")
  expect summary(party, [glass, plate, grudge]).ends_with("awake over the untouched plate.")
  expect summary(party, [grudge, glass]).ends_with("but it will keep.")
}

test "wherever the reader stops, the ending has the unsolved dishes and nothing else" (
  number: Int,
  seed: Int,
) {
  party = Evening(number)
  for count in 1..dish_count {
    washed = shuffled(seed).first_items(count).map(dish => dish)
    unsolved =
      washed.filter(dish => not washed.has(dish_of(party, party.sink[dish].theme, :secret)))
    names = unsolved.map(dish => "the {party.beat(dish).dish}").join(", ")
    plots_begun = Set.of(washed.map(dish => party.sink[dish].theme)).size
    expect summary(party, washed).replace(" and the ", ", the ")
      == "You leave {if count == 11 { "the last dish" } else { "the rest" }} to soak. "
        + if count == 3 * plots_begun {
          "You have no questions, and would like to keep it that way."
        } else if unsolved.is_empty() {
          "There is more to what you have found out, but it will keep."
        } else {
          "You will lie awake over {names}."
        }
  }
}

test "the reader has no questions just when no plot has been left half told" (
  number: Int,
  seed: Int,
) {
  party = Evening(number)
  plot_by_plot = shuffled(seed).sorted_by(dish => Int(party.sink[dish].theme))
  for order in [shuffled(seed), plot_by_plot] {
    for count in 1..dish_count {
      begun = Set.of(order[..count].map(dish => party.sink[dish].theme))
      is_half_told = order[count..].any(dish => begun.has(party.sink[dish].theme))
      expect summary(party, order[..count]).contains("no questions") == not is_half_told
    }
  }
}

// How the verdict begins, if this many clues are washed first, then the secrets, and then the rest.
fn verdict_after(mysteries: Int) -> Text {
  party = Evening(7)
  secrets = evening.dishes.filter(dish => party.sink[dish].part == :secret)
  clues = evening.dishes.filter(dish => not secrets.has(dish))
  ending = summary(party, clues[..mysteries] + secrets + clues[mysteries..])
  ending.trim_prefix("The sink is empty. ").words().list()[..4].join(" ")
}

test verdict_after {
  0 => "You knew the reason"
  1 => "Mostly you knew more"
  3 => "Mostly you knew more"
  4 => "Some of it you"
  5 => "Some of it you"
  6 => "You have been the"
  8 => "You have been the"
}

test "the ending knows how the sink was emptied" (number: Int) {
  party = Evening(number)
  in_order = evening.dishes.sorted_by(dish => party.sink[dish].tick)
  expect summary(party, in_order).contains("exactly the order")
  expect summary(party, in_order.reversed()).contains("exactly backward")
  expect not summary(party, in_order[1..] + in_order[..1]).contains("exactly")

  secrets_first = evening.dishes.sorted_by(dish => party.sink[dish].part != :secret)
  expect summary(party, secrets_first).contains("You knew the reason for everything")
  expect summary(party, secrets_first.reversed()).contains("the last to know")
}

test "only a finished plot has the last word" {
  party = Evening(1)
  love = Part.all.map(part => dish_of(party, :love, part))
  news = Part.all.map(part => dish_of(party, :news, part))
  expect last_to_finish_a_plot(party, love[..2] + news[..2]) is none
  expect last_to_finish_a_plot(party, love + news[..2]) == love[2]
  expect last_to_finish_a_plot(party, love[..2] + news + love[2..]) == love[2]
}
