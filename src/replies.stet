// The words of everything that's said to the reader outside the story.
import ./clock
import ./evening { Dish, Evening, number_of }
import ./follow { Direction }
import ./glimpse { Glimpse }
import ./guests { Acquaintance }
import ./page { aside }
import ./phrases
import ./stock { Entry }

const instructions = """
  Type a dish's number or part of its name to wash it, "any" to take whatever comes to hand, "look"
  to see the sink, or "quit" to go to bed. Type "later" or "earlier" to follow the evening, with a
  name to follow one guest, and "rack" or "who" to take stock. Type "look at" and a dish to see who
  it remembers.
  """

pub fn help() -> List<Text> { aside(instructions) }

pub fn nothing_like_that() -> List<Text> {
  aside("There's nothing like that in the sink. {instructions}")
}

// A dish keeps its number until it's washed.
pub fn sink(party: Evening, dirty: [Dish]) -> List<Text> {
  entries = dirty.map(dish => "{"{number_of(dish)}".pad_start(2)} {party.name_of(dish)}")
  page.listing("In the sink:", page.columns(entries))
}

pub fn if_you_mean(party: Evening, dish: Dish) -> List<Text> {
  aside("If you mean the {party.name_of(dish)}, type {number_of(dish)}.")
}

pub fn which_one(party: Evening, dishes: [Dish]) -> List<Text> {
  choices = dishes.map(dish => "the {party.name_of(dish)} ({number_of(dish)})")
  aside("Which one: {choices.join(" or ")}?")
}

pub fn already_washed(party: Evening, dish: Dish) -> List<Text> {
  aside("The {party.name_of(dish)} is in the rack, and has nothing more to tell.")
}

pub fn remembers(party: Evening, dish: Dish, seen: Glimpse) -> List<Text> {
  var people = seen.known.map(guest => guest.name)
  if seen.unmet > 0 {
    people.push("{so_many_guests(seen.unmet)} you haven't come across")
  }

  time = clock.in_figures(seen.tick)
  aside("The {party.name_of(dish)} remembers {phrases.series(people)}, at {time}.")
}

fn so_many_guests(count: Int) -> Str {
  match count {
    1 => "a guest"
    2 => "two guests"
    3 => "three guests"
    else => panic("a scene has at most three roles")
  }
}

pub fn nothing_that_way(direction: Direction, guest: Acquaintance?) -> List<Text> {
  sought = guest?.name else "anything"
  aside("Nothing in the sink remembers {sought} {direction.name} than that.")
}

pub fn rack(party: Evening, entries: [Entry]) -> List<Text> {
  if entries.is_empty() { return aside("The rack is empty.") }
  rows = entries.flat_map(entry => rows_of(party, entry))
  page.listing("In the rack, in the order that things happened:", rows)
}

fn rows_of(party: Evening, entry: Entry) -> List<Text> {
  time = clock.in_figures(party.sink[entry.dish].tick).pad_start(5)
  name = party.name_of(entry.dish)
  match entry.standing {
    :secret => page.labeled(time, name)
    :explained(by) => page.labeled(time, "{name}, explained by the {party.name_of(by)}")
    :unexplained(question) => page.labeled(time, "{name}, unexplained", note: question)
  }
}

pub fn nobody_yet() -> List<Text> { aside("You haven't come across anybody yet.") }

pub fn stranger() -> List<Text> { aside("You haven't come across anybody of that name.") }

pub fn reminder(party: Evening, guest: Acquaintance, dishes: [Dish]) -> List<Text> {
  aside("{guest.introduction} is remembered by {phrases.dish_series(party, dishes)}.")
}

pub fn how_to_reread(number: Int, washed: [Dish]) -> List<Text> {
  order = washed.map(dish => "{number_of(dish)}").join(",")
  aside("To read this story straight through, run the program with:")
    + aside("{number} --order {order}")
}
