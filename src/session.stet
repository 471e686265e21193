// The conversation with the reader: a line comes in, and whole lines go out. The story is set flush
// left, and everything else is indented.
import random
import unicode/wrapping
import ./clock
import ./evening { Dish, Evening }
import ./follow { Direction }
import ./glimpse
import ./guests { Acquaintance }
import ./narrator { Narrator, Passage }
import ./phrases
import ./request
import ./stock { Entry }

const width = 76
const indent = "    "
const section_break = "~"

pub type Session {
  number: Int,
  narrator: Narrator,
  rng: random.Rng,  // for "any"
  pub readonly is_over: Bool = false,
}

pub fn Session.new(number: Int) -> Session {
  Session { number, narrator: Narrator(Evening(number)), rng: random.stream(number, 1) }
}

pub fn Session.begin(self) -> List<Text> {
  opening(@number, @narrator) + @menu() + aside(instructions)
}

const instructions = """
  Type a dish's number or part of its name to wash it, "any" to take whatever comes to hand, "look"
  to see the sink, or "quit" to go to bed. Type "later" or "earlier" to follow the evening, with a
  name to follow one guest, and "rack" or "who" to take stock. Type "look at" and a dish to see who
  it remembers.
  """

const stranger = "You haven't come across anybody of that name."

pub fn Session.respond(edit self, line: Str) -> List<Text> {
  require not @is_over

  // Asking and looking change nothing, not even what "any" will pick. Nor does any line that washes
  // nothing.
  claim if request.interpret returned :rack | :who(_) | :look | :look_at(_) {
    identical(self, old self)
  }

  claim if @narrator.washed == old @narrator.washed and not @is_over { identical(self, old self) }

  // Every name that the reader doesn't know gets the same reply, whether or not it's a guest's.
  claim if guests.Company.recognize returned none {
    result == aside(stranger) and identical(self, old self)
  }

  party = @narrator.evening
  names = evening.dishes.map(dish => Text(party.name_of(dish)))
  match request.interpret(line, names, @narrator.washed) {
    :wash(dish) => @wash(dish)
    :any => @wash(@rng.choice(@narrator.dirty()) else panic("the last dish ends the session"))
    :follow(direction, none) => @follow(direction, none)
    :follow(direction, some(name)) =>
      @follow(direction, @narrator.company.recognize(name) else return aside(stranger))
    :perhaps(dish) =>
      aside("If you mean the {party.name_of(dish)}, type {evening.number_of(dish)}.")
    :which_of(dishes) => {
      choices = dishes.map(dish => "the {party.name_of(dish)} ({evening.number_of(dish)})")
      aside("Which one: {choices.join(" or ")}?")
    }
    :rack => @rack()
    :who(none) => @everybody()
    :who(some(name)) => @reminder(@narrator.company.recognize(name) else return aside(stranger))
    :look => @menu()
    :look_at(dishes) => dishes.flat_map(dish => @look_at(dish))
    :help => aside(instructions)
    :quit => @end()
    :unknown => aside("There's nothing like that in the sink. {instructions}")
  }
}

pub fn Session.end(edit self) -> List<Text> {
  @is_over = true
  lines = closing(edit @narrator)
  if @narrator.washed.is_empty() { return lines }
  order = @narrator.washed.map(dish => "{evening.number_of(dish)}").join(",")
  lines
    + aside("To read this story straight through, run the program with:")
    + aside("{@number} --order {order}")
}

fn Session.wash(edit self, dish: Dish) -> List<Text> {
  passage = @narrator.wash(dish) else return @already_washed(dish)
  lines = lines_of(passage)
  lines + if @narrator.dirty().is_empty() { @end() } else { @menu() }
}

fn Session.already_washed(self, dish: Dish) -> List<Text> {
  aside("The {@narrator.evening.name_of(dish)} is in the rack, and has nothing more to tell.")
}

fn Session.look_at(self, dish: Dish) -> List<Text> {
  if @narrator.washed.has(dish) { return @already_washed(dish) }
  seen = glimpse.of(@narrator, dish)
  var people = seen.known.map(guest => guest.name)
  if seen.unmet > 0 {
    people.push("{so_many_guests(seen.unmet)} you haven't come across")
  }

  aside(
    "The {@narrator.evening.name_of(dish)} remembers {phrases.series(people)}, at {clock.in_figures(seen.tick)}."
  )
}

fn so_many_guests(count: Int) -> Str {
  match count {
    1 => "a guest"
    2 => "two guests"
    3 => "three guests"
    else => panic("a scene has at most three roles")
  }
}

fn Session.follow(edit self, direction: Direction, guest: Acquaintance?) -> List<Text> {
  // The search is made from where the story stands, and what it finds is washed.
  claim any follow.next_dish(party, washed, way, seat) returned found {
    identical(party, old @narrator.evening)
      and washed == old @narrator.washed
      and way == direction
      and seat == guest?.seat
      and @narrator.washed == if found is some(dish) { washed + [dish] } else { washed }
  }

  sought = guest?.name else "anything"
  dish = follow.next_dish(@narrator.evening, @narrator.washed, direction, guest?.seat)
    else return aside("Nothing in the sink remembers {sought} {direction.name} than that.")
  @wash(dish)
}

fn Session.rack(self) -> List<Text> {
  entries = stock.rack(@narrator)
  if entries.is_empty() { return aside("The rack is empty.") }
  rows = entries.flat_map(entry => @rows_of(entry))
  ["{indent}In the rack, in the order that things happened:"] + rows + [""]
}

fn Session.rows_of(self, entry: Entry) -> List<Text> {
  time = clock.in_figures(@narrator.evening.sink[entry.dish].tick)
  lead = "{indent}{time.pad_start(5)} "
  name = @narrator.evening.name_of(entry.dish)
  match entry.standing {
    :secret => ["{lead}{name}"]
    :explained(by) => ["{lead}{name}, explained by the {@narrator.evening.name_of(by)}"]
    :unexplained(question) =>
      ["{lead}{name}, unexplained"] + indented(question, " ".repeat(lead.size))
  }
}

fn Session.everybody(self) -> List<Text> {
  met = @narrator.company.acquaintances()
  if met.is_empty() { return aside("You haven't come across anybody yet.") }
  met.flat_map(guest => @reminder(guest))
}

// A guest is only ever introduced in a scene, so some washed dish remembers them.
fn Session.reminder(self, guest: Acquaintance) -> List<Text> {
  dishes = stock.remembering(@narrator.evening, @narrator.washed, guest.seat)
  aside("{guest.introduction} is remembered by {phrases.dish_series(@narrator.evening, dishes)}.")
}

// A dish keeps its number until it's washed.
fn Session.menu(self) -> List<Text> {
  entries = @narrator.dirty().map(dish => {
    number = "{evening.number_of(dish)}".pad_start(2)
    "{number} {@narrator.evening.name_of(dish)}".pad_end(25)
  })

  rows = entries.chunks(3).map(row => indent + row.join("").trim_end())
  ["{indent}In the sink:"] + rows + [""]
}

// The same story as a session that washes these dishes, with nothing else.
pub fn whole_story(number: Int, order: [Dish]) -> List<Text> {
  var teller = Narrator(Evening(number))
  var lines = opening(number, teller)
  for dish in order {
    lines += lines_of(teller.wash(dish) else panic("an order has each dish at most once"))
  }

  lines + closing(edit teller)
}

fn opening(number: Int, teller: Narrator) -> List<Text> {
  ["WASHING UP AFTERWARD", "Evening {number}", ""] + prose([teller.prologue()])
}

fn lines_of(passage: Passage) -> List<Text> {
  [section_break, ""] + prose([passage.at_sink, passage.scene] + passage.remarks)
}

fn closing(edit teller: Narrator) -> List<Text> { [section_break, ""] + prose(teller.epilogue()) }

fn prose(paragraphs: [Text]) -> List<Text> {
  paragraphs.flat_map(paragraph => wrap(paragraph, width) + [""])
}

fn aside(text: Str) -> List<Text> { indented(text, indent) + [""] }

fn indented(text: Str, margin: Str) -> List<Text> {
  wrap(text, width - margin.size).map(row => margin + row)
}

fn wrap(text: Str, columns: Int) -> List<Text> {
  wrapping.at_spaces(text.replace("\n", " "), F64(columns), word => F64(word.size))
}
