// These tests type lines into a session. Those that go only by its words are in printed.tests.
import ./ending
import ./fixtures { Stamina, dish_of, each_plot, names_at, shuffled }
import ./guests { Seat }
import ./model { Model }
import ./plot { Part }
import ./screen { asides, dishes_shown, menu_in, paragraphs, rack_lines }

// ---- Against the plain model

type Move = by_number(Dish) | by_name(Dish) | any | follow(Direction, Seat?) | look | nonsense

fn expected_menu(party: Evening, washed: [Dish]) -> Text {
  dirty = evening.dishes.filter(dish => not washed.has(dish))
  dirty.map(dish => "{dish + 1} {party.beat(dish).dish}").join(" ")
}

fn name_at(party: Evening, seat: Seat?) -> Text? { names_at(party)[try seat] }

test "a session tells each dish that's picked, once, and shows the rest" (
  number: u16,
  moves: List<Move>,
) {
  party = Evening(number)
  var session = Session(number), plain = Model(party), washed = List<Dish>()
  expect menu_in(session.begin()) == expected_menu(party, [])

  // The moves that are added empty the sink.
  for move in moves + evening.dishes.map(dish => Move.by_number(dish)) {
    reply = session.respond(match move {
      :by_number(dish) => "{dish + 1}"
      :by_name(dish) => "wash the {party.beat(dish).dish}"
      :any => "any"
      :follow(direction, seat) => "{direction.name} {name_at(party, seat) else ""}"
      :look => "look"
      :nonsense => "walrus"
    })

    picked: Dish? = match move {
      :by_number(dish) | :by_name(dish) => if washed.has(dish) { none } else { dish }
      :any => session.narrator.washed.get(washed.size) else panic("'any' washes something")
      :follow(direction, seat) => plain.next_dish(direction, name_at(party, seat))
      :look | :nonsense => none
    }

    var expected = List<Text>()
    if picked is some(dish) {
      washed.push(dish)
      expected = ["~"] + plain.wash(dish)
    }

    if washed.size == evening.dish_count {
      expected += ["~", ending.summary(party, washed)] + plain.afterword()
    } else if picked is not none or move == :look {
      expect menu_in(reply) == expected_menu(party, washed)
    }

    expect paragraphs(reply) == expected.map(paragraph => paragraph.replace("\n", " "))
    expect session.is_over == (washed.size == evening.dish_count)
    if session.is_over { return }
  }
}

test "a whole story has the menu, each dish's paragraphs and the ending" (
  number: u16,
  seed: Int,
  stamina: Stamina,
) {
  party = Evening(number)
  order = shuffled(seed)
  var plain = Model(party), expected = List<Text>()
  for dish in order[..stamina] { expected += ["~"] + plain.wash(dish) }
  expected += ["~", ending.summary(party, order[..stamina])] + plain.afterword()

  printed = paragraphs(story.whole(number, order[..stamina]))
  menu = party.menu
  expect printed[1].contains("you gave them {menu.soup}, {menu.roast} and {menu.dessert},")
  expect printed[2..] == expected.map(paragraph => paragraph.replace("\n", " "))
}

// A session and the model, which have washed the same dishes.
type InStep { session: Session, plain: Model }

fn InStep.new(number: Int) -> InStep {
  InStep { session: Session(number), plain: Model(Evening(number)) }
}

fn InStep.wash(edit self, dishes: [Dish]) {
  for dish in dishes {
    _ = @session.respond("{dish + 1}")
    _ = @plain.wash(dish)
  }
}

test "'who' says what the plain model does" (number: u16, seed: Int, stamina: Stamina) {
  var both = InStep(number)
  for dish in shuffled(seed)[..stamina] {
    expect asides(both.session.respond("who")) == both.plain.who(none)
    both.wash([dish])
  }

  if both.session.is_over { return }
  for name in names_at(Evening(number)) + ["Bob"] {
    expect asides(both.session.respond("who is {name}?")) == both.plain.who(name)
  }
}

test "following a guest is just like typing the number of the model's dish" (
  number: u16,
  seed: Int,
  stamina: Stamina,
) {
  var both = InStep(number)
  both.wash(shuffled(seed)[..stamina])
  if both.session.is_over { return }
  for name in names_at(Evening(number)) + ["Bob"] {
    for direction in Direction.all {
      var following = copy both.session, typing = copy both.session
      reply = following.respond("{direction.name} {name.upper_ascii()}")
      if both.plain.next_dish(direction, name) is some(dish) {
        expect reply == typing.respond("{dish + 1}")
      } else if both.plain.has_come_across(name) {
        expect asides(reply) == ["Nothing in the sink remembers {name} {direction.name} than that."]
      } else {
        expect asides(reply) == ["You haven't come across anybody of that name."]
      }

      expect following.narrator.washed == typing.narrator.washed
    }
  }
}

test "'rack' says what the plain model does" (number: u16, seed: Int) {
  var both = InStep(number)
  for dish in shuffled(seed) {
    expect rack_lines(both.session.respond("rack")) == both.plain.rack()
    both.wash([dish])
  }
}

test "every plot is listed in the rack as the model lists it, unexplained and explained" {
  (theme, number) = each_plot()
  party = Evening(number)
  var both = InStep(number)
  for part in [Part.second_clue, :first_clue, :secret] {
    both.wash([dish_of(party, theme, part)])
    expect rack_lines(both.session.respond("rack")) == both.plain.rack()
  }
}

test "looking says what the plain model does" (number: u16, seed: Int, stamina: Stamina) {
  var both = InStep(number)
  both.wash(shuffled(seed)[..stamina])
  if both.session.is_over { return }
  for dish in evening.dishes {
    expect asides(both.session.respond("look at {dish + 1}")) == [both.plain.look_at(dish)]
  }
}

// ---- Against a second session

test "asking and looking change neither the story nor what 'any' picks" (number: u16) {
  party = Evening(number)
  questions =
    names_at(party).map(name => "who {name}") + ["rack", "who", "later Bob", "earlier Bob"]
  looks = evening.dishes.map(dish => "look at the {party.beat(dish).dish}")
    + ["look 1", "look spoon", "look at", "look any", "look later", "look quit"]
  for lines in [questions, looks] {
    var curious = Session(number), quiet = Session(number)
    while not quiet.is_over {
      for line in lines { _ = curious.respond(line) }
      expect curious.respond("any") == quiet.respond("any")
    }
  }
}

test "a dish typed as the screen shows it is just like its number" (
  number: u16,
  seed: Int,
  stamina: Stamina,
) {
  var session = Session(number)
  var shown = dishes_shown(session.respond("look"))
  expect shown.size == evening.dish_count
  for word in shown.join(" ").words() {
    var asking = copy session
    reply = asking.respond(word)
    if asking.narrator.washed.is_empty() { shown += dishes_shown(reply) }
  }

  for dish in shuffled(seed)[..stamina] { _ = session.respond("{dish + 1}") }
  if session.is_over { return }
  for entry in shown {
    digits = entry.trim_chars(ascii_set_where(c => not c.is_digit()))
    for command in ["", "look at "] {
      var copying = copy session, typing = copy session
      expect copying.respond(command + entry) == typing.respond(command + digits)
    }
  }
}

// ---- By itself

test "'spoon' finds every spoon in the sink" {
  var session = Session(7)
  expect session.respond("spoon").join(" ").contains("Which one: the serving spoon (2) or the pair")
}

test "words that fit several dirty dishes get a question, and wash nothing" {
  var session = Session(7)
  reply = session.respond("bowl")
  expect reply == ["    Which one: the sugar bowl (1) or the stranded soup bowl (8)?", ""]
  expect session.narrator.washed == []
  _ = session.respond("1")
  _ = session.respond("bowl")
  expect session.narrator.washed == [0, 7]
}

test "part of a word that fits only one dirty dish gets 'If you mean', and washes nothing" {
  var session = Session(7)
  _ = session.respond("2")
  _ = session.respond("soup spoon")
  expect session.respond("spoon") == ["    If you mean the chewed teaspoon, type 11.", ""]
  expect session.narrator.washed == [1, 9]
}

test "any line gets an answer that fits the screen" (number: u16, lines: List<Text>) {
  var session = Session(number)
  for line in lines + List.filled(12, "any") {
    if session.is_over { break }
    reply = session.respond(line)
    expect not reply.is_empty() and reply.all(row => row.size < 80 and not row.contains("\n"))
  }

  expect session.is_over
}
