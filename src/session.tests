// These tests read what a session prints, and hold it to the plain model.
import ./ending
import ./fixtures { Stamina, dish_of, each_plot, names_at, shuffled }
import ./guests { Seat }
import ./model { Model }
import ./plot { Part }

type Move = by_number(Dish) | by_name(Dish) | any | follow(Direction, Seat?) | look | nonsense

// The story's paragraphs in these lines, unwrapped.
fn paragraphs(lines: [Text]) -> List<Text> {
  lines
    .filter(line => not line.starts_with(" "))
    .split_where(line => line.is_empty())
    .filter(rows => not rows.is_empty())
    .map(rows => rows.join(" "))
}

// The words of the menu in these lines, if there is one.
fn menu_in(lines: [Text]) -> Text? {
  rest = try lines.join("\n").cut_text("In the sink:").1.map(rest => Text(rest))
  rest.cut_text("\n\n").0.words().list().join(" ")
}

fn expected_menu(party: Evening, washed: [Dish]) -> Text {
  dirty = evening.dishes.filter(dish => not washed.has(dish))
  dirty.map(dish => "{dish + 1} {party.beat(dish).dish}").join(" ")
}

fn name_at(party: Evening, seat: Seat?) -> Text? { names_at(party)[try seat] }

test "a session tells each dish that's picked, once, and shows the rest" (
  number: u16,
  moves: List<Move>,
) {
  party = Evening(number)
  var session = Session(number), plain = Model(party), washed = List<Dish>()
  expect menu_in(session.begin()) == expected_menu(party, [])

  // The moves that are added empty the sink.
  for move in moves + evening.dishes.map(dish => Move.by_number(dish)) {
    reply = session.respond(match move {
      :by_number(dish) => "{dish + 1}"
      :by_name(dish) => "wash the {party.beat(dish).dish}"
      :any => "any"
      :follow(direction, seat) => "{direction.name} {name_at(party, seat) else ""}"
      :look => "look"
      :nonsense => "walrus"
    })

    picked: Dish? = match move {
      :by_number(dish) | :by_name(dish) => if washed.has(dish) { none } else { dish }
      :any => session.narrator.washed.get(washed.size) else panic("'any' washes something")
      :follow(direction, seat) => plain.next_dish(direction, name_at(party, seat))
      :look | :nonsense => none
    }

    var expected = List<Text>()
    if picked is some(dish) {
      washed.push(dish)
      expected = ["~"] + plain.wash(dish)
    }

    if washed.size == evening.dish_count {
      expected += ["~", ending.summary(party, washed)] + plain.afterword()
    } else if picked is not none or move == :look {
      expect menu_in(reply) == expected_menu(party, washed)
    }

    expect paragraphs(reply) == expected.map(paragraph => paragraph.replace("\n", " "))
    expect session.is_over == (washed.size == evening.dish_count)
    if session.is_over { return }
  }
}

test "a whole story has the menu, each dish's paragraphs and the ending" (
  number: u16,
  seed: Int,
  stamina: Stamina,
) {
  party = Evening(number)
  order = shuffled(seed)
  var plain = Model(party), expected = List<Text>()
  for dish in order[..stamina] { expected += ["~"] + plain.wash(dish) }
  expected += ["~", ending.summary(party, order[..stamina])] + plain.afterword()

  printed = paragraphs(story.whole(number, order[..stamina]))
  menu = party.menu
  expect printed[1].contains("you gave them {menu.soup}, {menu.roast} and {menu.dessert},")
  expect printed[2..] == expected.map(paragraph => paragraph.replace("\n", " "))
}

test "'spoon' finds every spoon in the sink" {
  var session = Session(7)
  expect session.respond("spoon").join(" ").contains("Which one: the serving spoon (2) or the pair")
  _ = session.respond("2")
  _ = session.respond("soup spoon")
  expect session.respond("spoon") == ["    If you mean the chewed teaspoon, type 11.", ""]
  expect session.narrator.washed == [1, 9]
}

test "words that fit several dirty dishes get a question, and wash nothing" {
  var session = Session(7)
  reply = session.respond("bowl")
  expect reply == ["    Which one: the sugar bowl (1) or the stranded soup bowl (8)?", ""]
  expect session.narrator.washed == []
  _ = session.respond("1")
  _ = session.respond("bowl")
  expect session.narrator.washed == [0, 7]
}

// The paragraphs of a reply, unwrapped. All of it has to be indented, and end with an empty line.
fn asides(reply: [Text]) -> List<Text> {
  expect reply.last() == "" and reply.all(row => row.size <= 76)
  expect reply.all(row => row.is_empty() or row.starts_with("    "))
  paragraphs(reply.map(row => Text(row.trim_prefix("    "))))
}

// The dishes that the sink or "Which one" shows in this reply, each just as it's written there.
fn dishes_shown(reply: [Text]) -> List<Text> {
  text = reply.join(" ").words().list().join(" ")
  if text.strip_prefix("Which one: ") is some(choices) {
    return choices.trim_suffix("?").split_text(" or ").map(choice => Text(choice))
  }

  var entries = List<Text>()
  for word in (text.strip_prefix("In the sink: ") else return []).words() {
    if word[0].is_digit() { entries.push(word) } else { entries[entries.size - 1].add(" {word}") }
  }

  entries
}

test "a dish typed as the screen shows it is just like its number" (
  number: u16,
  seed: Int,
  stamina: Stamina,
) {
  var session = Session(number)
  var shown = dishes_shown(session.respond("look"))
  expect shown.size == evening.dish_count
  for word in shown.join(" ").words() {
    var asking = copy session
    reply = asking.respond(word)
    if asking.narrator.washed.is_empty() { shown += dishes_shown(reply) }
  }

  for dish in shuffled(seed)[..stamina] { _ = session.respond("{dish + 1}") }
  if session.is_over { return }
  for entry in shown {
    digits = entry.trim_chars(ascii_set_where(c => not c.is_digit()))
    for command in ["", "look at "] {
      var copying = copy session, typing = copy session
      expect copying.respond(command + entry) == typing.respond(command + digits)
    }
  }
}

test "'who' says what the plain model does" (number: u16, seed: Int, stamina: Stamina) {
  var session = Session(number), plain = Model(Evening(number))
  for dish in shuffled(seed)[..stamina] {
    expect asides(session.respond("who")) == plain.who(none)
    _ = session.respond("{dish + 1}")
    _ = plain.wash(dish)
  }

  if session.is_over { return }
  for name in names_at(Evening(number)) + ["Bob"] {
    expect asides(session.respond("who is {name}?")) == plain.who(name)
  }
}

test "following a guest is just like typing the number of the model's dish" (
  number: u16,
  seed: Int,
  stamina: Stamina,
) {
  party = Evening(number)
  var session = Session(number), plain = Model(party)
  for dish in shuffled(seed)[..stamina] {
    _ = session.respond("{dish + 1}")
    _ = plain.wash(dish)
  }

  if session.is_over { return }
  for name in names_at(party) + ["Bob"] {
    for direction in Direction.all {
      var following = copy session, typing = copy session
      reply = following.respond("{direction.name} {name.upper_ascii()}")
      if plain.next_dish(direction, name) is some(dish) {
        expect reply == typing.respond("{dish + 1}")
      } else if plain.has_come_across(name) {
        expect asides(reply) == ["Nothing in the sink remembers {name} {direction.name} than that."]
      } else {
        expect asides(reply) == ["You haven't come across anybody of that name."]
      }

      expect following.narrator.washed == typing.narrator.washed
    }
  }
}

// The lines of a reply to "rack", without their indent, and with each question unwrapped.
fn rack_lines(reply: [Text]) -> List<Text> {
  _ = asides(reply)
  var lines = List<Text>()
  for index, row in reply[..reply.size - 1] {
    if row.starts_with(" ".repeat(10)) and reply[index - 1].starts_with(" ".repeat(10)) {
      // The row above had no room for this row's first word.
      expect reply[index - 1].size + 1 + row[10..].cut(' ').0.size > 76
      lines[lines.size - 1].add(row[9..])
    } else {
      lines.push(row[4..])
    }
  }

  lines
}

test "'rack' says what the plain model does" (number: u16, seed: Int) {
  var session = Session(number), plain = Model(Evening(number))
  for dish in shuffled(seed) {
    expect rack_lines(session.respond("rack")) == plain.rack()
    _ = session.respond("{dish + 1}")
    _ = plain.wash(dish)
  }
}

test "every plot is listed in the rack as the model lists it, unexplained and explained" {
  (theme, number) = each_plot()
  party = Evening(number)
  var session = Session(number), plain = Model(party)
  for part in [Part.second_clue, :first_clue, :secret] {
    dish = dish_of(party, theme, part)
    _ = session.respond("{dish + 1}")
    _ = plain.wash(dish)
    expect rack_lines(session.respond("rack")) == plain.rack()
  }
}

test "asking changes neither the story nor what 'any' picks" (number: u16) {
  names = names_at(Evening(number))
  questions = names.map(name => "who {name}") + ["rack", "who", "later Bob", "earlier Bob"]
  var curious = Session(number), quiet = Session(number)
  while not quiet.is_over {
    for question in questions { _ = curious.respond(question) }
    expect curious.respond("any") == quiet.respond("any")
  }
}

// This goes by what has been printed, and not by the narrator's records.
test "no reply gives away a dish, a guest or a remark that I haven't read" (
  number: u16,
  seed: Int,
) {
  party = Evening(number)
  names = names_at(party)
  order = shuffled(seed)
  var session = Session(number), printed = ""
  for turn, dish in order {
    rack = rack_lines(session.respond("rack"))
    replies = (rack + asides(session.respond("who"))).join(" ")
    for dirty in order[turn..] { expect not replies.contains(party.beat(dirty).dish) }
    for question in rack.filter(line => line.starts_with("  ")) {
      expect printed.contains(question.trim())
    }

    for unmet in names.filter(name => not printed.contains(name)) {
      expect not replies.contains(unmet)
      for command in ["who", "who is", "later", "earlier"] {
        expect session.respond("{command} {unmet}") == session.respond("{command} Bob")
      }
    }

    printed.add(paragraphs(session.respond("{dish + 1}")).join(" "))
  }
}

test "looking says what the plain model does" (number: u16, seed: Int, stamina: Stamina) {
  var session = Session(number), plain = Model(Evening(number))
  for dish in shuffled(seed)[..stamina] {
    _ = session.respond("{dish + 1}")
    _ = plain.wash(dish)
  }

  if session.is_over { return }
  for dish in evening.dishes {
    expect asides(session.respond("look at {dish + 1}")) == [plain.look_at(dish)]
  }
}

test "looking changes neither the story nor what 'any' picks" (number: u16) {
  party = Evening(number)
  looks = evening.dishes.map(dish => "look at the {party.beat(dish).dish}")
    + ["look 1", "look spoon", "look at", "look any", "look later", "look quit"]
  var curious = Session(number), quiet = Session(number)
  while not quiet.is_over {
    for look in looks { _ = curious.respond(look) }
    expect curious.respond("any") == quiet.respond("any")
  }
}

// The names that appear in this text, in that order.
fn names_in(text: Str, names: [Text]) -> List<Text> {
  names.filter(name => text.contains(name)).sorted_by(name => text.cut_text(name).0.size)
}

// This goes by what has been printed, and not by the narrator's records or the model's.
test "looking is true of the scene that's then told, and names nobody ahead of the story" (
  number: u16,
  seed: Int,
) {
  party = Evening(number)
  names = names_at(party)
  var session = Session(number), printed = ""
  for dish in shuffled(seed) {
    [reply] = asides(session.respond("look {dish + 1}")) else panic("a number is one dish")
    told = paragraphs(session.respond("{dish + 1}"))
    in_scene = names_in(told[2], names)  // It follows the break and the dish's description.
    expect names_in(reply, names) == in_scene.filter(name => printed.contains(name))
    unmet = in_scene.count(name => not printed.contains(name))
    for index, words in ["a guest", "two guests", "three guests"] {
      expect reply.contains(words) == (unmet == index + 1)
    }

    if not session.is_over {
      time = reply.cut_last(' ').1?.trim_suffix(".") else panic("it ends with the time")
      row = "{time.pad_start(5)} {party.beat(dish).dish}"
      expect rack_lines(session.respond("rack")).any(line => line.starts_with(row))
    }

    printed.add(told.join(" "))
  }
}
