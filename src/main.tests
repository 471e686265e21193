// These tests run the real main on a simulated machine.
import server/scenarios { run_command }

fn with_tool(scene: fn()) { scenarios.run(main, autostart: false, scene) }

fn play(arguments: Str, input: Str) -> Text {
  result = run_command(arguments, input: input)
  expect result.exit_code == 0 and result.stderr == ""
  result.stdout
}

// The lines that are story, and not a menu or a hint.
fn story_in(output: Str) -> List<Text> {
  output.lines()
    .filter(line => not line.is_empty() and not line.starts_with(" "))
    .map(line => Text(line))
}

test "a dish can be picked by name, and then leaves the sink" with scenarios {
  with_tool(() => {
    output = play("7", "the cracked glass\n")
    menus = output.split_text("In the sink:").map(rest => Text(rest.cut_text("\n\n").0))
    [_, before, after] = menus else panic("two menus")
    expect before.contains("cracked glass") and not after.contains("cracked glass")
    expect after.contains("untouched plate")
  })
}

test "lines that wash nothing leave the story as it was" with scenarios {
  with_tool(() => {
    fumbled = play("7", "3\n3\nwalrus\n\nhelp\n99\n5\n")
    expect story_in(fumbled) == story_in(play("7", "3\n5\n"))
    expect fumbled.contains("is in the rack") and fumbled.contains("nothing like that")
  })
}

test "the story ends with the last dish, with 'quit' or with the input" with scenarios {
  with_tool(() => {
    expect play("7", "any\n".repeat(12)) == play("7", "any\n".repeat(13))
    expect play("7", "any\n".repeat(12)).count("In the sink:") == 12
    expect play("7", "1\nquit\n2\n") == play("7", "1")
  })
}

test "a new evening says its number, which brings it back" with scenarios {
  with_tool(() => {
    output = play("", "1\n2\n")
    expect play(output.lines()[1].trim_prefix("Evening "), "1\n2\n") == output
  })
}

test "the closing line's arguments print the same story, with no menus" with scenarios {
  with_tool(() => {
    for input in ["any\n".repeat(12), "glass\nplate\n"] {
      output = play("7", input)
      [.., arguments] = output.trim().lines() else panic("there's output")
      straight_through = play(arguments.trim(), "")
      expect story_in(straight_through) == story_in(output)
      expect not straight_through.contains("\n ")
    }
  })
}

test "a reader who stops while wondering isn't told that they have no questions" with scenarios {
  with_tool(() => {
    text = story_in(play("2 --order 6", "")).join(" ")
    expect text.contains("You wonder what on earth they did.")
    expect not text.contains("You have no questions")
  })
}

test "a bad order is refused before anything is told" with scenarios {
  with_tool(() => {
    result = run_command("7 --order 1,2,1")
    expect result.exit_code == 2 and result.stdout == ""
    expect result.stderr.contains("different numbers from 1 to 12")
  })
}

test "an evening has to be a whole number that isn't negative" with scenarios {
  with_tool(() => {
    for arguments in ["-1", "tuesday", "1 2"] {
      result = run_command(arguments)
      expect result.exit_code == 2 and result.stdout == ""
    }

    expect run_command("tuesday").stderr.contains("integer")
  })
}

// A reply is what typing a dish's number gives, or these lines, indented, and an empty one.
type Reply = washes(number: Int) | says(Text)

// Checks all that the program prints, against a run in which only the dishes' numbers are typed.
fn expect_replies(evening: Str, turns: [(Text, Reply)]) {
  numbers = turns.map(((_, reply)) => if reply is :washes(number) { "{number}\n" } else { "" })
  var sections = play(evening, numbers.join("")).split_text("~\n").map(part => Text(part)), at = 0
  for (_, reply) in turns {
    match reply {
      :washes(_) => at += 1
      :says(text) => for line in text.lines() + [""] {
        sections[at].add(if line.is_empty() { "\n" } else { "    {line}\n" })
      }
    }
  }

  expect play(evening, turns.map(((line, _)) => "{line}\n").join("")) == sections.join("~\n")
}

test "'later' goes through the whole evening, and 'earlier' back through it" with scenarios {
  with_tool(() => {
    by_time = [6, 8, 10, 5, 7, 9, 4, 2, 1, 11, 12, 3]
    expect_replies("7", by_time.map(number => (Text("later"), Reply.washes(number))))
    expect_replies("7", by_time.reversed().map(number => (Text("earlier"), Reply.washes(number))))
  })
}

test "'later' and 'earlier' pass over clean dishes, and stop at the ends" with scenarios {
  with_tool(() => {
    expect_replies("7", [
      ("8", :washes(8)),
      ("earlier", :washes(6)),
      ("earlier", :says("Nothing in the sink remembers anything earlier than that.")),
      ("later", :washes(10)),
      ("3", :washes(3)),
      ("8", :says("The stranded soup bowl is in the rack, and has nothing more to tell.")),
      ("later", :says("Nothing in the sink remembers anything later than that.")),
    ])
  })
}

const stranger = Reply.says("You haven't come across anybody of that name.")

test "'who' reminds me of the guests that I've met" with scenarios {
  with_tool(() => {
    expect_replies("7", [
      ("who", :says("You haven't come across anybody yet.")),
      ("who Gus", stranger),
      ("3", :washes(3)),
      ("7", :washes(7)),
      ("8", :washes(8)),
      (
        "who",
        :says("""
          Lorcan, a vet who talks to people in the same voice, is remembered by
          the ladle.

          Winifred, your cousin on the loud side of the family, is remembered by
          the ladle.

          Felix, a neighbor you invite so as not to get complaints, is remembered
          by the stranded soup bowl and the untouched plate.

          Odile, the only colleague you kept from the old job, is remembered by
          the untouched plate.
          """),
      ),
    ])
  })
}

test "'who' takes the whole name of a guest that I've met" with scenarios {
  with_tool(() => {
    expect_replies("7", [
      ("9", :washes(9)),
      ("2", :washes(2)),
      ("12", :washes(12)),
      (
        "who is Odile?",
        :says("""
          Odile, the only colleague you kept from the old job, is remembered by
          the cracked glass, the serving spoon and the brandy tumbler.
          """),
      ),
      (
        "who LORCAN",
        :says("""
          Lorcan, a vet who talks to people in the same voice, is remembered by
          the serving spoon.
          """),
      ),
      ("who Felix", stranger),
      ("who Bob", stranger),
      ("who Odi", stranger),
      ("who is", stranger),
      ("who Gus Odile", stranger),
    ])
  })
}

test "a name after 'later' or 'earlier' follows one guest" with scenarios {
  with_tool(() => {
    expect_replies("7", [
      ("later Gus", stranger),
      ("earlier Bob", stranger),
      ("9", :washes(9)),
      ("later Gus", :washes(4)),
      ("later gus", :washes(2)),
      ("later Gus", :washes(11)),
      ("later Gus", :washes(12)),
      ("later Gus", :says("Nothing in the sink remembers Gus later than that.")),
      ("earlier Gus", :washes(5)),
      ("earlier Gus", :says("Nothing in the sink remembers Gus earlier than that.")),
      ("later Felix", stranger),
      ("earlier Lorcan", :washes(10)),
    ])
  })
}

test "'rack' lists the washed dishes by time, with the questions that are open" with scenarios {
  with_tool(() => {
    expect_replies("7", [
      ("rack", :says("The rack is empty.")),
      ("3", :washes(3)),
      ("7", :washes(7)),
      ("8", :washes(8)),
      (
        "rack",
        :says("""
          In the rack, in the order that things happened:
           8:10 stranded soup bowl
           8:50 untouched plate, explained by the stranded soup bowl
          11:20 ladle, unexplained
                They have one refrigerator. Why two jars?
          """),
      ),
    ])
  })
}

test "'rack' leaves out a wrong guess, and drops the questions once they're answered"
    with scenarios {
  with_tool(() => {
    expect_replies("7", [
      ("9", :washes(9)),
      ("2", :washes(2)),
      (
        "the rack",
        :says("""
          In the rack, in the order that things happened:
           9:00 cracked glass, unexplained
                It is a funny story. You have always thought so. What does Odile
                hear in it?
           9:50 serving spoon, unexplained
                It was like the moment in a trial when the lawyer has no further
                questions. But what is the charge?
          """),
      ),
      ("12", :washes(12)),
      (
        "Rack?",
        :says("""
          In the rack, in the order that things happened:
           9:00 cracked glass, explained by the brandy tumbler
           9:50 serving spoon, explained by the brandy tumbler
          10:50 brandy tumbler
          """),
      ),
    ])
  })
}

test "'later' goes on from the scene told last, whatever 'rack' has shown" with scenarios {
  with_tool(() => {
    nothing_later = Reply.says("Nothing in the sink remembers anything later than that.")
    expect_replies("7", [
      ("earlier", :washes(3)),
      ("later", nothing_later),
      ("earlier", :washes(12)),
      ("Earlier, please", :washes(11)),
      (
        "rack",
        :says("""
          In the rack, in the order that things happened:
          10:30 chewed teaspoon, unexplained
                It was a perfectly ordinary compliment, and you thought that you
                took it well. What was the joke?
          10:50 brandy tumbler
          11:20 ladle, unexplained
                They have one refrigerator. Why two jars?
          """),
      ),
      ("later", nothing_later),
    ])
  })
}

const help = """
  Type a dish's number or part of its name to wash it, "any" to take
  whatever comes to hand, "look" to see the sink, or "quit" to go to bed.
  Type "later" or "earlier" to follow the evening, with a name to follow
  one guest, and "rack" or "who" to take stock. Type "look at" and a dish
  to see who it remembers.
  """

test "the instructions have the commands, wherever they appear" with scenarios {
  with_tool(() => {
    expect_replies("7", [("help", :says(help))])
    words = play("7", "walrus\n").words().list().join(" ")
    expect words.count(help.replace("\n", " ")) == 2
  })
}

test "'any' picks the same dishes with questions in between" with scenarios {
  with_tool(() => {
    expect play("31", "any\n".repeat(3)).contains("31 --order 9,2,12")
    expect_replies("31", [
      ("any", :washes(9)),
      (
        "who",
        :says("""
          Anselm, a dentist you once shared a stuck elevator with, is remembered
          by the cracked glass.

          Ravi, the only colleague you kept from the old job, is remembered by the
          cracked glass.

          Lorcan, a piano tuner with opinions about your doorbell, is remembered
          by the cracked glass.
          """),
      ),
      (
        "rack",
        :says("""
          In the rack, in the order that things happened:
          10:00 cracked glass, unexplained
                You have never heard good health wished with such ferocity. What
                is it that neither of them will be left holding?
          """),
      ),
      ("later Bob", stranger),
      ("any", :washes(2)),
      (
        "rack",
        :says("""
          In the rack, in the order that things happened:
           8:30 breadboard, unexplained
                You have seen people fight over a bill, but never in silence, and
                never by way of a loaf. What is in the envelope?
          10:00 cracked glass, unexplained
                You have never heard good health wished with such ferocity. What
                is it that neither of them will be left holding?
          """),
      ),
      ("any", :washes(12)),
      (
        "who?",
        :says("""
          Anselm, a dentist you once shared a stuck elevator with, is remembered
          by the breadboard, the chipped carafe and the cracked glass.

          Ravi, the only colleague you kept from the old job, is remembered by the
          breadboard and the cracked glass.

          Lorcan, a piano tuner with opinions about your doorbell, is remembered
          by the cracked glass.

          Tobias, a magistrate who cheats at cards, is remembered by the chipped
          carafe.
          """),
      ),
    ])
  })
}

test "'look' takes a dish's number or name, with or without 'at'" with scenarios {
  with_tool(() => {
    ladle = Reply.says("The ladle remembers Lorcan and Winifred, at 11:20.")
    expect_replies("7", [
      ("6", :washes(6)),
      ("look at the ladle", ladle),
      ("look 3", ladle),
      ("Look at LADLE, please!", ladle),
      ("3", :washes(3)),
    ])
  })
}

test "a dish that has been looked at is still in the sink" with scenarios {
  with_tool(() => {
    expect_replies("7", [
      ("1", :washes(1)),
      ("look at 8", :says("The stranded soup bowl remembers Felix, at 8:10.")),
      ("look untouched plate", :says("The untouched plate remembers Felix and Odile, at 8:50.")),
      (
        "rack",
        :says("""
          In the rack, in the order that things happened:
          10:10 sugar bowl, unexplained
                Felix loves that bicycle. Who stops needing a bicycle?
          """),
      ),
      ("8", :washes(8)),
    ])
  })
}

test "looking gives a reply for each dirty dish that the words fit" with scenarios {
  with_tool(() => {
    spoons = "The pair of soup spoons remembers Lorcan, Winifred and Felix, at 8:30."
    teaspoon = "The chewed teaspoon remembers Odile, Gus and Winifred, at 10:30."
    serving_spoon = "The serving spoon remembers Odile, Gus and Lorcan, at 9:50."
    expect_replies("7", [
      ("9", :washes(9)),
      ("3", :washes(3)),
      ("7", :washes(7)),
      ("look at the spoon", :says("{serving_spoon}\n\n{spoons}\n\n{teaspoon}")),
      ("look soup", :says("The stranded soup bowl remembers Felix, at 8:10.\n\n{spoons}")),
      ("look at gravy boat", :says("The gravy boat remembers Gus, Winifred and Odile, at 9:20.")),
      ("2", :washes(2)),
      ("look spoon", :says("{spoons}\n\n{teaspoon}")),
    ])
  })
}

test "a washed dish has nothing to show, and the sink can be looked at too" with scenarios {
  with_tool(() => {
    in_rack = Reply.says("The cracked glass is in the rack, and has nothing more to tell.")
    sink = Reply.says("""
      In the sink:
       1 sugar bowl             2 serving spoon          3 ladle
       4 gravy boat             5 dented roasting pan    6 twisted ice tray
       7 untouched plate        8 stranded soup bowl    10 pair of soup spoons
      11 chewed teaspoon       12 brandy tumbler
      """)
    expect_replies("7", [
      ("9", :washes(9)),
      ("look at the cracked glass", in_rack),
      ("look 9", in_rack),
      ("look at", sink),
      ("look sink", sink),
      ("look at the sink", sink),
      (
        "look at the brandy tumbler",
        :says("The brandy tumbler remembers Odile and Gus, at 10:50."),
      ),
    ])
    expect play("7", "1\n8\nlook bowl\n") == play("7", "1\n8\nbowl\n")
  })
}

test "anything else after 'look' is like nothing in the sink" with scenarios {
  with_tool(() => {
    expect play("7", "look 13\nlook at the piano\nlook any\nlook quit\nhelp\n")
      == play("7", "walrus\n".repeat(4) + "help\n")
  })
}

test "'any', 'later' and 'who' take no notice of what has been looked at" with scenarios {
  with_tool(() => {
    expect_replies("7", [
      ("5", :washes(5)),
      ("10", :washes(10)),
      ("9", :washes(9)),
      ("look 1", :says("The sugar bowl remembers Felix, Odile and Lorcan, at 10:10.")),
      ("any", :washes(8)),
      ("look 3", :says("The ladle remembers Lorcan and Winifred, at 11:20.")),
      ("later", :washes(7)),
      (
        "who Felix",
        :says("""
          Felix, a neighbor you invite so as not to get complaints, is remembered
          by the stranded soup bowl, the pair of soup spoons and the untouched
          plate.
          """),
      ),
    ])
  })
}

test "looking counts the guests who haven't been introduced, and doesn't name them" with scenarios {
  with_tool(() => {
    expect_replies("7", [
      ("look 3", :says("The ladle remembers two guests you haven't come across, at 11:20.")),
      ("look 1", :says("The sugar bowl remembers three guests you haven't come across, at 10:10.")),
      ("who Lorcan", stranger),
      ("3", :washes(3)),
      (
        "look soup",
        :says("""
          The stranded soup bowl remembers a guest you haven't come across, at
          8:10.

          The pair of soup spoons remembers Lorcan, Winifred and a guest you
          haven't come across, at 8:30.
          """),
      ),
      (
        "look 1",
        :says("""
          The sugar bowl remembers Lorcan and two guests you haven't come across,
          at 10:10.
          """),
      ),
      ("7", :washes(7)),
      ("look 1", :says("The sugar bowl remembers Felix, Odile and Lorcan, at 10:10.")),
    ])
  })
}

test "part of a word gets the dish's number, and is enough for looking" with scenarios {
  with_tool(() => {
    expect_replies("7", [
      ("late", :says("If you mean the untouched plate, type 7.")),
      ("of", :says("If you mean the pair of soup spoons, type 10.")),
      (
        "look late",
        :says("The untouched plate remembers two guests you haven't come across, at\n8:50."),
      ),
      (
        "look at the ladle",
        :says("The ladle remembers two guests you haven't come across, at 11:20."),
      ),
      (
        "spoon",
        :says("""
          Which one: the serving spoon (2) or the pair of soup spoons (10) or the
          chewed teaspoon (11)?
          """),
      ),
      ("crack glass", :washes(9)),
      ("crack", :says("The cracked glass is in the rack, and has nothing more to tell.")),
      (
        "look 1",
        :says("The sugar bowl remembers Odile and two guests you haven't come across,\nat 10:10."),
      ),
      ("7", :washes(7)),
      ("late", :says("The untouched plate is in the rack, and has nothing more to tell.")),
    ])
  })
}

test "a whole word washes its dish, unless the word is 'dish'" with scenarios {
  with_tool(() => {
    expect_replies("0", [
      ("but", :says("If you mean the waxy butter dish, type 3.")),
      ("wash a dish", :says("If you mean the waxy butter dish, type 3.")),
      ("olive", :says("If you mean the bowl of olives, type 8.")),
      ("cup", :says("Which one: the shared teacup (5) or the cold cup of coffee (10)?")),
      ("cold", :washes(10)),
      ("cup", :says("If you mean the shared teacup, type 5.")),
      ("butter dish", :washes(3)),
      ("dish", :says("The waxy butter dish is in the rack, and has nothing more to tell.")),
    ])
  })
}

test "weather that had stopped, or not yet begun, isn't then said to be 'still' going on"
    with scenarios {
  with_tool(() => {
    snowy = story_in(play("2489 --order 4,3,1,2", "")).join(" ")
    expect snowy.contains("The snow had stopped.")
    expect snowy.contains("took it. The snow was falling. Out in the hall")

    rainy = story_in(play("58 --order 1,2,3", "")).join(" ")
    expect rainy.contains("The rain had not yet begun.")
    expect rainy.contains("an odd glitter. The rain was coming down. \"My mother")
  })
}

const nothing_like_that = Reply.says("""
  There's nothing like that in the sink. Type a dish's number or part of
  its name to wash it, "any" to take whatever comes to hand, "look" to see
  the sink, or "quit" to go to bed. Type "later" or "earlier" to follow
  the evening, with a name to follow one guest, and "rack" or "who" to
  take stock. Type "look at" and a dish to see who it remembers.
  """)

test "a dish's number can come with words that fit it" with scenarios {
  with_tool(() => {
    expect_replies("7", [
      (
        "look at dish 3",
        :says("The ladle remembers two guests you haven't come across, at 11:20."),
      ),
      ("3 gravy boat", nothing_like_that),
      ("3 4", nothing_like_that),
      ("3 ladle", :washes(3)),
      ("ladle (3)", :says("The ladle is in the rack, and has nothing more to tell.")),
      ("the chewed teaspoon (11)", :washes(11)),
      ("look (2)", :says("The serving spoon remembers Odile, Gus and Lorcan, at 9:50.")),
      ("2 spoon", :washes(2)),
      ("dish 1", :washes(1)),
    ])
  })
}

test "question marks at the end hide neither a guest nor a dish from a command" with scenarios {
  with_tool(() => {
    felix = Reply.says("""
      Felix, a neighbor you invite so as not to get complaints, is remembered
      by the sugar bowl.
      """)
    expect_replies("7", [
      ("1", :washes(1)),
      ("who is Felix?!?", felix),
      ("who is Felix? ?", felix),
      (
        "rack ? ?",
        :says("""
          In the rack, in the order that things happened:
          10:10 sugar bowl, unexplained
                Felix loves that bicycle. Who stops needing a bicycle?
          """),
      ),
      (
        "look at the ladle?",
        :says("The ladle remembers Lorcan and a guest you haven't come across, at\n11:20."),
      ),
      (
        "look?",
        :says("""
          In the sink:
           2 serving spoon          3 ladle                  4 gravy boat
           5 dented roasting pan    6 twisted ice tray       7 untouched plate
           8 stranded soup bowl     9 cracked glass         10 pair of soup spoons
          11 chewed teaspoon       12 brandy tumbler
          """),
      ),
      ("ladle?", nothing_like_that),
      ("3?", nothing_like_that),
      ("?", :says(help)),
      ("earlier Felix?!?", :washes(7)),
    ])
  })
}

test "the cat on the chair isn't taken for granted" with scenarios {
  with_tool(() => {
    for order in ["4,6,5", "4,5,6", "5,4,6", "5,6,4", "6,4,5", "6,5,4"] {
      text = story_in(play("2001 --order {order}", "")).join(" ")
      expect text.ends_with("It finds a gray cat on its chair. The cat on the chair looks at you.")
    }

    text = story_in(play("2001 --order 4,5,6", "")).join(" ")
    expect text.contains("You look at the cat, asleep on the chair. It seems larger")
  })
}

test "an empty line and 'sink' show the sink, but 'sink?' doesn't" with scenarios {
  with_tool(() => {
    sink = Reply.says("""
      In the sink:
       1 sugar bowl             2 serving spoon          3 ladle
       4 gravy boat             5 dented roasting pan    6 twisted ice tray
       7 untouched plate        8 stranded soup bowl     9 cracked glass
      10 pair of soup spoons   11 chewed teaspoon       12 brandy tumbler
      """)
    expect_replies("7", [
      ("", sink),
      ("sink", sink),
      ("sink?", nothing_like_that),
      ("the chewed teaspoon (11)?", nothing_like_that),
      ("3 3", nothing_like_that),
      ("rack Gus", nothing_like_that),
      ("anything", :washes(9)),
    ])
  })
}

test "there are several ways to say 'quit'" with scenarios {
  with_tool(() => {
    for line in ["q", "exit", "bed", "Go to bed."] {
      expect play("7", "anything\n{line}\n3\n") == play("7", "9\n")
    }
  })
}

test "the largest number is an evening too" with scenarios {
  with_tool(() => {
    output = play("9223372036854775807", "1\nexit\n2\n")
    expect output.lines()[1] == "Evening 9223372036854775807"
    expect story_in(output).last()
      == "You leave the rest to soak. You will lie awake over the breadboard."
    expect output.ends_with("    9223372036854775807 --order 1\n\n")
  })
}

// The first paragraph of the ending, unwrapped.
fn summary_in(output: Str) -> Text {
  ending = output.split_text("~\n\n").last() else panic("a story has an ending")
  ending.cut_text("\n\n").0.replace("\n", " ")
}

test "the ending says whether the clues or the secrets came first" with scenarios {
  with_tool(() => {
    expect summary_in(play("31 --order 2,4,5,6,7,9,11,12,1,3,8,10", ""))
      == "The sink is empty. You have been the last to know nearly everything, in your own home. "
        + "It has made for a much better party than the one you went to."
    expect summary_in(play("31 --order 1,3,8,10,2,4,5,6,7,9,11,12", ""))
      == "The sink is empty. You knew the reason for everything before you saw it. "
        + "It has been like watching people you love cross an icy street."
  })
}

test "the ending notices an evening that was washed backward" with scenarios {
  with_tool(() => {
    output = play("7", "earlier\n".repeat(12) + "rack\n")
    expect summary_in(output).contains("exactly backward, and your guests are just arriving.")
    expect output.ends_with("    7 --order 3,12,11,1,2,4,9,7,5,10,8,6\n\n")
  })
}

test "a reader who leaves one dish gets the afterword of a finished plot" with scenarios {
  with_tool(() => {
    output = play("0", "1\n2\n3\n4\n5\n6\n7\n8\n9\n10\n11\nGo to bed.\n12\n")
    expect summary_in(output)
      == "You leave the last dish to soak. There is more to what you have found out, but it will keep."
    expect story_in(output).join(" ").ends_with("you can almost remember the green door.")
  })
}
