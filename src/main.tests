// The tests here and in end_to_end/ run the real main on a simulated machine. This file has their
// helpers, and then the tests of the command line. Each other subject has a file in that folder.
import server/scenarios { run_command }

pub fn with_tool(scene: fn()) { scenarios.run(main, autostart: false, scene) }

pub fn play(arguments: Str, input: Str) -> Text {
  result = run_command(arguments, input: input)
  expect result.exit_code == 0 and result.stderr == ""
  result.stdout
}

// The lines that are story, and not a menu or a hint.
pub fn story_in(output: Str) -> List<Text> {
  output.lines()
    .filter(line => not line.is_empty() and not line.starts_with(" "))
    .map(line => Text(line))
}

// A reply is what typing a dish's number gives, or these lines, indented, and an empty one.
pub type Reply = washes(number: Int) | says(Text)

// Checks all that the program prints, against a run in which only the dishes' numbers are typed.
pub fn expect_replies(evening: Str, turns: [(Text, Reply)]) {
  numbers = turns.map(((_, reply)) => if reply is :washes(number) { "{number}\n" } else { "" })
  var sections = play(evening, numbers.join("")).split_text("~\n").map(part => Text(part)), at = 0
  for (_, reply) in turns {
    match reply {
      :washes(_) => at += 1
      :says(text) => for line in text.lines() + [""] {
        sections[at].add(if line.is_empty() { "\n" } else { "    {line}\n" })
      }
    }
  }

  expect play(evening, turns.map(((line, _)) => "{line}\n").join("")) == sections.join("~\n")
}

pub const help = """
  Type a dish's number or part of its name to wash it, "any" to take
  whatever comes to hand, "look" to see the sink, or "quit" to go to bed.
  Type "later" or "earlier" to follow the evening, with a name to follow
  one guest, and "rack" or "who" to take stock. Type "look at" and a dish
  to see who it remembers.
  """

pub const nothing_like_that = Reply.says("""
  There's nothing like that in the sink. Type a dish's number or part of
  its name to wash it, "any" to take whatever comes to hand, "look" to see
  the sink, or "quit" to go to bed. Type "later" or "earlier" to follow
  the evening, with a name to follow one guest, and "rack" or "who" to
  take stock. Type "look at" and a dish to see who it remembers.
  """)

pub const stranger = Reply.says("You haven't come across anybody of that name.")

test "a new evening says its number, which brings it back" with scenarios {
  with_tool(() => {
    output = play("", "1\n2\n")
    expect play(output.lines()[1].trim_prefix("Evening "), "1\n2\n") == output
  })
}

test "an evening has to be a whole number that isn't negative" with scenarios {
  with_tool(() => {
    for arguments in ["-1", "tuesday", "1 2"] {
      result = run_command(arguments)
      expect result.exit_code == 2 and result.stdout == ""
    }

    expect run_command("tuesday").stderr.contains("integer")
  })
}

test "the largest number is an evening too" with scenarios {
  with_tool(() => {
    output = play("9223372036854775807", "1\nexit\n2\n")
    expect output.lines()[1] == "Evening 9223372036854775807"
    expect story_in(output).last()
      == "You leave the rest to soak. You will lie awake over the breadboard."
    expect output.ends_with("    9223372036854775807 --order 1\n\n")
  })
}

test "the closing line's arguments print the same story, with no menus" with scenarios {
  with_tool(() => {
    for input in ["any\n".repeat(12), "glass\nplate\n"] {
      output = play("7", input)
      [.., arguments] = output.trim().lines() else panic("there's output")
      straight_through = play(arguments.trim(), "")
      expect story_in(straight_through) == story_in(output)
      expect not straight_through.contains("\n ")
    }
  })
}

test "a bad order is refused before anything is told" with scenarios {
  with_tool(() => {
    result = run_command("7 --order 1,2,1")
    expect result.exit_code == 2 and result.stdout == ""
    expect result.stderr.contains("different numbers from 1 to 12")
  })
}
