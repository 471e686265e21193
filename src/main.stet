// washing-up [EVENING]
//
// Reads the reader's choices from standard input, and prints the story.
import cli
import io
import ./session { Session }

type EveningNumber = Int where it >= 0, "can't be negative"

// Relive a dinner party in whatever order you wash the dishes.
data Options {
  evening: EveningNumber?,  // the same number gives the same party. Leave it out for a new one
}

Options is cli.Cli { evening as "EVENING" }

fn print(lines: [Text]) {
  for line in lines { Console.print(line) }
}

fn converse(edit session: Session) {
  print(session.begin())
  var input = io.stdin()
  while not session.is_over {
    print(
      if input.read_line() is some(line) {
        session.respond(line.utf8_lossy())
      } else {
        session.end()
      }
    )
  }
}

fn main() -> u8 {
  options = cli.read<Options>("washing-up") catch e { return cli.report(e) }

  // A new evening's number is kept short, so that it's easy to come back to.
  var session = Session(options.evening else Random.below(100_000))
  converse(edit session) catch e { return io.report(2, "washing-up: {e}") }
  0
}
