// washing-up [EVENING] [--order DISHES]
//
// Reads the reader's choices from standard input, and prints the story.
import cli
import io
import ./guests
import ./narrator
import ./request
import ./script
import ./session { Session }
import ./story

// Scenes and names only get into the story through these, so their claims cover all of it.
claim never uses script.pieces_of except [narrator.Narrator.wash, narrator.Narrator.epilogue]
claim never uses guests.Company.mention except [narrator.Narrator.wash, narrator.Narrator.epilogue]

// Only a reply may recall a guest without mentioning them. The narrator claims that it never does.
claim never uses guests.Company.acquaintances except [session.Session.respond]

type EveningNumber = Int where it >= 0, "can't be negative"

// Relive a dinner party in whatever order you wash the dishes.
data Options {
  evening: EveningNumber?,  // the same number gives the same party. Leave it out for a new one
  order: Text?,             // print just the story, washing these dishes, as in 3,1,12
}

Options is cli.Cli { evening as "EVENING", order as "--order DISHES" }

fn print(lines: [Text]) {
  for line in lines { Console.print(line) }
}

fn converse(number: Int) {
  var conversation = Session(number)
  print(conversation.begin())
  var input = io.stdin()
  while not conversation.is_over {
    print(
      if input.read_line() is some(line) {
        conversation.respond(line.utf8_lossy())
      } else {
        conversation.end()
      }
    )
  }
}

fn main() -> u8 {
  options = cli.read<Options>("washing-up") catch e { return cli.report(e) }

  // A new evening's number is kept short, so that it's easy to come back to.
  number = options.evening else Random.below(100_000)
  if options.order is some(text) {
    order = request.parse_order(text) else {
      problem: LogLine = "--order takes different numbers from 1 to 12, with commas between them"
      return cli.report(cli.invalid("washing-up", problem))
    }

    print(story.whole(number, order))
  } else {
    converse(number) catch e { return io.report(2, "washing-up: {e}") }
  }

  0
}
