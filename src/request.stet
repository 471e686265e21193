// Works out what the reader means by a line.
import ./evening { Dish }
import ./follow { Direction }
import ./naming { Match, singles_out, words_of }

pub type Request =
  | wash(Dish)            // which may be clean already
  | perhaps(Dish)         // the words fit this dirty dish, but aren't enough to wash it
  | which_of(List<Dish>)  // the words fit several dirty dishes
  | any
  | follow(direction: Direction, name: Text?)
  | rack
  | who(name: Text?)  // a name may be any words at all
  | look
  | look_at(List<Dish>)  // dirty dishes, or one that's clean
  | help
  | quit
  | unknown

const filler: List<Text> = ["wash", "the", "a", "an", "please"]

// `names` has each dish's name, by its place in the sink.
pub fn interpret(line: Str, names: [Text], washed: [Dish]) -> Request {
  require names.size == evening.dish_count

  // Washing can't be undone, so it takes a word that leaves no doubt.
  claim if result is :wash(dish) and not washed.has(dish) {
    any word in words_of(line) { singles_out(word, dish, words_of(names[dish])) }
  }

  words = command_words(line)
  match words {
    [] | ["sink"] | ["look"] | ["look", "at" | "sink"] | ["look", "at", "sink"] => :look
    ["look", "at", ..] => as_look(naming.find(words[2..], names, washed))
    ["look", ..] => as_look(naming.find(words[1..], names, washed))
    ["earlier", ..] => :follow(:earlier, as_name(words[1..]))
    ["later", ..] => :follow(:later, as_name(words[1..]))
    ["rack"] => :rack
    ["who", "is", _, ..] => :who(as_name(words[2..]))
    ["who", ..] => :who(as_name(words[1..]))
    ["any" | "anything"] => :any
    ["help" | "?"] => :help
    ["quit" | "q" | "exit" | "bed"] | ["go", "to", "bed"] => :quit
    else => as_wash(naming.find(words, names, washed))
  }
}

// The words that count. Question marks at the end are dropped only from a command that can be asked
// as a question. Anywhere else they stay, so that "ladle?" washes nothing.
fn command_words(line: Str) -> List<Text> {
  words = words_of(line).filter(word => not filler.has(word))
  bare = without_question_marks(words)
  if bare is (["rack"] | ["look" | "earlier" | "later" | "who", ..]) { bare } else { words }
}

// A mark may stand alone, or have hidden a small word, as in "later, please?".
fn without_question_marks(words: [Text]) -> List<Text> {
  for index, word in reverse words {
    last = word.trim_end_chars("?")
    if not last.is_empty() and not filler.has(last) { return words[..index] + [Text(last)] }
  }

  []
}

fn as_wash(found: Match) -> Request {
  match found {
    :sure(dish) => :wash(dish)
    :perhaps(dish) => :perhaps(dish)
    :several(dishes) => :which_of(dishes)
    :nothing => :unknown
  }
}

// Looking does no harm, so it takes every dish that the words may mean.
fn as_look(found: Match) -> Request {
  match found {
    :sure(dish) | :perhaps(dish) => :look_at([dish])
    :several(dishes) => :look_at(dishes)
    :nothing => :unknown
  }
}

fn as_name(words: [Text]) -> Text? {
  if words.is_empty() { none } else { words.join(" ") }
}

// Reads a list such as "3,1,12", or returns none unless each item is a different dish.
pub fn parse_order(text: Str) -> List<Dish>? {
  var order = List<Dish>()
  for item in text.split(',') {
    dish = try evening.dish_numbered(try item.trim().to_int())
    if order.has(dish) { return none }
    order.push(dish)
  }

  order
}
