// Works out what the reader means by a line.
import ./evening { Dish }
import ./follow { Direction }

pub type Request =
  | wash(Dish)            // which may be clean already
  | perhaps(Dish)         // the words fit this dirty dish, but aren't enough to wash it
  | which_of(List<Dish>)  // the words fit several dirty dishes
  | any
  | follow(direction: Direction, name: Text?)
  | rack
  | who(name: Text?)  // a name may be any words at all
  | look
  | look_at(List<Dish>)  // dirty dishes, or one that's clean
  | help
  | quit
  | unknown

const filler: List<Text> = ["wash", "the", "a", "an", "please"]

// `names` has each dish's name, by its place in the sink.
pub fn interpret(line: Str, names: [Text], washed: [Dish]) -> Request {
  require names.size == evening.dish_count

  // Washing can't be undone, so it takes a word that leaves no doubt.
  claim if result is :wash(dish) and not washed.has(dish) {
    any word in words_of(line) { singles_out(word, dish, words_of(names[dish])) }
  }

  words = words_of(line).filter(word => not filler.has(word))
  match words.join(" ") {
    "" | "sink" => :look
    "any" | "anything" => :any
    "help" | "?" => :help
    "quit" | "q" | "exit" | "bed" | "go to bed" => :quit
    else => as_question(words, names, washed) else as_wash(words, names, washed)
  }
}

spec fn singles_out(word: Str, dish: Dish, name: [Text]) -> Bool {
  number_in(word) == dish + 1
    or (word != "of" and word != "dish" and any own in name { own == word })
}

fn as_wash(words: [Text], names: [Text], washed: [Dish]) -> Request {
  require names.size == evening.dish_count

  // Saying this here too keeps the proof of `interpret` quick.
  claim if result is :wash(dish) and not washed.has(dish) {
    any word in words { singles_out(word, dish, words_of(names[dish])) }
  }

  numbers = words.filter_map(word => number_in(word))
  if numbers.is_empty() { return by_name(words, names, washed) }
  [number] = numbers else return :unknown
  dish = by_number(number) else return :unknown
  agrees = words.all(word => number_in(word) == number or word == "dish" or fits(word, names[dish]))
  if agrees { :wash(dish) } else { :unknown }
}

// Looking takes the dishes that the same words would wash or ask about.
fn as_look(words: [Text], names: [Text], washed: [Dish]) -> Request {
  match as_wash(words, names, washed) {
    :wash(dish) | :perhaps(dish) => :look_at([dish])
    :which_of(dishes) => :look_at(dishes)
    else => :unknown
  }
}

// Reads the commands that may end with a question mark.
fn as_question(words: [Text], names: [Text], washed: [Dish]) -> Request? {
  bare = without_question_marks(words)
  match bare {
    ["earlier", ..] => :follow(:earlier, as_name(bare[1..]))
    ["later", ..] => :follow(:later, as_name(bare[1..]))
    ["look"] | ["look", "at"] | ["look", "sink"] | ["look", "at", "sink"] => :look
    ["look", "at", ..] => as_look(bare[2..], names, washed)
    ["look", ..] => as_look(bare[1..], names, washed)
    ["rack"] => :rack
    ["who", "is", _, ..] => :who(as_name(bare[2..]))
    ["who", ..] => :who(as_name(bare[1..]))
    else => none
  }
}

fn as_name(words: [Text]) -> Text? {
  if words.is_empty() { none } else { words.join(" ") }
}

// A mark may stand alone, or have hidden a small word, as in "later, please?".
fn without_question_marks(words: [Text]) -> List<Text> {
  for index, word in reverse words {
    last = word.trim_end_chars("?")
    if not last.is_empty() and not filler.has(last) { return words[..index] + [Text(last)] }
  }

  []
}

// Reads a list such as "3,1,12", or returns none unless each item is a different dish.
pub fn parse_order(text: Str) -> List<Dish>? {
  var order = List<Dish>()
  for item in text.split(',') {
    dish = try by_number(try item.trim().to_int())
    if order.has(dish) { return none }
    order.push(dish)
  }

  order
}

fn words_of(text: Str) -> List<Text> {
  text.lower_ascii()
    .split_in(ascii_set(" \t\r.,!\""))
    .filter(word => not word.is_empty())
    .map(word => Text(word))
}

// The sink shows a number bare, and "Which one" shows it in parentheses.
fn number_in(word: Str) -> Int? {
  (word.strip_prefix("(")?.strip_suffix(")") else word).to_int()
}

// The reader counts from 1.
fn by_number(number: Int) -> Dish? {
  if 1 <= number <= evening.dish_count { number - 1 } else { none }
}

// A word that fits one dirty dish and some clean ones means the dirty one.
fn by_name(words: [Text], names: [Text], washed: [Dish]) -> Request {
  matches = evening.dishes.filter(dish => words.all(word => fits(word, names[dish])))
  dirty = matches.filter(dish => not washed.has(dish))
  match dirty {
    [] => if matches.first() is some(clean) { :wash(clean) } else { :unknown }
    [dish] => if has_whole_word(words, names[dish]) { :wash(dish) } else { :perhaps(dish) }
    else => :which_of(dirty)
  }
}

// A reader may type "of" or "dish" with no dish in mind, so they don't count.
fn has_whole_word(words: [Text], name: Str) -> Bool {
  words_of(name).any(word => word is not ("of" | "dish") and words.has(word))
}

// "Spoon" fits "soup spoons" and "teaspoon". A letter or two, or the middle of a word, isn't
// enough: "rack" doesn't fit "cracked glass".
fn fits(typed: Str, name: Str) -> Bool {
  words_of(name).any(word => {
    word == typed or (typed.size >= 3 and (word.starts_with(typed) or word.ends_with(typed)))
  })
}
