// Works out which dishes some words mean. Washing and looking both start from here.
import ./evening { Dish }

pub type Match =
  | sure(Dish)           // the words have its number or a whole word of its name, or it's clean
  | perhaps(Dish)        // they fit this dirty dish, but may be a slip
  | several(List<Dish>)  // they fit all of these dirty dishes
  | nothing

// `names` has each dish's name, by its place in the sink.
pub fn find(words: [Text], names: [Text], washed: [Dish]) -> Match {
  require names.size == evening.dish_count

  claim if result is :sure(dish) and not washed.has(dish) {
    any word in words { singles_out(word, dish, words_of(names[dish])) }
  }

  match words.filter_map(word => number_in(word)) {
    [] => by_name(words, names, washed)
    [number] => by_number(number, words, names)
    else => :nothing
  }
}

pub spec fn singles_out(word: Str, dish: Dish, name: [Text]) -> Bool {
  number_in(word) == dish + 1
    or (word != "of" and word != "dish" and any own in name { own == word })
}

// The sink shows a number bare, and "Which one" shows it in parentheses.
fn number_in(word: Str) -> Int? {
  (word.strip_prefix("(")?.strip_suffix(")") else word).to_int()
}

// A number means its dish, unless another word says otherwise.
fn by_number(number: Int, words: [Text], names: [Text]) -> Match {
  dish = evening.dish_numbered(number) else return :nothing
  name = words_of(names[dish])
  agrees = words.all(word => number_in(word) == number or fit(word, name) != :wrong)
  if agrees { :sure(dish) } else { :nothing }
}

// Words that fit one dirty dish and some clean ones mean the dirty one.
fn by_name(words: [Text], names: [Text], washed: [Dish]) -> Match {
  fitting = evening.dishes.filter(dish => {
    name = words_of(names[dish])
    words.all(word => fit(word, name) is :strong | :weak)
  })

  dirty = fitting.filter(dish => not washed.has(dish))
  match dirty {
    [] => if fitting.first() is some(clean) { :sure(clean) } else { :nothing }
    [dish] => {
      name = words_of(names[dish])
      if words.any(word => fit(word, name) == :strong) { :sure(dish) } else { :perhaps(dish) }
    }
    else => :several(dirty)
  }
}

// How well a typed word fits a dish's name.
type Fit =
  | strong   // it's a whole word of the name
  | weak     // it's part of one, or one that a reader may type with no dish in mind
  | neutral  // it isn't in the name, but could be said of any dish
  | wrong

fn fit(typed: Str, name: [Text]) -> Fit {
  if not name.any(word => can_stand_for(typed, word)) {
    return if typed == "dish" { :neutral } else { :wrong }
  }

  if typed is not ("of" | "dish") and name.any(word => word == typed) { :strong } else { :weak }
}

// "Spoon" will do for "spoon", "spoons" and "teaspoon". A letter or two, or the middle of a word,
// isn't enough: "rack" won't do for "cracked".
fn can_stand_for(typed: Str, word: Str) -> Bool {
  word == typed or (typed.size >= 3 and (word.starts_with(typed) or word.ends_with(typed)))
}

// Splits a typed line or a dish's name, so that the two can be compared.
pub fn words_of(text: Str) -> List<Text> {
  text.lower_ascii()
    .split_in(ascii_set(" \t\r.,!\""))
    .filter(word => not word.is_empty())
    .map(word => Text(word))
}
