import ./evening { Evening }
import ./fixtures { Stamina, shuffled }
import ./plot { Part }
import ./themes { Theme }

const sink: List<Text> = [
  "cracked glass",
  "untouched plate",
  "muddy saucer",
  "saucer of mint stalks",
  "egg cup",
  "cold cup",
  "bent fork",
  "jar lid",
  "cream jug",
  "tumbler",
  "serving spoon",
  "butter dish",
]

// The egg cup has been washed.
fn meaning(line: Str) -> Request { interpret(line, sink, [4]) }

test meaning {
  "1"                        => :wash(0)
  " 12. "                    => :wash(11)
  "0"                        => :unknown
  "13"                       => :unknown
  "-9223372036854775808"     => :unknown
  "99999999999999999999999"  => :unknown
  "(3)"                      => :wash(2)
  "3 saucer"                 => :wash(2)
  "stalk (4), of mint"       => :wash(3)
  "late 2"                   => :wash(1)
  "Wash the dish 1, please"  => :wash(0)
  "5 cup"                    => :wash(4)
  "1 plate"                  => :unknown
  "1 cracked plate"          => :unknown
  "1 of"                     => :unknown
  "1 1"                      => :unknown
  "1 glass (1)"              => :unknown
  "dish 13"                  => :unknown
  "13 plate 2"               => :unknown
  "(3"                       => :unknown
  "3)"                       => :unknown
  "((3))"                    => :unknown
  "()"                       => :unknown
  "(plate)"                  => :unknown
  "Wash the CRACKED glass!"  => :wash(0)
  "plate"                    => :wash(1)
  "saucer"                   => :which_of([2, 3])
  "mint saucer"              => :wash(3)
  "cup"                      => :wash(5)
  "egg cup"                  => :wash(4)
  "cracked plate"            => :unknown
  ""                         => :look
  "wash any"                 => :any
  "?"                        => :help
  "Go to bed."               => :quit
  "later"                    => :follow(:later, none)
  "Earlier, please"          => :follow(:earlier, none)
  "later?"                   => :follow(:later, none)
  "later ?"                  => :follow(:later, none)
  "later??"                  => :follow(:later, none)
  "\"Later, please?!\""      => :follow(:later, none)
  "later Gus"                => :follow(:later, "gus")
  "Earlier, GUS?"            => :follow(:earlier, "gus")
  "later is Gus"             => :follow(:later, "is gus")
  "later 3"                  => :follow(:later, "3")
  "late"                     => :perhaps(1)
  "crack"                    => :perhaps(0)
  "crack glass"              => :wash(0)
  "of"                       => :perhaps(3)
  "sauce of stalk"           => :perhaps(3)
  "of mint"                  => :wash(3)
  "Wash a dish."             => :perhaps(11)
  "but dish"                 => :perhaps(11)
  "?later"                   => :unknown
  "plate?"                   => :unknown
  "any?"                     => :unknown
  "who"                      => :who(none)
  "Who?"                     => :who(none)
  "who GUS"                  => :who("gus")
  "Who is Gus, please?"      => :who("gus")
  "who is"                   => :who("is")
  "who was Gus"              => :who("was gus")
  "who is the cracked glass" => :who("cracked glass")
  "rack"                     => :rack
  "The rack?"                => :rack
  "rack Gus"                 => :unknown
  "whose"                    => :unknown
  "the?"                     => :unknown
  "look"                     => :look
  "Look at"                  => :look
  "look sink"                => :look
  "Look at the sink."        => :look
  "look 1"                   => :look_at([0])
  "look at 12"               => :look_at([11])
  "look at 5"                => :look_at([4])
  "Please look at a PLATE!"  => :look_at([1])
  "look, saucer"             => :look_at([2, 3])
  "look at mint saucer"      => :look_at([3])
  "look cup"                 => :look_at([5])
  "look egg cup"             => :look_at([4])
  "look at dish 3"           => :look_at([2])
  "look saucer (4)"          => :look_at([3])
  "look 1 plate"             => :unknown
  "look 0"                   => :unknown
  "look 13"                  => :unknown
  "look 1 2"                 => :unknown
  "look at at"               => :unknown
  "look at at plate"         => :unknown
  "look plate at"            => :unknown
  "look at plate?"           => :look_at([1])
  "look at plate? Please?"   => :look_at([1])
  "look? plate"              => :unknown
  "look sink plate"          => :unknown
  "look look"                => :unknown
  "look any"                 => :unknown
  "look quit"                => :unknown
  "look later"               => :unknown
  "look at rack"             => :unknown
  "looking plate"            => :unknown
  "at plate"                 => :unknown
}

table Mark        | text: Str {
  question        | "?"
  space           | " "
  tab             | "\t"
  carriage_return | "\r"
  period          | "."
  comma           | ","
  exclamation     | "!"
  quote           | "\""
}

test "a command that can be a question means the same with any marks at its end" (
  marks: List<Mark>,
) {
  ending = marks.map(mark => mark.text).join("")
  for command in ["who", "who is", "rack", "later", "earlier", "look", "look at"] {
    for rest in ["", " Gus", ", please", " the sink", " 3", " saucer", " the egg cup (5)"] {
      expect meaning("{command}{rest}{ending}") == meaning("{command}{rest}")
    }
  }
}

test "any other words mean nothing with a question mark after them" (marks: List<Mark>) {
  ending = marks.map(mark => mark.text).join("")
  for line in ["plate", "late", "saucer", "3", "plate (2)", "any", "quit", "help", "sink", "?"] {
    expect meaning("{line}{ending}?") == :unknown
  }
}

test parse_order {
  "3,1, 12" => [2, 0, 11]
  "3,3"     => none
  "0"       => none
  "13"      => none
  "3,"      => none
  ""        => none
}

// The dishes that a line washes or asks about.
fn dishes_meant(line: Str, names: [Text], washed: [Dish]) -> List<Dish> {
  match interpret(line, names, washed) {
    :wash(dish) | :perhaps(dish) => [dish]
    :which_of(dishes) => dishes
    else => []
  }
}

// Each start and each end of a word that has three letters or more.
fn ends_of(word: Str) -> List<Text> {
  var ends = List<Text>()
  for size in 3..=word.size {
    ends += [Text(word.first_bytes(size)), Text(word.last_bytes(size))]
  }

  ends
}

test "the start or the end of a word finds every dirty dish that has it, and no other" (
  number: Int,
  seed: Int,
  stamina: Stamina,
) {
  party = Evening(number)
  names = evening.dishes.map(dish => party.beat(dish).dish)
  ends = names.map(name => name.words().list().flat_map(word => ends_of(word)))
  order = shuffled(seed)
  dirty = order[stamina..].sorted()
  for line in dirty.flat_map(dish => ends[dish]) {
    fitting = dirty.filter(dish => ends[dish].has(line))
    expect dishes_meant(line, names, order[..stamina]) == fitting
    expect interpret("look at {line}", names, order[..stamina]) == :look_at(fitting)
    if fitting is [dish] {
      is_enough = " {names[dish]} ".contains(" {line} ") and line != "dish"
      expect interpret(line, names, order[..stamina])
        == if is_enough { :wash(dish) } else { :perhaps(dish) }
    }
  }
}

// Washing can't be undone, so a word that's only buried in a name mustn't pick it.
test "a stray word washes nothing" (number: Int) {
  party = Evening(number)
  names = evening.dishes.map(dish => party.beat(dish).dish)
  for line in ["y", "n", "no", "ok", "hi", "go", "up", "and", "read", "rack", "undo", "stop"] {
    expect naming.find([line], names, []) == :nothing
    expect interpret(line, names, []) == if line == "rack" { :rack } else { :unknown }
  }
}

test "no dish's name is also a command, or fits a dish that can share its sink" {
  var all = List<(Theme, Int, Text)>()
  for theme in Theme.all {
    for index, plot in theme.plots() {
      for part in Part.all { all.push((theme, index, plot.beat(part).dish)) }
    }
  }

  for (theme, index, name) in all {
    for (other_theme, other_index, other) in all {
      if theme == other_theme and (index != other_index or name == other) { continue }
      names = [name] + List.filled(11, other)
      expect interpret(name, names, []) == :wash(0)
    }
  }
}
