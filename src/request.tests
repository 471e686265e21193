import ./plot { Part }
import ./themes { Theme }

const sink: List<Text> = [
  "cracked glass",
  "untouched plate",
  "muddy saucer",
  "saucer of mint stalks",
  "egg cup",
  "cold cup",
  "bent fork",
  "jar lid",
  "cream jug",
  "tumbler",
  "serving spoon",
  "butter dish",
]

// The egg cup has been washed.
fn meaning(line: Str) -> Request { interpret(line, sink, [4]) }

test meaning {
  "1"                       => :wash(0)
  " 12. "                   => :wash(11)
  "0"                       => :unknown
  "13"                      => :unknown
  "-9223372036854775808"    => :unknown
  "99999999999999999999999" => :unknown
  "Wash the CRACKED glass!" => :wash(0)
  "plate"                   => :wash(1)
  "saucer"                  => :which_of([2, 3])
  "mint saucer"             => :wash(3)
  "cup"                     => :wash(5)
  "egg cup"                 => :wash(4)
  "cracked plate"           => :unknown
  ""                        => :look
  "wash any"                => :any
  "?"                       => :help
  "Go to bed."              => :quit
}

test parse_order {
  "3,1, 12" => [2, 0, 11]
  "3,3"     => none
  "0"       => none
  "13"      => none
  "3,"      => none
  ""        => none
}

test "no dish's name is also a command, or fits a dish that can share its sink" {
  var all = List<(Theme, Int, Text)>()
  for theme in Theme.all {
    for index, plot in theme.plots() {
      for part in Part.all { all.push((theme, index, plot.beat(part).dish)) }
    }
  }

  for (theme, index, name) in all {
    for (other_theme, other_index, other) in all {
      if theme == other_theme and (index != other_index or name == other) { continue }
      names = [name] + List.filled(11, other)
      expect interpret(name, names, []) == :wash(0)
    }
  }
}
