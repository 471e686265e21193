test lead_in {
  none, 0  => "At half past seven, over drinks,"
  none, 1  => "At twenty to eight, over drinks,"
  none, 2  => "At ten to eight, over drinks,"
  none, 3  => "At eight o'clock, over drinks,"
  none, 4  => "At ten past eight, during the <soup>,"
  none, 23 => "At twenty past eleven, as the party was breaking up,"
  3, 4     => "Ten minutes later, during the <soup>,"
  4, 7     => "Half an hour later, with the soup still on the table,"
  19, 17   => "Twenty minutes earlier, with the coffee already going around,"
  23, 0    => "More than three hours earlier, over drinks,"
}

// The shortest and the longest time, in minutes, that a reader would take each phrase to mean.
const meanings: List<(Text, Int, Int)> = [
  ("Ten minutes", 10, 10),
  ("Twenty minutes", 20, 20),
  ("Half an hour", 30, 30),
  ("Forty minutes", 40, 40),
  ("Nearly an hour", 45, 59),
  ("An hour", 60, 60),
  ("More than an hour", 61, 119),
  ("An hour and a half", 90, 90),
  ("Nearly two hours", 100, 119),
  ("Two hours", 120, 120),
  ("More than two hours", 121, 179),
  ("Nearly three hours", 160, 179),
  ("Three hours", 180, 180),
  ("More than three hours", 181, 239),
]

test "the words for every step say which way it goes, and how far" {
  for from in 0..tick_count {
    for to in 0..tick_count {
      if from == to { continue }
      words = lead_in(from, to)
      direction = if to < from { "earlier" } else { "later" }
      expect meanings.any(((phrase, least, most)) => {
        words.starts_with("{phrase} {direction}, ") and least <= (to - from).abs() * 10 <= most
      })

      expect words.contains(" still ") == (from / 4 == to / 4 and from < to)
      expect words.contains(" already ") == (from / 4 == to / 4 and from > to)
    }
  }
}

test "every opening gives the time on the clock" {
  hours = [("seven", 7), ("eight", 8), ("nine", 9), ("ten", 10), ("eleven", 11)]
  forms = [
    ("twenty to _", -20),
    ("ten to _", -10),
    ("_ o'clock", 0),
    ("ten past _", 10),
    ("twenty past _", 20),
    ("half past _", 30),
  ]
  for tick in 0..tick_count {
    expect hours.any(((name, hour)) => forms.any(((form, minutes)) => {
      hour * 60 + minutes == 7 * 60 + 30 + tick * 10
        and lead_in(none, tick).starts_with("At {form.replace("_", name)}, ")
    }))
  }
}

test "every lead-in names the course that the scene is in" {
  courses = ["drinks", "soup", "<roast>", "dessert", "coffee", "breaking up"]
  for to in 0..tick_count {
    expect courses.filter(course => lead_in(none, to).contains(course)) == [courses[to / 4]]
    for from in 0..tick_count {
      if from == to { continue }
      expect courses.filter(course => lead_in(from, to).contains(course)) == [courses[to / 4]]
    }
  }
}

test in_figures {
  0  => "7:30"
  3  => "8:00"
  14 => "9:50"
  15 => "10:00"
  23 => "11:20"
}
