// Looking at the sink, and at a dish.
import server/scenarios
import ../main { Reply, expect_replies, nothing_like_that, play, stranger, with_tool }

test "an empty line and 'sink' show the sink, but 'sink?' doesn't" with scenarios {
  with_tool(() => {
    sink = Reply.says("""
      In the sink:
       1 sugar bowl             2 serving spoon          3 ladle
       4 gravy boat             5 dented roasting pan    6 twisted ice tray
       7 untouched plate        8 stranded soup bowl     9 cracked glass
      10 pair of soup spoons   11 chewed teaspoon       12 brandy tumbler
      """)
    expect_replies("7", [
      ("", sink),
      ("sink", sink),
      ("sink?", nothing_like_that),
      ("the chewed teaspoon (11)?", nothing_like_that),
      ("3 3", nothing_like_that),
      ("rack Gus", nothing_like_that),
      ("anything", :washes(9)),
    ])
  })
}

test "'look' takes a dish's number or name, with or without 'at'" with scenarios {
  with_tool(() => {
    ladle = Reply.says("The ladle remembers Lorcan and Winifred, at 11:20.")
    expect_replies("7", [
      ("6", :washes(6)),
      ("look at the ladle", ladle),
      ("look 3", ladle),
      ("Look at LADLE, please!", ladle),
      ("3", :washes(3)),
    ])
  })
}

test "a dish that has been looked at is still in the sink" with scenarios {
  with_tool(() => {
    expect_replies("7", [
      ("1", :washes(1)),
      ("look at 8", :says("The stranded soup bowl remembers Felix, at 8:10.")),
      ("look untouched plate", :says("The untouched plate remembers Felix and Odile, at 8:50.")),
      (
        "rack",
        :says("""
          In the rack, in the order that things happened:
          10:10 sugar bowl, unexplained
                Felix loves that bicycle. Who stops needing a bicycle?
          """),
      ),
      ("8", :washes(8)),
    ])
  })
}

test "looking gives a reply for each dirty dish that the words fit" with scenarios {
  with_tool(() => {
    spoons = "The pair of soup spoons remembers Lorcan, Winifred and Felix, at 8:30."
    teaspoon = "The chewed teaspoon remembers Odile, Gus and Winifred, at 10:30."
    serving_spoon = "The serving spoon remembers Odile, Gus and Lorcan, at 9:50."
    expect_replies("7", [
      ("9", :washes(9)),
      ("3", :washes(3)),
      ("7", :washes(7)),
      ("look at the spoon", :says("{serving_spoon}\n\n{spoons}\n\n{teaspoon}")),
      ("look soup", :says("The stranded soup bowl remembers Felix, at 8:10.\n\n{spoons}")),
      ("look at gravy boat", :says("The gravy boat remembers Gus, Winifred and Odile, at 9:20.")),
      ("2", :washes(2)),
      ("look spoon", :says("{spoons}\n\n{teaspoon}")),
    ])
  })
}

test "looking counts the guests who haven't been introduced, and doesn't name them" with scenarios {
  with_tool(() => {
    expect_replies("7", [
      ("look 3", :says("The ladle remembers two guests you haven't come across, at 11:20.")),
      ("look 1", :says("The sugar bowl remembers three guests you haven't come across, at 10:10.")),
      ("who Lorcan", stranger),
      ("3", :washes(3)),
      (
        "look soup",
        :says("""
          The stranded soup bowl remembers a guest you haven't come across, at
          8:10.

          The pair of soup spoons remembers Lorcan, Winifred and a guest you
          haven't come across, at 8:30.
          """),
      ),
      (
        "look 1",
        :says("""
          The sugar bowl remembers Lorcan and two guests you haven't come across,
          at 10:10.
          """),
      ),
      ("7", :washes(7)),
      ("look 1", :says("The sugar bowl remembers Felix, Odile and Lorcan, at 10:10.")),
    ])
  })
}

test "a washed dish has nothing to show, and the sink can be looked at too" with scenarios {
  with_tool(() => {
    in_rack = Reply.says("The cracked glass is in the rack, and has nothing more to tell.")
    sink = Reply.says("""
      In the sink:
       1 sugar bowl             2 serving spoon          3 ladle
       4 gravy boat             5 dented roasting pan    6 twisted ice tray
       7 untouched plate        8 stranded soup bowl    10 pair of soup spoons
      11 chewed teaspoon       12 brandy tumbler
      """)
    expect_replies("7", [
      ("9", :washes(9)),
      ("look at the cracked glass", in_rack),
      ("look 9", in_rack),
      ("look at", sink),
      ("look sink", sink),
      ("look at the sink", sink),
      (
        "look at the brandy tumbler",
        :says("The brandy tumbler remembers Odile and Gus, at 10:50."),
      ),
    ])
    expect play("7", "1\n8\nlook bowl\n") == play("7", "1\n8\nbowl\n")
  })
}

test "anything else after 'look' is like nothing in the sink" with scenarios {
  with_tool(() => {
    expect play("7", "look 13\nlook at the piano\nlook any\nlook quit\nhelp\n")
      == play("7", "walrus\n".repeat(4) + "help\n")
  })
}

test "'any', 'later' and 'who' take no notice of what has been looked at" with scenarios {
  with_tool(() => {
    expect_replies("7", [
      ("5", :washes(5)),
      ("10", :washes(10)),
      ("9", :washes(9)),
      ("look 1", :says("The sugar bowl remembers Felix, Odile and Lorcan, at 10:10.")),
      ("any", :washes(8)),
      ("look 3", :says("The ladle remembers Lorcan and Winifred, at 11:20.")),
      ("later", :washes(7)),
      (
        "who Felix",
        :says("""
          Felix, a neighbor you invite so as not to get complaints, is remembered
          by the stranded soup bowl, the pair of soup spoons and the untouched
          plate.
          """),
      ),
    ])
  })
}
