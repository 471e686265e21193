// What the commands have in common: the instructions, and question marks.
import server/scenarios
import ../main { Reply, expect_replies, help, nothing_like_that, play, with_tool }

test "the instructions have the commands, wherever they appear" with scenarios {
  with_tool(() => {
    expect_replies("7", [("help", :says(help))])
    words = play("7", "walrus\n").words().list().join(" ")
    expect words.count(help.replace("\n", " ")) == 2
  })
}

test "question marks at the end hide neither a guest nor a dish from a command" with scenarios {
  with_tool(() => {
    felix = Reply.says("""
      Felix, a neighbor you invite so as not to get complaints, is remembered
      by the sugar bowl.
      """)
    expect_replies("7", [
      ("1", :washes(1)),
      ("who is Felix?!?", felix),
      ("who is Felix? ?", felix),
      (
        "rack ? ?",
        :says("""
          In the rack, in the order that things happened:
          10:10 sugar bowl, unexplained
                Felix loves that bicycle. Who stops needing a bicycle?
          """),
      ),
      (
        "look at the ladle?",
        :says("The ladle remembers Lorcan and a guest you haven't come across, at\n11:20."),
      ),
      (
        "look?",
        :says("""
          In the sink:
           2 serving spoon          3 ladle                  4 gravy boat
           5 dented roasting pan    6 twisted ice tray       7 untouched plate
           8 stranded soup bowl     9 cracked glass         10 pair of soup spoons
          11 chewed teaspoon       12 brandy tumbler
          """),
      ),
      ("ladle?", nothing_like_that),
      ("3?", nothing_like_that),
      ("?", :says(help)),
      ("earlier Felix?!?", :washes(7)),
    ])
  })
}
