// Following the evening with "later" and "earlier".
import server/scenarios
import ../main { Reply, expect_replies, stranger, with_tool }

test "'later' goes through the whole evening, and 'earlier' back through it" with scenarios {
  with_tool(() => {
    by_time = [6, 8, 10, 5, 7, 9, 4, 2, 1, 11, 12, 3]
    expect_replies("7", by_time.map(number => (Text("later"), Reply.washes(number))))
    expect_replies("7", by_time.reversed().map(number => (Text("earlier"), Reply.washes(number))))
  })
}

test "'later' and 'earlier' pass over clean dishes, and stop at the ends" with scenarios {
  with_tool(() => {
    expect_replies("7", [
      ("8", :washes(8)),
      ("earlier", :washes(6)),
      ("earlier", :says("Nothing in the sink remembers anything earlier than that.")),
      ("later", :washes(10)),
      ("3", :washes(3)),
      ("8", :says("The stranded soup bowl is in the rack, and has nothing more to tell.")),
      ("later", :says("Nothing in the sink remembers anything later than that.")),
    ])
  })
}

test "'later' goes on from the scene told last, whatever 'rack' has shown" with scenarios {
  with_tool(() => {
    nothing_later = Reply.says("Nothing in the sink remembers anything later than that.")
    expect_replies("7", [
      ("earlier", :washes(3)),
      ("later", nothing_later),
      ("earlier", :washes(12)),
      ("Earlier, please", :washes(11)),
      (
        "rack",
        :says("""
          In the rack, in the order that things happened:
          10:30 chewed teaspoon, unexplained
                It was a perfectly ordinary compliment, and you thought that you
                took it well. What was the joke?
          10:50 brandy tumbler
          11:20 ladle, unexplained
                They have one refrigerator. Why two jars?
          """),
      ),
      ("later", nothing_later),
    ])
  })
}

test "a name after 'later' or 'earlier' follows one guest" with scenarios {
  with_tool(() => {
    expect_replies("7", [
      ("later Gus", stranger),
      ("earlier Bob", stranger),
      ("9", :washes(9)),
      ("later Gus", :washes(4)),
      ("later gus", :washes(2)),
      ("later Gus", :washes(11)),
      ("later Gus", :washes(12)),
      ("later Gus", :says("Nothing in the sink remembers Gus later than that.")),
      ("earlier Gus", :washes(5)),
      ("earlier Gus", :says("Nothing in the sink remembers Gus earlier than that.")),
      ("later Felix", stranger),
      ("earlier Lorcan", :washes(10)),
    ])
  })
}
