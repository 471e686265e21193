// Picking a dish to wash, by its name, its number or both.
import server/scenarios
import ../main { expect_replies, nothing_like_that, play, story_in, with_tool }

test "a dish can be picked by name, and then leaves the sink" with scenarios {
  with_tool(() => {
    output = play("7", "the cracked glass\n")
    menus = output.split_text("In the sink:").map(rest => Text(rest.cut_text("\n\n").0))
    [_, before, after] = menus else panic("two menus")
    expect before.contains("cracked glass") and not after.contains("cracked glass")
    expect after.contains("untouched plate")
  })
}

test "part of a word gets the dish's number, and is enough for looking" with scenarios {
  with_tool(() => {
    expect_replies("7", [
      ("late", :says("If you mean the untouched plate, type 7.")),
      ("of", :says("If you mean the pair of soup spoons, type 10.")),
      (
        "look late",
        :says("The untouched plate remembers two guests you haven't come across, at\n8:50."),
      ),
      (
        "look at the ladle",
        :says("The ladle remembers two guests you haven't come across, at 11:20."),
      ),
      (
        "spoon",
        :says("""
          Which one: the serving spoon (2) or the pair of soup spoons (10) or the
          chewed teaspoon (11)?
          """),
      ),
      ("crack glass", :washes(9)),
      ("crack", :says("The cracked glass is in the rack, and has nothing more to tell.")),
      (
        "look 1",
        :says("The sugar bowl remembers Odile and two guests you haven't come across,\nat 10:10."),
      ),
      ("7", :washes(7)),
      ("late", :says("The untouched plate is in the rack, and has nothing more to tell.")),
    ])
  })
}

test "a whole word washes its dish, unless the word is 'dish'" with scenarios {
  with_tool(() => {
    expect_replies("0", [
      ("but", :says("If you mean the waxy butter dish, type 3.")),
      ("wash a dish", :says("If you mean the waxy butter dish, type 3.")),
      ("olive", :says("If you mean the bowl of olives, type 8.")),
      ("cup", :says("Which one: the shared teacup (5) or the cold cup of coffee (10)?")),
      ("cold", :washes(10)),
      ("cup", :says("If you mean the shared teacup, type 5.")),
      ("butter dish", :washes(3)),
      ("dish", :says("The waxy butter dish is in the rack, and has nothing more to tell.")),
    ])
  })
}

test "a dish's number can come with words that fit it" with scenarios {
  with_tool(() => {
    expect_replies("7", [
      (
        "look at dish 3",
        :says("The ladle remembers two guests you haven't come across, at 11:20."),
      ),
      ("3 gravy boat", nothing_like_that),
      ("3 4", nothing_like_that),
      ("3 ladle", :washes(3)),
      ("ladle (3)", :says("The ladle is in the rack, and has nothing more to tell.")),
      ("the chewed teaspoon (11)", :washes(11)),
      ("look (2)", :says("The serving spoon remembers Odile, Gus and Lorcan, at 9:50.")),
      ("2 spoon", :washes(2)),
      ("dish 1", :washes(1)),
    ])
  })
}

test "lines that wash nothing leave the story as it was" with scenarios {
  with_tool(() => {
    fumbled = play("7", "3\n3\nwalrus\n\nhelp\n99\n5\n")
    expect story_in(fumbled) == story_in(play("7", "3\n5\n"))
    expect fumbled.contains("is in the rack") and fumbled.contains("nothing like that")
  })
}
