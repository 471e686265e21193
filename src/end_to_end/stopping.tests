// How the story is stopped, and the ending that it gets.
import server/scenarios
import ../main { play, story_in, with_tool }

test "the story ends with the last dish, with 'quit' or with the input" with scenarios {
  with_tool(() => {
    expect play("7", "any\n".repeat(12)) == play("7", "any\n".repeat(13))
    expect play("7", "any\n".repeat(12)).count("In the sink:") == 12
    expect play("7", "1\nquit\n2\n") == play("7", "1")
  })
}

test "there are several ways to say 'quit'" with scenarios {
  with_tool(() => {
    for line in ["q", "exit", "bed", "Go to bed."] {
      expect play("7", "anything\n{line}\n3\n") == play("7", "9\n")
    }
  })
}

test "a reader who stops while wondering isn't told that they have no questions" with scenarios {
  with_tool(() => {
    text = story_in(play("2 --order 6", "")).join(" ")
    expect text.contains("You wonder what on earth they did.")
    expect not text.contains("You have no questions")
  })
}

// The first paragraph of the ending, unwrapped.
fn summary_in(output: Str) -> Text {
  ending = output.split_text("~\n\n").last() else panic("a story has an ending")
  ending.cut_text("\n\n").0.replace("\n", " ")
}

test "a reader who leaves one dish gets the afterword of a finished plot" with scenarios {
  with_tool(() => {
    output = play("0", "1\n2\n3\n4\n5\n6\n7\n8\n9\n10\n11\nGo to bed.\n12\n")
    expect summary_in(output)
      == "You leave the last dish to soak. There is more to what you have found out, but it will keep."
    expect story_in(output).join(" ").ends_with("you can almost remember the green door.")
  })
}

test "the ending says whether the clues or the secrets came first" with scenarios {
  with_tool(() => {
    expect summary_in(play("31 --order 2,4,5,6,7,9,11,12,1,3,8,10", ""))
      == "The sink is empty. You have been the last to know nearly everything, in your own home. "
        + "It has made for a much better party than the one you went to."
    expect summary_in(play("31 --order 1,3,8,10,2,4,5,6,7,9,11,12", ""))
      == "The sink is empty. You knew the reason for everything before you saw it. "
        + "It has been like watching people you love cross an icy street."
  })
}

test "the ending notices an evening that was washed backward" with scenarios {
  with_tool(() => {
    output = play("7", "earlier\n".repeat(12) + "rack\n")
    expect summary_in(output).contains("exactly backward, and your guests are just arriving.")
    expect output.ends_with("    7 --order 3,12,11,1,2,4,9,7,5,10,8,6\n\n")
  })
}
