// The wording of particular stories.
import server/scenarios
import ../main { play, story_in, with_tool }

test "weather that had stopped, or not yet begun, isn't then said to be 'still' going on"
    with scenarios {
  with_tool(() => {
    snowy = story_in(play("2489 --order 4,3,1,2", "")).join(" ")
    expect snowy.contains("The snow had stopped.")
    expect snowy.contains("took it. The snow was falling. Out in the hall")

    rainy = story_in(play("58 --order 1,2,3", "")).join(" ")
    expect rainy.contains("The rain had not yet begun.")
    expect rainy.contains("an odd glitter. The rain was coming down. \"My mother")
  })
}

test "the cat on the chair isn't taken for granted" with scenarios {
  with_tool(() => {
    for order in ["4,6,5", "4,5,6", "5,4,6", "5,6,4", "6,4,5", "6,5,4"] {
      text = story_in(play("2001 --order {order}", "")).join(" ")
      expect text.ends_with("It finds a gray cat on its chair. The cat on the chair looks at you.")
    }

    text = story_in(play("2001 --order 4,5,6", "")).join(" ")
    expect text.contains("You look at the cat, asleep on the chair. It seems larger")
  })
}

const readme: [u8] = embed "../../README.md"

test "the example in README.md runs as it's shown" with scenarios {
  with_tool(() => {
    text = readme.utf8_lossy()
    typed = "3\nlook at the sugar bowl\nice tray\nquit\n"
    expect text.contains("printf '{typed.replace("\n", `\n`)}' | tmp/main 7\n")

    output = play("7", typed)
    excerpts = text.split_text("```text\n").map(rest => Text(rest.cut_text("```").0))
    expect excerpts.size > 1
    for excerpt in excerpts[1..] { expect output.contains(excerpt) }
  })
}
