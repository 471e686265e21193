// Plots in which A can't eat. Each has an untouched plate, for a reason of its own.
import ../plot { Beat, Clue, Plot }

pub const plots: List<Plot> = [birthday]

const untouched_plate = "untouched plate"

const birthday = Plot {
  details: ["February", "June", "September"],
  secret: Beat {
    dish: "cold cup of coffee",
    course: :coffee,
    at_sink: "This coffee went cold with the spoon standing in it. Somebody was talking instead.",
    action: """
      <A> [sat|had sat] down on the stairs with <B> and explained. <A>'s father had lost hold of
      the calendar. Some days he woke up certain that it was his child's birthday, and shopped, and
      roasted, and iced a cake, and telephoned at five to ask where everybody was. Today made four
      this year. "And you go?" said <B>. <A> <habit>. "I have seconds. He's so pleased to have
      remembered."
      """,
  },
  clues: [
    Clue {
      beat: Beat {
        dish: "waxy butter dish",
        course: :drinks,
        at_sink: "There is a spot of blue wax on the butter dish. You own no blue candles.",
        action: """
          <A> [reached|had reached] into a pocket for a handkerchief and brought out a slice of
          birthday cake in a napkin, candle and all. <C> [said|had said] many happy returns. "It's
          in <detail>," said <A>, and <habit>. <backdrop> The cake went into the butter dish, and
          the lid went on (very gently|as gently as if the old man could feel it).
          """,
      },
      question: """
        Who carries birthday cake around in the wrong month, and can't eat it, and can't throw it
        away?
        """,
      recognition: """
        You know who iced that cake. You ease the wax off with a thumbnail, and put it on the
        windowsill instead of in the trash.
        """,
      answer: "The cake in the napkin was the slice that a father wraps up for the journey home.",
    },
    Clue {
      beat: Beat {
        dish: untouched_plate,
        course: :roast,
        at_sink: """
          The plate is exactly as you served it, down to the parsley. You try not to take this
          personally.
          """,
        action: """
          <A> [looked|had looked] at <A.his> helping the way a swimmer looks at the Channel. <A.He>
          [picked|had picked] up <A.his> fork, admired it, and put it down. <backdrop> When you
          asked if something was wrong, <A> said that it was perfect, that it was just how
          (somebody else|<A.his> father) made it, and undid a button under the napkin.
          """,
      },
      question: "You were up at seven for that <roast>. Who is somebody else?",
      recognition: "Two helpings and cake, at five o'clock. You forgive the plate entirely.",
      answer: "There was never anything wrong with your <roast>. There was only nowhere to put it.",
    },
  ],
  omen: """
    You let the tap run for a while. So <A> came to your table straight from another. You wonder what
    that looked like, and whether you were gracious.
    """,
  theory: """
    Cake in the pocket, no room for dinner. It is obvious: <A> went to a better party first. You
    scrub rather harder than you need to.
    """,
  retraction: "A better party, you thought. Well, it was.",
  afterword: """
    You take down the calendar and find <detail>. You will have <A> to dinner on the real day, you
    decide, and lay a place for an old man, and let him think it was his idea.
    """,
}
