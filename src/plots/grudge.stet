// Plots in which A has an old score with B. Each has a cracked glass, for a reason of its own.
import ../plot { Beat, Clue, Plot }

pub const plots: List<Plot> = [anecdote]

const cracked_glass = "cracked glass"

const anecdote = Plot {
  details: ["a wax museum", "a Belgian cathedral", "a mattress showroom"],
  secret: Beat {
    dish: "brandy tumbler",
    course: :goodbyes,
    at_sink: """
      The tumbler turned up in the hall, on the shelf where the keys go, with a drop of your cooking
      brandy in it.
      """,
    action: """
      <A> [cornered|had cornered] <B> among the coats. "That story of yours, about the night in
      <detail>," <A> [said|had said]. "It happened to me. I told it to you twelve years ago, when you
      were in the hospital and couldn't sleep." <B> began to laugh, and stopped, as the memory came
      off in one piece like a label. <A> <habit> and handed over the brandy. "Keep it. You tell it
      better. But the door was green."
      """,
  },
  clues: [
    Clue {
      beat: Beat {
        dish: cracked_glass,
        course: :roast,
        at_sink: "A crack runs from the rim of the glass to the stem. It was not dropped. It was held.",
        action: """
          <B> [told|had told] a favorite story, the one about being locked overnight in <detail>.
          It [went|had gone] beautifully: the last bus leaving, the single match, the caretaker's
          face in the morning. Everybody wept with laughter. <backdrop> <A> <habit> and smiled
          (politely|at the details of <A.his> own life), and went on smiling until there was a small
          clear tick, and wine began to run down <A.his> wrist.
          """,
      },
      question: "It is a funny story. You have always thought so. What does <A> hear in it?",
      recognition: """
        It is a different story when you know whose match it was. You are only surprised that the
        glass lasted as far as the caretaker.
        """,
      answer: """
        No wonder the glass cracked: <A> had to sit there and be told <A.his> own life, with gestures.
        """,
    },
    Clue {
      beat: Beat {
        dish: "serving spoon",
        course: :dessert,
        at_sink: """
          The serving spoon has been pointed at somebody. You can tell from the way the <dessert> has
          run down the handle.
          """,
        action: """
          <A> [raised|had raised] the spoon and asked <B> what color the door was. "What door?" "In
          your story. The night you were locked in." <B> [thought|had thought] about it and said
          red. "Red," said <A>. "Thank you." <backdrop> <C> started a sentence about vacations, and
          nobody helped with it.
          """,
      },
      question: """
        It was like the moment in a trial when the lawyer has no further questions. But what is the
        charge?
        """,
      recognition: "Green, you tell the spoon. It was green.",
      answer: "The question about the door was a trap, and red was the wrong answer.",
    },
  ],
  omen: """
    You have heard <B> tell that story at every dinner for a decade. You have a sinking feeling that
    tonight was no exception.
    """,
  theory: """
    You set the glass by the spoon, and think you have it. Somebody locked <B> in, that night, and
    it was <A>.
    """,
  retraction: "So <A> never locked anybody in.",
  afterword: """
    You try the story over to yourself, wringing out the cloth: the last bus, the single match. It
    really is very good. By the time you reach the light switch, you can almost remember the green
    door.
    """,
}
