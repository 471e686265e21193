// Plots in which A has an old score with B. Each has a cracked glass, for a reason of its own.
import ../plot { Beat, Clue, Plot }

pub const plots: List<Plot> = [anecdote, debt]

const cracked_glass = "cracked glass"

const anecdote = Plot {
  details: ["a wax museum", "a Belgian cathedral", "a mattress showroom"],
  secret: Beat {
    dish: "brandy tumbler",
    course: :goodbyes,
    at_sink: """
      The tumbler turned up in the hall, on the shelf where the keys go, with a drop of your cooking
      brandy in it.
      """,
    action: """
      <A> [cornered|had cornered] <B> among the coats. "That story of yours, about the night in
      <detail>," <A> [said|had said]. "It happened to me. I told it to you twelve years ago, when you
      were in the hospital and couldn't sleep." <B> began to laugh, and stopped, as the memory came
      off in one piece like a label. <A> <habit> and handed over the brandy. "Keep it. You tell it
      better. But the door was green."
      """,
  },
  clues: [
    Clue {
      beat: Beat {
        dish: cracked_glass,
        course: :roast,
        at_sink: "A crack runs from the rim of the glass to the stem. It was not dropped. It was held.",
        action: """
          <B> [told|had told] a favorite story, the one about being locked overnight in <detail>.
          It [went|had gone] beautifully: the last bus leaving, the single match, the caretaker's
          face in the morning. Everybody wept with laughter. <backdrop> <A> <habit> and smiled
          (politely|at the details of <A.his> own life), and went on smiling until there was a small
          clear tick, and wine began to run down <A.his> wrist.
          """,
      },
      question: "It is a funny story. You have always thought so. What does <A> hear in it?",
      recognition: """
        It is a different story when you know whose match it was. You are only surprised that the
        glass lasted as far as the caretaker.
        """,
      answer: """
        No wonder the glass cracked: <A> had to sit there and be told <A.his> own life, with gestures.
        """,
    },
    Clue {
      beat: Beat {
        dish: "serving spoon",
        course: :dessert,
        at_sink: """
          The serving spoon has been pointed at somebody. You can tell from the way the <dessert> has
          run down the handle.
          """,
        action: """
          <A> [raised|had raised] the spoon and asked <B> what color the door was. "What door?" "In
          your story. The night you were locked in." <B> [thought|had thought] about it and said
          red. "Red," said <A>. "Thank you." <backdrop> <C> started a sentence about vacations, and
          nobody helped with it.
          """,
      },
      question: """
        It was like the moment in a trial when the lawyer has no further questions. But what is the
        charge?
        """,
      recognition: "Green, you tell the spoon. It was green.",
      answer: "The question about the door was a trap, and red was the wrong answer.",
    },
  ],
  omen: """
    You have heard <B> tell that story at every dinner for a decade. You have a sinking feeling that
    tonight was no exception.
    """,
  theory: """
    You set the glass by the spoon, and think you have it. Somebody locked <B> in, that night, and
    it was <A>.
    """,
  retraction: "So <A> never locked anybody in.",
  afterword: """
    You try the story over to yourself, wringing out the cloth: the last bus, the single match. It
    really is very good. By the time you reach the light switch, you can almost remember the green
    door.
    """,
}

const debt = Plot {
  details: ["the winter that the shop failed", "the year of the bad back"],
  secret: Beat {
    dish: "doorstep mug",
    course: :goodbyes,
    at_sink: "This mug was out on the front step, where two people sat down to finish an argument.",
    action: """
      <A> [marched|had marched] out to the front step with a brown envelope. <B> [was|had been]
      waiting there. The envelope held six months' rent, which <B> had paid unasked, nine years ago,
      in <detail>. "Why won't you just take it?" <B> looked into the mug. "Because you come to
      everything I'm at, to try and give it back. I don't know what we'd do instead." <A> <habit>
      and thought about it. "I'll get you on Thursday." "Thursday's good."
      """,
  },
  clues: [
    Clue {
      beat: Beat {
        dish: "breadboard",
        course: :soup,
        at_sink: "Among the crumbs on the breadboard is the corner of a brown envelope.",
        action: """
          <A> [passed|had passed] the bread down the table with a fat envelope under it. <B>
          [passed|had passed] it back with the envelope inside. Neither of them stopped discussing
          the new bus lanes. <backdrop> <A> <habit>, drew (the thing|the rent money) out of the
          loaf, and sent it around the other way, under the salt.
          """,
      },
      question: """
        You have seen people fight over a bill, but never in silence, and never by way of a loaf.
        What is in the envelope?
        """,
      recognition: """
        Nine years that envelope has been going back and forth. It must be mostly crumbs by now.
        """,
      answer: "The envelope in the bread was the rent.",
    },
    Clue {
      beat: Beat {
        dish: cracked_glass,
        course: :dessert,
        at_sink: "The glass is cracked in a star, just at the place where one glass meets another.",
        action: """
          <B> [found|had found] (a brown envelope|the rent) under <B.his> napkin, and raised a glass
          to <A>. "Your health." "No," <A> [said|had said], "yours." "I insist." "You always do."
          The glasses met like stags, with a crack that made <C> duck. <backdrop> By the time the
          wine was mopped up, the envelope was in <A>'s top pocket.
          """,
      },
      question: """
        You have never heard good health wished with such ferocity. What is it that neither of them
        will be left holding?
        """,
      recognition: """
        You have lost a glass to an excess of generosity. There are worse ways for one to go.
        """,
      answer: "Your glass was broken by two people trying to be good to each other.",
    },
  ],
  omen: """
    Now that you think of it, those two did seem to be passing each other a great many things
    tonight.
    """,
  theory: """
    Envelopes, threats, broken glass. It is blackmail, plainly, though you have never heard of a
    case where both parties were trying to pay.
    """,
  retraction: "Blackmail, you thought. Well, of a kind.",
  afterword: """
    In the hall you find <B>'s scarf, with something fat and brown pinned into the fold. You will
    drop it off on Wednesday, so that there is time to prepare.
    """,
}
