// Plots in which A has an old score with B. Each has a cracked glass, for a reason of its own.
import ../plot { Beat, Clue, Plot }

pub const plots: List<Plot> = [anecdote, debt, wine]

const cracked_glass = "cracked glass"

const anecdote = Plot {
  details: ["a wax museum", "a Belgian cathedral", "a mattress showroom"],
  secret: Beat {
    dish: "brandy tumbler",
    course: :goodbyes,
    at_sink: """
      The tumbler turned up in the hall, on the shelf where the keys go, with a drop of your cooking
      brandy in it.
      """,
    action: """
      <A> [cornered|had cornered] <B> among the coats. "That story of yours, about the night in
      <detail>," <A> [said|had said]. "It happened to me. I told it to you twelve years ago, when
      you were in the hospital and couldn't sleep." <B> began to laugh, and stopped, as the memory
      came off in one piece like a label. <A> <habit> and handed over the brandy. "Keep it. You tell
      it better. But the door was green."
      """,
  },
  clues: [
    Clue {
      beat: Beat {
        dish: cracked_glass,
        course: :roast,
        at_sink: "A crack runs from the rim of the glass to the stem. It was not dropped. It was held.",
        action: """
          <B> [told|had told] a favorite story, the one about being locked overnight in <detail>.
          It [went|had gone] beautifully: the last bus leaving, the single match, the caretaker's
          face in the morning. Everybody wept with laughter. <backdrop> <A> <habit> and smiled
          (politely|at the details of <A.his> own life), and went on smiling until there was a small
          clear tick, and wine began to run down <A.his> wrist.
          """,
      },
      question: "It is a funny story. You have always thought so. What does <A> hear in it?",
      recognition: """
        It is a different story when you know whose match it was. You are only surprised that the
        glass lasted as far as the caretaker.
        """,
      answer: """
        No wonder the glass cracked: <A> had to sit there and be told <A.his> own life, with
        gestures.
        """,
    },
    Clue {
      beat: Beat {
        dish: "serving spoon",
        course: :dessert,
        at_sink: """
          The serving spoon has been pointed at somebody. You can tell from the way the <dessert>
          has run down the handle.
          """,
        action: """
          <A> [raised|had raised] the spoon and asked <B> what color the door was. "What door?" "In
          your story. The night you were locked in." <B> [thought|had thought] about it and said
          red. "Red," said <A>. "Thank you." <backdrop> <C> started a sentence about vacations, and
          nobody helped with it.
          """,
      },
      question: """
        It was like the moment in a trial when the lawyer has no further questions. But what is the
        charge?
        """,
      recognition: "Green, you tell the spoon. It was green.",
      answer: "The question about the door was a trap, and red was the wrong answer.",
    },
  ],
  omen: """
    You have heard <B> tell that story at every dinner for a decade. You have a sinking feeling that
    tonight was no exception.
    """,
  theory: """
    You set the glass by the spoon, and think you have it. Somebody locked <B> in, that night, and
    it was <A>.
    """,
  retraction: "So <A> never locked anybody in.",
  afterword: """
    You try the story over to yourself, wringing out the cloth: the last bus, the single match. It
    really is very good. By the time you reach the light switch, you can almost remember the green
    door.
    """,
}

const debt = Plot {
  details: ["the winter that the shop failed", "the year of the bad back"],
  secret: Beat {
    dish: "doorstep mug",
    course: :goodbyes,
    at_sink: "This mug was out on the front step, where two people sat down to finish an argument.",
    action: """
      <A> [marched|had marched] out to the front step with a brown envelope. <B> [was|had been]
      waiting there. The envelope held six months' rent, which <B> had paid unasked, nine years ago,
      in <detail>. "Why won't you just take it?" <B> looked into the mug. "Because you come to
      everything I'm at, to try and give it back. I don't know what we'd do instead." <A> <habit>
      and thought about it. "I'll get you on Thursday." "Thursday's good."
      """,
  },
  clues: [
    Clue {
      beat: Beat {
        dish: "breadboard",
        course: :soup,
        at_sink: "Among the crumbs on the breadboard is the corner of a brown envelope.",
        action: """
          <A> [passed|had passed] the bread down the table with a fat envelope under it. <B>
          [passed|had passed] it back with the envelope inside. Neither of them stopped discussing
          the new bus lanes. <backdrop> <A> <habit>, drew (the thing|the rent money) out of the
          loaf, and sent it around the other way, under the salt.
          """,
      },
      question: """
        You have seen people fight over a bill, but never in silence, and never by way of a loaf.
        What is in the envelope?
        """,
      recognition: """
        Nine years that envelope has been going back and forth. It must be mostly crumbs by now.
        """,
      answer: "The envelope in the bread was the rent.",
    },
    Clue {
      beat: Beat {
        dish: cracked_glass,
        course: :dessert,
        at_sink: "The glass is cracked in a star, just at the place where one glass meets another.",
        action: """
          <B> [found|had found] (a brown envelope|the rent) under <B.his> napkin, and raised a glass
          to <A>. "Your health." "No," <A> [said|had said], "yours." "I insist." "You always do."
          The glasses met like stags, with a crack that woke <C>. <backdrop> By the time the wine
          was mopped up, the envelope was in <A>'s top pocket.
          """,
      },
      question: """
        You have never heard good health wished with such ferocity. What is it that neither of them
        will be left holding?
        """,
      recognition: """
        You have lost a glass to an excess of generosity. There are worse ways for one to go.
        """,
      answer: "Your glass was broken by two people trying to be good to each other.",
    },
  ],
  omen: """
    Now that you think of it, those two did seem to be passing each other a great many things
    tonight.
    """,
  theory: """
    Envelopes, threats, broken glass. It is blackmail, plainly, though you have never heard of a
    case where both parties were trying to pay.
    """,
  retraction: "Blackmail, you thought. Well, of a kind.",
  afterword: """
    In the hall you find <B>'s scarf, with something fat and brown pinned into the fold. You will
    drop it off on Wednesday, so that there is time to prepare.
    """,
}

const wine = Plot {
  details: ["a gas station", "a discount pharmacy", "a ferry terminal"],
  secret: Beat {
    dish: "purple funnel",
    course: :drinks,
    at_sink: "The funnel is stained purple. You have not used the funnel since you moved in.",
    action: """
      <A> [shut|had shut] the kitchen door and poured a carton of wine from <detail> into a very
      old, very grand, very empty bottle. It [was|had been] meant for <B>. Three years ago, in
      company, <B> had described <A>'s favorite red as brave. <backdrop> The plan was to let <B>
      praise it for a good long time, and then to stand up and produce the carton. <A> <habit> and
      ran through a short speech.
      """,
  },
  clues: [
    Clue {
      beat: Beat {
        dish: cracked_glass,
        course: :roast,
        at_sink: """
          The glass is cracked across the foot, from being put down by somebody who had meant to
          raise it.
          """,
        action: """
          <B> [tasted|had tasted] the wine from the dusty bottle and [went|gone] quiet. <A>
          [rose|had risen], glass in hand, with (an odd glitter|the glitter of revenge). <backdrop>
          "My mother drank this," said <B>. "Out of a mug, doing the ironing. I've been trying wines
          for twenty years, and I never knew what it was called." <B> was crying. <A> stood there a
          moment longer, and then sat down so hard that something snapped.
          """,
      },
      question: """
        You have never seen anybody so thoroughly not say something. What had <A> stood up for?
        """,
      recognition: """
        It would have been such a good speech. You have never liked <A> more than for not making it.
        """,
      answer: "That is the speech that <A> stood up to make, and cracked a glass not making.",
    },
    Clue {
      beat: Beat {
        dish: "dusty wine bottle",
        course: :goodbyes,
        at_sink: "Somebody has peeled the label off this bottle, very carefully, to take home.",
        action: """
          <B> [begged|had begged] to know where more of that wine could be found, at any price. <A>
          [explained|had explained], (rather slowly|making it up a word at a time), that it came
          from one small hillside, and that the grower saw nobody else. "Could he spare a bottle at
          Christmas?" <A> <habit>, with the look of a prisoner hearing the sentence. "Every
          Christmas," <A.he> said.
          """,
      },
      question: "Since when does <A> know a grower? And why look so wretched about it?",
      recognition: "A carton a year, through a funnel, for life. Revenge is a terrible thing.",
      answer: "There is no hillside. There is only <A>, every Christmas, with a funnel.",
    },
  ],
  omen: """
    You rinse the funnel thoughtfully. You had two glasses of that, and you believe that you used
    the word velvety.
    """,
  theory: """
    A priceless wine, a guilty face, a source that cannot be named. You have been serving stolen
    goods, and <A> is the thief.
    """,
  retraction: "Nothing was stolen. It cost less than the parsley.",
  afterword: """
    The carton is behind the bread box, with an inch left in it. You pour it into a mug, and drink
    it standing up, beside the ironing board. It is terrible. You can see what <B> means.
    """,
}
