// Plots in which A can't eat. Each has an untouched plate, for a reason of its own.
import ../plot { Beat, Clue, Plot }

pub const plots: List<Plot> = [birthday, posting, lottery]

const untouched_plate = "untouched plate"

const birthday = Plot {
  details: ["February", "June", "September"],
  secret: Beat {
    dish: "cold cup of coffee",
    course: :coffee,
    at_sink: "This coffee went cold with the spoon standing in it. Somebody was talking instead.",
    action: """
      <A> [sat|had sat] down on the stairs with <B> and explained. <A>'s father had lost hold of
      the calendar. Some days he woke up certain that it was his child's birthday, and shopped, and
      roasted, and iced a cake, and telephoned at five to ask where everybody was. Today made four
      this year. "And you go?" said <B>. <A> <habit>. "I have seconds. He's so pleased to have
      remembered."
      """,
  },
  clues: [
    Clue {
      beat: Beat {
        dish: "waxy butter dish",
        course: :drinks,
        at_sink: "There is a spot of blue wax on the butter dish. You own no blue candles.",
        action: """
          <A> [reached|had reached] into a pocket for a handkerchief and brought out a slice of
          birthday cake in a napkin, candle and all. <C> [said|had said] many happy returns. "It's
          in <detail>," said <A>, and <habit>. <backdrop> The cake went into the butter dish, and
          the lid went on (very gently|as gently as if the old man could feel it).
          """,
      },
      question: """
        Who carries birthday cake around in the wrong month, and can't eat it, and can't throw it
        away?
        """,
      recognition: """
        You know who iced that cake. You ease the wax off with a thumbnail, and put it on the
        windowsill instead of in the trash.
        """,
      answer: "The cake in the napkin was the slice that a father wraps up for the journey home.",
    },
    Clue {
      beat: Beat {
        dish: untouched_plate,
        course: :roast,
        at_sink: """
          The plate is exactly as you served it, down to the parsley. You try not to take this
          personally.
          """,
        action: """
          <A> [looked|had looked] at (<A.his> helping|<A.his> second dinner) the way a swimmer looks
          at the Channel. <A.He> [picked|had picked] up <A.his> fork, admired it, and put it down.
          <backdrop> When you asked if something was wrong, <A> said that it was perfect, that it
          was just like the other one, and undid a button under the napkin.
          """,
      },
      question: "You were up at seven for that <roast>. What other one?",
      recognition: "Two helpings and cake, at five o'clock. You forgive the plate entirely.",
      answer: "There was never anything wrong with your <roast>. There was only nowhere to put it.",
    },
  ],
  omen: """
    You let the tap run for a while. So <A> came to your table straight from another. You wonder
    what that looked like, and whether you were gracious.
    """,
  theory: """
    Cake in the pocket, no room for dinner. It is obvious: <A> went to a better party first. You
    scrub rather harder than you need to.
    """,
  retraction: "A better party, you thought. Well, it was.",
  afterword: """
    You take down the calendar and find <detail>. You will have <A> to dinner on the real day, you
    decide, and lay a place for an old man, and let him think it was his idea.
    """,
}

const posting = Plot {
  details: ["a weather station in Antarctica", "a bird sanctuary in the South Atlantic"],
  secret: Beat {
    dish: "stranded soup bowl",
    course: :soup,
    at_sink: "You found this bowl on the edge of the bathtub, half full.",
    action: """
      <A> [carried|had carried] a buzzing phone out to the bathroom, and the soup too, without
      noticing. The call [was|had been] about a job, applied for as a joke, at <detail>. Their first
      choice had broken a hip. It was for three years, and the boat left on the ninth. <backdrop>
      <A> <habit>, listened to all of you laughing through the wall, and said yes.
      """,
  },
  clues: [
    Clue {
      beat: Beat {
        dish: untouched_plate,
        course: :roast,
        at_sink: """
          Not a pea has been moved. You could serve this plate to somebody else, and for a moment
          you consider it.
          """,
        action: """
          <A> [let|had let] a full plate go cold. <A.He> [looked|had looked] instead at each of you
          in turn, (for a long time|like somebody packing), until people began to check their teeth,
          and then at the lampshade. <B> asked if it was the gravy. <A> <habit> and said no, it was
          wonderful gravy, it was the best gravy in the world, and had to stop talking.
          """,
      },
      question: "It is gravy from a packet. What is the matter with <A>?",
      recognition: """
        Three years is a long time to go without gravy. You would have made it properly, if you had
        known.
        """,
      answer: "The plate went cold because <A> was busy learning you all by heart.",
    },
    Clue {
      beat: Beat {
        dish: "sugar bowl",
        course: :coffee,
        at_sink: """
          At the bottom of the sugar bowl is a small key, of the kind that fits a bicycle lock.
          """,
        action: """
          <A> [began|had begun] giving things away. <A.He> [promised|had promised] a fern to <B>.
          The good frying pan was to go to <C>. <backdrop> "I won't be needing them," said <A>,
          (lightly|who would be allowed one suitcase), and when you said that you couldn't possibly
          take the bicycle, <A.he> dropped the key in the sugar.
          """,
      },
      question: "<A> loves that bicycle. Who stops needing a bicycle?",
      recognition: "You dry the key. You will keep the tires pumped up.",
      answer: "The bicycle is yours because there will be nowhere to ride it.",
    },
  ],
  omen: """
    Three years. And <A> came back to the table and sat down, and you noticed nothing. Or did you?
    You eye the sink.
    """,
  theory: """
    No appetite, and giving everything away. You have to hold on to the edge of the sink. <A> is
    dying, and you served <roast>.
    """,
  retraction: "Nobody is dying! You could kiss the faucet.",
  afterword: """
    You look up how long the mail takes to reach <detail>. Then you get a packet of gravy out of the
    cupboard, and go to find an envelope.
    """,
}

const lottery = Plot {
  details: ["four million", "eleven million", "six and a half million"],
  secret: Beat {
    dish: "colander",
    course: :soup,
    at_sink: """
      The colander is full of potato peelings, on a sheet of newspaper with one corner torn off.
      """,
    action: """
      <A> [came|had come] out to the kitchen to be useful, and noticed the lottery numbers in the
      newspaper under your peelings. <A.He> [checked|had checked] them against an old ticket, idly,
      and then moved a peeling and checked the last one. It came to <detail>. <backdrop> <A>
      <habit>, put the ticket in <A.his> left shoe, and decided to have one more evening as somebody
      whom people simply liked.
      """,
  },
  clues: [
    Clue {
      beat: Beat {
        dish: untouched_plate,
        course: :roast,
        at_sink: """
          The plate has come back as full as it went out. Even the knife and fork are clean.
          """,
        action: """
          <A> [sat|had sat] over a full plate without lifting a fork, holding (one foot|the valuable
          foot) slightly off the floor. Once, <A.he> [laughed|had laughed] at a potato. <B> was
          complaining about the price of stamps when <A> <habit> and asked whether anybody happened
          to know what a lighthouse went for.
          """,
      },
      question: "What was so funny about the potato? You thought that they came out rather well.",
      recognition: """
        You would not have been able to swallow either. You hope that it is a good lighthouse.
        """,
      answer: "Nobody could eat dinner with <detail> in one shoe.",
    },
    Clue {
      beat: Beat {
        dish: "mustard pot",
        course: :goodbyes,
        at_sink: """
          A scrap of newspaper is stuck to the bottom of the mustard pot. It says: Roof. Don't
          argue.
          """,
        action: """
          <A> [limped|had limped] around your kitchen, studying the stain on the ceiling, and
          [wrote|written] something down. Then <A.he> [went|had gone] to <C> and borrowed the bus
          fare, with (a peculiar smile|the smile of somebody who has nothing smaller). <backdrop>
          <C> said that there was no hurry about paying it back. "I'll remember that you said that,"
          said <A>.
          """,
      },
      question: "What about the roof? And since when does <A> limp?",
      recognition: """
        You look up at the stain. You feel that you ought to argue, but you find that you can bear
        not to.
        """,
      answer: "The limp was the ticket, and the note under the mustard means a new roof.",
    },
  ],
  omen: """
    You were four feet away, looking for the nutmeg. You go back over the evening, hoping that you
    were likable.
    """,
  theory: """
    Not eating, borrowing bus fare, raving about property. <A> has lost everything, poor soul. You
    resolve to make a casserole.
    """,
  retraction: "The casserole will not be required.",
  afterword: """
    You will say nothing until you are told. But you put the leftovers in a box with <A>'s name on
    it, because that is what happens to people who are simply liked, and it had better go on
    happening.
    """,
}
