// Plots in which A has an accident in your home, and B helps to keep it from you.
import ../plot { Beat, Clue, Plot }

pub const plots: List<Plot> = [cat, dropped_roast, coffee_pot]

const cat = Plot {
  details: ["gray", "black", "ginger"],
  secret: Beat {
    dish: "ashy jar lid",
    course: :drinks,
    at_sink: "It is the lid of a jam jar, and somebody has been using it as an ashtray.",
    action: """
      <A> [opened|had opened] the bathroom window to smoke one cigarette that nobody need know
      about. Your cat, who has no experience of the world, [stepped|had stepped] over <A.his> arm
      and left. <backdrop> <A> <habit> and fetched <B>, and the two of them looked out at the dark
      gardens. "It's a <detail> cat," said <B>. "How hard can it be to find a <detail> cat?"
      """,
  },
  clues: [
    Clue {
      beat: Beat {
        dish: "muddy saucer",
        course: :roast,
        at_sink: "The saucer has mud on its underside, and one blade of grass.",
        action: """
          <A> [cut|had cut] a slice into very small pieces, tipped them onto a saucer, and announced
          a wish to eat them in the garden. <C> [offered|had offered] to come too, and was refused.
          <backdrop> From the window <A> could be seen on hands and knees by the hedge, making
          kissing noises at (nothing at all|every shadow with ears).
          """,
      },
      question: """
        You have had guests avoid your cooking, but never so far from the house. What was in the
        hedge?
        """,
      recognition: "You could have told <A> that the cat does not care for <roast>.",
      answer: "The saucer in the garden was bait.",
    },
    Clue {
      beat: Beat {
        dish: "cream jug",
        course: :coffee,
        at_sink: "The cream jug is perfectly clean inside, which is suspicious.",
        action: """
          <A> [came|had come] in by the back door with a torn cuff and (a lumpy coat|a coat full of
          cat), and made straight for your bedroom. <B> [followed|had followed] with the cream.
          There was a noise like a zipper being murdered. Then <A> came and sat down, <habit>, and
          asked you, bleeding slightly, whether you had ever felt that one loves a type rather than
          an individual.
          """,
      },
      question: "You said that you would have to think about it. What was under the coat?",
      recognition: """
        A type rather than an individual. You look at the cat, asleep on the chair. It seems larger
        than it did this morning.
        """,
      answer: "The lump under the coat was a cat. A <detail> one, certainly.",
    },
  ],
  omen: """
    You turn around. There is a <detail> cat asleep on the chair, so that must have ended well. You
    would like to know how.
    """,
  theory: """
    The hedge, the kissing, the cream. You can see only one explanation, which is that <A> has been
    taming a fox, and has left it in your bedroom.
    """,
  retraction: "There is no fox.",
  afterword: """
    Something scratches at the window. You open it, and your cat steps in over the clean plates,
    smelling of hedges. It finds a <detail> cat on its chair. The cat on the chair looks at you.
    """,
}

const dropped_roast = Plot {
  details: ["the refrigerator", "the radiator", "the dresser"],
  secret: Beat {
    dish: "dented roasting pan",
    course: :soup,
    at_sink: "The roasting pan has a new dent in one corner, about the shape of your floor.",
    action: """
      <A> [volunteered|had volunteered] to look in on the <roast>, and lifted it out of the oven
      with a wet cloth. It [traveled|had traveled] the length of the kitchen and [came|come] to rest
      under <detail>. <B> arrived in time to get it out with the mop. They rinsed it, and picked off
      what they could see. <A> <habit>. "Parsley," said <B>, like a surgeon. "All of it."
      """,
  },
  clues: [
    Clue {
      beat: Beat {
        dish: "gravy boat",
        course: :roast,
        at_sink: "The gravy boat has been scraped dry. You made enough for twelve.",
        action: """
          <A> [seized|had seized] the gravy boat and flooded what was left on the platter. <B>
          [chose|had chosen] that moment to become a vegetarian. <backdrop> Then <C> held up
          (something small and blue|a small blue souvenir of the floor) on the end of a fork, and
          wondered what it was, and <A> leaned across the table and ate it. "Juniper," said <A>.
          """,
      },
      question: "There is no juniper in the recipe. There is no juniper in the house. What was it?",
      recognition: """
        You have been missing the cap of that pen for a year. You suppose that is the end of it.
        """,
      answer: "The gravy was camouflage, and swallowing the juniper was an act of real courage.",
    },
    Clue {
      beat: Beat {
        dish: "chewed teaspoon",
        course: :coffee,
        at_sink: "There are tooth marks in this teaspoon.",
        action: """
          <C> [asked|had asked] you for the recipe. There had been something in the <roast> tonight,
          a depth, a note of (lemon or possibly pine|what you now know to be floor polish), and you
          [said|had said] modestly that it was all in the resting. <backdrop> <A> <habit> and bit
          down on a teaspoon. <B> had to go and look at your bookshelves, and stood there with
          shaking shoulders.
          """,
      },
      question: """
        It was a perfectly ordinary compliment, and you thought that you took it well. What was the
        joke?
        """,
      recognition: "All in the resting. Well, it did rest.",
      answer: "The note of pine was your floor.",
    },
  ],
  omen: """
    You look down. There is one very clean stripe across the floor. You try to remember whether you
    had seconds.
    """,
  theory: """
    The gravy, the sniggering. It comes to you that you cannot cook, that you never could, and that
    your friends take turns keeping it from you.
    """,
  retraction: "So you can cook, at least.",
  afterword: """
    You promised <C> the recipe, and you are a person of your word. You write it out on a card, and
    at the bottom, in the interests of accuracy, you add: Drop.
    """,
}

const coffee_pot = Plot {
  details: ["your grandmother's", "your great-aunt's"],
  secret: Beat {
    dish: "gluey cheese knife",
    course: :soup,
    at_sink: "There is something on this knife that isn't cheese, and it does not come off.",
    action: """
      <A> [went|had gone] looking for the pepper and found, with an elbow, <detail> coffee pot. The
      handle [came|had come] off as neatly as an ear. <B> happened to have glue, being that kind of
      person, and spread it with a knife, and read the tube aloud: three hours to set, and keep away
      from heat. <backdrop> <A> <habit>. "Then nobody is having coffee," <A.he> said, "for as long
      as I can stand up."
      """,
  },
  clues: [
    Clue {
      beat: Beat {
        dish: "chipped carafe",
        course: :dessert,
        at_sink: "The carafe has a fresh chip in it, where somebody rang it with a spoon.",
        action: """
          you [stood|had stood] up to see about the coffee. <A> [leaped|had leaped] up too,
          [rang|rung] the carafe for silence, and proposed a toast to you. It took in your
          childhood, your character and your way with houseplants, and whenever it seemed about to
          land, <B> consulted (something under the table|the tube of glue) and called out, "Tell
          about the curtains." <backdrop> You had never known that you were so loved.
          """,
      },
      question: "Nine minutes, and it was not even your birthday. What had you done to deserve it?",
      recognition: """
        So that is what your life and character come to: nine minutes of drying time. And you were
        moved.
        """,
      answer: "The toast was a filibuster.",
    },
    Clue {
      beat: Beat {
        dish: "good coffee pot",
        course: :coffee,
        placing: :first,
        at_sink: "You lower <detail> coffee pot into the water with both hands, as it deserves.",
        action: """
          <A> [insisted|had insisted] on doing all the pouring, and carried the pot around the table
          by its scalding belly, (like a rescued child|to spare the glue). <C> [pointed|had pointed]
          out that there was a handle. <A> set it down, <habit>, and said with streaming eyes that
          <A.he> just liked to feel close to it.
          """,
      },
      question: "It is a nice pot. But who loves a pot that much?",
      recognition: """
        You turn the pot to the light. There is the join, as fine as a hair. It is really very good
        work.
        """,
      answer: "<A> scalded both hands rather than trust that handle.",
    },
  ],
  omen: """
    Three hours. You count on your wet fingers, and it does not come out. You wonder what on earth
    they did.
    """,
  theory: """
    The speech, the tears, the clinging to your china. There is no getting around it: <A> is in love
    with you. You will have to be very kind.
    """,
  retraction: "Not in love with you, then. You had been getting used to it.",
  afterword: """
    You put the coffee pot back on its shelf. Some day you will tell <A> that the handle has come
    off at every party since 1974, and that the family uses toothpaste. But you would like that
    toast in writing first.
    """,
}
