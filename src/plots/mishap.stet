// Plots in which A has an accident in your home, and B helps to keep it from you.
import ../plot { Beat, Clue, Plot }

pub const plots: List<Plot> = [cat]

const cat = Plot {
  details: ["gray", "black", "ginger"],
  secret: Beat {
    dish: "ashy jar lid",
    course: :drinks,
    at_sink: "It is the lid of a jam jar, and somebody has been using it as an ashtray.",
    action: """
      <A> [opened|had opened] the bathroom window to smoke one cigarette that nobody need know
      about. Your cat, who has no experience of the world, [stepped|had stepped] over <A.his> arm
      and left. <backdrop> <A> <habit> and fetched <B>, and the two of them looked out at the dark
      gardens. "It's a <detail> cat," said <B>. "How hard can it be to find a <detail> cat?"
      """,
  },
  clues: [
    Clue {
      beat: Beat {
        dish: "muddy saucer",
        course: :roast,
        at_sink: "The saucer has mud on its underside, and one blade of grass.",
        action: """
          <A> [cut|had cut] a slice into very small pieces, tipped them onto a saucer, and announced
          a wish to eat them in the garden. <C> [offered|had offered] to come too, and was refused.
          <backdrop> From the window <A> could be seen on hands and knees by the hedge, making
          kissing noises at (nothing at all|every shadow with ears).
          """,
      },
      question: """
        You have had guests avoid your cooking, but never so far from the house. What was in the
        hedge?
        """,
      recognition: "You could have told <A> that the cat does not care for <roast>.",
      answer: "The saucer in the garden was bait.",
    },
    Clue {
      beat: Beat {
        dish: "cream jug",
        course: :coffee,
        at_sink: "The cream jug is perfectly clean inside, which is suspicious.",
        action: """
          <A> [came|had come] in by the back door with a torn cuff and (a lumpy coat|a coat full of
          cat), and made straight for your bedroom. <B> [followed|had followed] with the cream.
          There was a noise like a zipper being murdered. Then <A> came and sat down, <habit>, and
          asked you, bleeding slightly, whether you had ever felt that one loves a type rather than
          an individual.
          """,
      },
      question: "You said that you would have to think about it. What was under the coat?",
      recognition: """
        A type rather than an individual. You look at the cat on the chair. It seems larger than it
        did this morning.
        """,
      answer: "The lump under the coat was a cat. A <detail> one, certainly.",
    },
  ],
  omen: """
    You turn around. There is a <detail> cat asleep on the chair, so that must have ended well. You
    would like to know how.
    """,
  theory: """
    The hedge, the kissing, the cream. You can see only one explanation, which is that <A> has been
    taming a fox, and has left it in your bedroom.
    """,
  retraction: "There is no fox.",
  afterword: """
    Something scratches at the window. You open it, and your cat steps in over the clean plates,
    smelling of hedges. It looks at the <detail> cat on the chair. The cat on the chair looks at you.
    """,
}
