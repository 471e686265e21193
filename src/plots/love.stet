// Plots in which A and B are a couple, one way or another.
import ../plot { Beat, Clue, Plot }

pub const plots: List<Plot> = [ring, newlyweds, separation]

const ring = Plot {
  details: ["a garnet engagement ring", "an engagement ring with a very small sapphire"],
  secret: Beat {
    dish: "saucer of mint stalks",
    course: :roast,
    at_sink: "The saucer is heaped with bare mint stalks. You were proud of that garnish.",
    action: """
      <A> [slipped|had slipped] into the kitchen, where six bowls of <dessert> stood waiting, and
      pushed <detail> to the bottom of one. That bowl was for <B>. <A> [marked|had marked] it with
      a single mint leaf and crept back to the table. <backdrop> Then you came in for the mustard,
      saw one bowl with a mint leaf, thought how nice it looked, and did the other five.
      """,
  },
  clues: [
    Clue {
      beat: Beat {
        dish: "bent fork",
        course: :dessert,
        placing: :first,
        at_sink: "One tine of the fork is bent right back. Nothing you served was that hard.",
        action: """
          <A> [took|had taken] one look at six identical bowls of <dessert> and turned the color of
          the tablecloth. <A.He> [offered|had offered] to finish anybody's, without waiting for
          answers. <A.He> <habit> and went through four helpings, (mashing each one flat|feeling for
          the ring) like a customs officer, until <B> asked if everything was all right. "Starving,"
          said <A>.
          """,
      },
      question: "It was a good <dessert>. It was not that good. What was <A> looking for?",
      recognition: "Six bowls, six mint leaves. You can hardly bear to watch.",
      answer: "That is how the fork got bent: <A> was digging for a proposal.",
    },
    Clue {
      beat: Beat {
        dish: "egg cup",
        course: :goodbyes,
        at_sink: """
          You served no eggs. Nevertheless here is an egg cup, with an inch of cloudy water in it.
          """,
        action: """
          <C> [rinsed|had rinsed] (something small|the ring) in the egg cup, one hand pressed to a
          sore jaw, and beckoned <A> behind the kitchen door. "I'm flattered," <C> [said|had said],
          "but no." <A> <habit> and took it. <backdrop> Out in the hall, <B> was fighting with a
          coat sleeve and calling out that it had been such a restful evening, with nothing
          whatever happening.
          """,
      },
      question: "Flattered by what? You tip the egg cup toward the light, but it is only water.",
      recognition: "So that is who got the bowl. You owe <C> a filling, and <A> a good deal more.",
      answer: "It was the ring in the egg cup, and <C> very nearly swallowed it.",
    },
  ],
  omen: """
    You stand quite motionless, holding the saucer. Somewhere in this sink is the rest of that
    story, and it is your fault.
    """,
  theory: """
    You lay the fork beside the egg cup and arrive at a theory: <A> lost a false tooth tonight, and
    <C> has been very decent about it.
    """,
  retraction: "It was not a tooth.",
  afterword: """
    Your phone lights up on the windowsill. It is a photograph of <B>'s left hand, taken at a bus
    stop. Under it <A> has written: No thanks to the mint.
    """,
}

const newlyweds = Plot {
  details: ["Tuesday", "a week ago Friday"],
  secret: Beat {
    dish: "shared teacup",
    course: :coffee,
    at_sink: "This teacup has been drunk from on both sides.",
    action: """
      <A> [backed|had backed] into the pantry with one cup of tea. <B> [followed|had followed], and
      shut the door. You had spent months plotting to introduce them, but they had met by
      themselves, on a train, and had been married since <detail>. <backdrop> "We have to say
      something." <A> <habit>. "We can't. There were place cards." They agreed to fall in love
      gradually, starting next month, and to let you take the credit.
      """,
  },
  clues: [
    Clue {
      beat: Beat {
        dish: "bowl of olives",
        course: :drinks,
        at_sink: "In with the last few olives is a little heap of red pimentos, neatly extracted.",
        action: """
          you [took|had taken] <A> by the elbow, for the introduction that was the real purpose of
          the whole dinner. You [presented|had presented] <B>. They shook hands like (diplomats|bad
          actors), and <A> <habit> and asked how the name was spelled. Then, without looking down,
          <A> picked the pimento out of an olive, and <B>, not looking either, held out a hand for
          what was left.
          """,
      },
      question: "How can you tell that a person hates pimentos, forty seconds into knowing them?",
      recognition: "How is it spelled! It is on the certificate.",
      answer: "Naturally <A> knew about the pimentos.",
    },
    Clue {
      beat: Beat {
        dish: "carving knife",
        course: :roast,
        at_sink: "The carving knife has two sets of fingerprints on it, going opposite ways.",
        action: """
          <A> [offered|had offered] to carve a little more. <B> [observed|had observed] that this
          was no way to hold a knife, and within a minute the two (strangers|newlyweds) were at it
          hammer and tongs. <backdrop> "You always do this," said <B>, and then, into the silence,
          "I should imagine." <C> asked for the salt, and was passed it by three people.
          """,
      },
      question: "Always? You only introduced them this evening.",
      recognition: """
        It was the most married thing that you ever saw, and you sat there worrying that they
        weren't hitting it off.
        """,
      answer: "The fight over the knife was no first impression. It was a tradition.",
    },
  ],
  omen: """
    Married! You look at the rest of the sink, and dread to think how pleased with yourself you
    were.
    """,
  theory: """
    The olive, the knife: those two have a past, and they are hiding it. You decide that it was a
    lawsuit.
    """,
  retraction: "Well, it was a legal proceeding.",
  afterword: """
    Next month <A> will telephone, shyly, to ask for <B>'s number. You practice your surprise on the
    dark window until you have it perfect.
    """,
}

const separation = Plot {
  details: ["Easter", "the day that the new sofa came"],
  secret: Beat {
    dish: "twisted ice tray",
    course: :drinks,
    at_sink: """
      The ice tray is empty and slightly twisted. It took two people a long time to fetch that ice.
      """,
    action: """
      <A> [went|had gone] to the kitchen for ice. <B> [came|had come] along to go over the story.
      They were the couple that you measured all other couples against, and they had been living
      apart since <detail>. "One last dinner," said <B>, "and then we'll tell people." <A> <habit>
      and asked which side they usually sat on. They practiced a hand on a shoulder until it looked
      like nothing at all.
      """,
  },
  clues: [
    Clue {
      beat: Beat {
        dish: "pair of soup spoons",
        course: :soup,
        at_sink: """
          Two soup spoons have come back nested, one inside the other. You have to pry them apart.
          """,
        action: """
          <A> [told|had told] the table about falling in love with <B>. It is a story with a wrong
          train and an umbrella in it, and the two of them usually fight over it like gulls, but
          tonight <B> [let|had let] every word stand, even the part about whose umbrella it was.
          <backdrop> "That's just how it was," said <B>, (gently|as one speaks of the dead). <C>
          said that it gave a person hope.
          """,
      },
      question: "Eleven years together, and <B> has never conceded the umbrella. Why tonight?",
      recognition: """
        There is no point in winning an umbrella, you suppose, if nobody is going to be under it
        with you.
        """,
      answer: "Nobody fought for the umbrella because it was the farewell performance.",
    },
    Clue {
      beat: Beat {
        dish: "ladle",
        course: :goodbyes,
        placing: :last,
        at_sink: "The ladle has been used for something more exact than serving.",
        action: """
          <A> [accepted|had accepted] the leftover <soup> to take home, and asked if you could spare
          a second jar. <B> [did|had done] the ladling, crouching to get the levels even. <backdrop>
          There was one spoonful over. "You have it." "No, you." <A> <habit>. Then the happiest
          couple you know carried a jar each to the door, (very carefully|like people leaving a
          lawyer's office).
          """,
      },
      question: "They have one refrigerator. Why two jars?",
      recognition: "Two jars, two refrigerators. You wish that you had made more soup.",
      answer: "The two jars were going to two addresses.",
    },
  ],
  omen: """
    You sat them side by side. You believe that you may have called them an example to us all.
    """,
  theory: """
    So tender about the umbrella, so scrupulous about the soup. They have never been happier, you
    conclude, and you feel a small, mean stab of envy.
    """,
  retraction: "And you envied them.",
  afterword: """
    There is an umbrella in the hall that is not yours. Each of them must have left it for the
    other. You stand it where it can be seen from the door.
    """,
}
