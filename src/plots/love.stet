// Plots in which A and B are a couple, one way or another.
import ../plot { Beat, Clue, Plot }

pub const plots: List<Plot> = [ring]

const ring = Plot {
  details: ["a garnet engagement ring", "an engagement ring with a very small sapphire"],
  secret: Beat {
    dish: "saucer of mint stalks",
    course: :roast,
    at_sink: "The saucer is heaped with bare mint stalks. You were proud of that garnish.",
    action: """
      <A> [slipped|had slipped] into the kitchen, where six bowls of <dessert> stood waiting, and
      pushed <detail> to the bottom of one. That bowl was for <B>. <A> [marked|had marked] it with
      a single mint leaf and crept back to the table. <backdrop> Then you came in for the mustard,
      saw one bowl with a mint leaf, thought how nice it looked, and did the other five.
      """,
  },
  clues: [
    Clue {
      beat: Beat {
        dish: "bent fork",
        course: :dessert,
        at_sink: "One tine of the fork is bent right back. Nothing you served was that hard.",
        action: """
          <A> [took|had taken] one look at the six bowls and turned the color of the tablecloth.
          <A.He> [offered|had offered] to finish anybody's, without waiting for answers. <A.He>
          <habit> and went through four helpings, (mashing each one flat|feeling for the ring) like
          a customs officer, until <B> asked if everything was all right. "Starving," said <A>.
          """,
      },
      question: "It was a good <dessert>. It was not that good. What was <A> looking for?",
      recognition: "Six bowls, six mint leaves. You can hardly bear to watch.",
      answer: "That is how the fork got bent: <A> was digging for a proposal.",
    },
    Clue {
      beat: Beat {
        dish: "egg cup",
        course: :goodbyes,
        at_sink: """
          You served no eggs. Nevertheless here is an egg cup, with an inch of cloudy water in it.
          """,
        action: """
          <C> [rinsed|had rinsed] (something small|the ring) in the egg cup, one hand pressed to a
          sore jaw, and beckoned <A> behind the kitchen door. "I'm flattered," <C> [said|had said],
          "but no." <A> <habit> and took it. <backdrop> Out in the hall, <B> was fighting with a
          coat sleeve and calling out that it had been such a restful evening, with nothing
          whatever happening.
          """,
      },
      question: "Flattered by what? You tip the egg cup toward the light, but it is only water.",
      recognition: "So that is who got the bowl. You owe <C> a filling, and <A> a good deal more.",
      answer: "It was the ring in the egg cup, and <C> very nearly swallowed it.",
    },
  ],
  omen: """
    You stand quite motionless, holding the saucer. Somewhere in this sink is the rest of that story,
    and it is your fault.
    """,
  theory: """
    You lay the fork beside the egg cup and arrive at a theory: <A> lost a false tooth tonight, and
    <C> has been very decent about it.
    """,
  retraction: "It was not a tooth.",
  afterword: """
    Your phone lights up on the windowsill. It is a photograph of <B>'s left hand, taken at a bus
    stop. Under it <A> has written: No thanks to the mint.
    """,
}
