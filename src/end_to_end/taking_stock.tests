// Taking stock with "rack" and "who".
import server/scenarios
import ../main { expect_replies, play, stranger, with_tool }

test "'rack' lists the washed dishes by time, with the questions that are open" with scenarios {
  with_tool(() => {
    expect_replies("7", [
      ("rack", :says("The rack is empty.")),
      ("3", :washes(3)),
      ("7", :washes(7)),
      ("8", :washes(8)),
      (
        "rack",
        :says("""
          In the rack, in the order that things happened:
           8:10 stranded soup bowl
           8:50 untouched plate, explained by the stranded soup bowl
          11:20 ladle, unexplained
                They have one refrigerator. Why two jars?
          """),
      ),
    ])
  })
}

test "'rack' leaves out a wrong guess, and drops the questions once they're answered"
    with scenarios {
  with_tool(() => {
    expect_replies("7", [
      ("9", :washes(9)),
      ("2", :washes(2)),
      (
        "the rack",
        :says("""
          In the rack, in the order that things happened:
           9:00 cracked glass, unexplained
                It is a funny story. You have always thought so. What does Odile
                hear in it?
           9:50 serving spoon, unexplained
                It was like the moment in a trial when the lawyer has no further
                questions. But what is the charge?
          """),
      ),
      ("12", :washes(12)),
      (
        "Rack?",
        :says("""
          In the rack, in the order that things happened:
           9:00 cracked glass, explained by the brandy tumbler
           9:50 serving spoon, explained by the brandy tumbler
          10:50 brandy tumbler
          """),
      ),
    ])
  })
}

test "'who' reminds me of the guests that I've met" with scenarios {
  with_tool(() => {
    expect_replies("7", [
      ("who", :says("You haven't come across anybody yet.")),
      ("who Gus", stranger),
      ("3", :washes(3)),
      ("7", :washes(7)),
      ("8", :washes(8)),
      (
        "who",
        :says("""
          Lorcan, a vet who talks to people in the same voice, is remembered by
          the ladle.

          Winifred, your cousin on the loud side of the family, is remembered by
          the ladle.

          Felix, a neighbor you invite so as not to get complaints, is remembered
          by the stranded soup bowl and the untouched plate.

          Odile, the only colleague you kept from the old job, is remembered by
          the untouched plate.
          """),
      ),
    ])
  })
}

test "'who' takes the whole name of a guest that I've met" with scenarios {
  with_tool(() => {
    expect_replies("7", [
      ("9", :washes(9)),
      ("2", :washes(2)),
      ("12", :washes(12)),
      (
        "who is Odile?",
        :says("""
          Odile, the only colleague you kept from the old job, is remembered by
          the cracked glass, the serving spoon and the brandy tumbler.
          """),
      ),
      (
        "who LORCAN",
        :says("""
          Lorcan, a vet who talks to people in the same voice, is remembered by
          the serving spoon.
          """),
      ),
      ("who Felix", stranger),
      ("who Bob", stranger),
      ("who Odi", stranger),
      ("who is", stranger),
      ("who Gus Odile", stranger),
    ])
  })
}

test "'any' picks the same dishes with questions in between" with scenarios {
  with_tool(() => {
    expect play("31", "any\n".repeat(3)).contains("31 --order 9,2,12")
    expect_replies("31", [
      ("any", :washes(9)),
      (
        "who",
        :says("""
          Anselm, a dentist you once shared a stuck elevator with, is remembered
          by the cracked glass.

          Ravi, the only colleague you kept from the old job, is remembered by the
          cracked glass.

          Lorcan, a piano tuner with opinions about your doorbell, is remembered
          by the cracked glass.
          """),
      ),
      (
        "rack",
        :says("""
          In the rack, in the order that things happened:
          10:00 cracked glass, unexplained
                You have never heard good health wished with such ferocity. What
                is it that neither of them will be left holding?
          """),
      ),
      ("later Bob", stranger),
      ("any", :washes(2)),
      (
        "rack",
        :says("""
          In the rack, in the order that things happened:
           8:30 breadboard, unexplained
                You have seen people fight over a bill, but never in silence, and
                never by way of a loaf. What is in the envelope?
          10:00 cracked glass, unexplained
                You have never heard good health wished with such ferocity. What
                is it that neither of them will be left holding?
          """),
      ),
      ("any", :washes(12)),
      (
        "who?",
        :says("""
          Anselm, a dentist you once shared a stuck elevator with, is remembered
          by the breadboard, the chipped carafe and the cracked glass.

          Ravi, the only colleague you kept from the old job, is remembered by the
          breadboard and the cracked glass.

          Lorcan, a piano tuner with opinions about your doorbell, is remembered
          by the cracked glass.

          Tobias, a magistrate who cheats at cards, is remembered by the chipped
          carafe.
          """),
      ),
    ])
  })
}
