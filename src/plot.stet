// A plot is one strand of an evening: a secret, and two scenes that are puzzling without it. The
// reader may come to the three in any order, so each has to stand alone. Which remarks are made
// depends on that order too, so only the retraction can rely on another one, which is the theory.
//
// A script never says when it happened, or that something happened again. The narrator adds those
// words, from the timeline. The opening sentences of an action have both tenses, and the rest are
// in the simple past, as a flashback's usually are.
//
// Two wordings have to describe the same event. themes.tests knows the irregular verbs, and lists
// each pair that depends on the secret, so a new one has to be added there.
import ./clock { Course }
import ./script { Script }

// Where a scene comes in its course, among the other plots' scenes. One in which the course arrives
// is first, and one in which guests go home is last. Any other has to make sense at any point.
pub type Placing = first | anywhere | last

pub data Beat {
  dish: Text,
  course: Course,
  placing: Placing = :anywhere,
  at_sink: Script,  // the dish as it looks now
  action: Script,   // what it remembers, worded to follow a lead-in such as "Ten minutes later,"
}

pub data Clue {
  beat: Beat,
  question: Script,     // follows this scene if the secret is unknown
  recognition: Script,  // follows this scene if the secret is known
  answer: Script,       // follows the secret's scene, if this one has been told
}

pub data Plot {
  details: List<Text>,  // each evening picks one for <detail>
  secret: Beat,
  clues: [Clue; 2],
  omen: Script,        // follows the secret if neither clue has been told
  theory: Script,      // a wrong guess, made from both clues without the secret
  retraction: Script,  // takes that guess back
  afterword: Script,   // ends the story, if this is the last plot to be finished
}

pub type Part = secret | first_clue | second_clue

pub fn Plot.beat(self, part: Part) -> read Beat {
  if part == :secret { @secret } else { @clue(part).beat }
}

// A plot that has no scene in this course can take its turn anywhere.
pub fn Plot.placing_in(self, course: Course) -> Placing {
  part = Part.all.first_where(part => @beat(part).course == course) else return :anywhere
  @beat(part).placing
}

pub fn Plot.clue(self, part: Part) -> read Clue {
  require part != :secret

  @clues[if part == :first_clue { 0 } else { 1 }]
}
