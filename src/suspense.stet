// Decides whether a scene is a mystery or an explanation. `parts_told` is what `told.parts` gives
// for the scene's own plot.
import ./plot { Part, Plot }
import ./script { Script }

pub type Remark =
  | question(Part)     // about this clue
  | recognition(Part)  // of this clue
  | answer(Part)       // to this clue
  | omen
  | theory
  | retraction

// Whether a remark shows that the narrator knows the secret.
spec fn tells_secret(remark: Remark) -> Bool { remark is not (:question(_) | :theory) }

// Returns what the narrator makes of `part`, which has just been told.
pub fn remarks(part: Part, parts_told: [Part]) -> List<Remark> {
  require not parts_told.has(part)
  claim result.size > 0

  // The narrator never gives the secret away, and never wonders about it once it's out.
  claim every remark in result {
    tells_secret(remark) == (part == :secret or parts_told.has(:secret))
  }

  // A clue is a mystery exactly when it comes before the secret, which then answers just those.
  claim if part != :secret { result.has(:question(part)) == not parts_told.has(:secret) }
  claim every clue: Part {
    result.has(:answer(clue)) == (part == :secret and parts_told.has(clue))
  }

  // A wrong guess takes both clues, and is taken back exactly when both came before the secret.
  claim result.has(:theory)
    == (part != :secret and not parts_told.has(:secret) and has_both_clues(parts_told + [part]))
  claim result.has(:retraction) == (part == :secret and has_both_clues(parts_told))

  if part == :secret {
    answers = parts_told.map(clue => Remark.answer(clue))
    if parts_told.is_empty() { return [:omen] }
    if parts_told.has(:first_clue) and parts_told.has(:second_clue) {
      return [Remark.retraction] + answers
    }

    return answers
  }

  if parts_told.has(:secret) { return [:recognition(part)] }
  if parts_told.is_empty() { [:question(part)] } else { [:question(part), :theory] }
}

spec fn has_both_clues(parts: [Part]) -> Bool { parts.has(:first_clue) and parts.has(:second_clue) }

pub fn Remark.script(self, plot: Plot) -> Script {
  match self {
    :question(part) => plot.clue(part).question
    :recognition(part) => plot.clue(part).recognition
    :answer(part) => plot.clue(part).answer
    :omen => plot.omen
    :theory => plot.theory
    :retraction => plot.retraction
  }
}

// How the narrator takes an explanation, which wears off with the number there have been.
pub table surprise(explained_so_far: Int) -> Str {
  0    => "You stop scrubbing. Oh, you think. Oh."
  1    => "Ah."
  2    => "There it is."
  else => "You thought that you were past being surprised."
}
