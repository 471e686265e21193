// These tests proofread every plot, for what the narrator takes for granted about a script.
import ./plot { Part }
import ./script { Piece, Script, Wording, pieces_of, wordings }

fn all_plots() -> List<Plot> { Theme.all.flat_map(theme => copy theme.plots()) }

fn actions(plot: Plot) -> List<Script> { Part.all.map(part => plot.beat(part).action) }

// The scripts that are spoken at the sink, in the present.
fn remarks(plot: Plot) -> List<Script> {
  Part.all.map(part => plot.beat(part).at_sink)
    + plot.clues.flat_map(clue => [clue.question, clue.recognition, clue.answer])
    + [plot.omen, plot.theory, plot.retraction, plot.afterword]
}

fn named_in(script: Script) -> List<Role> {
  Role.all.filter(role => pieces_of(script, Wording {}).has(:name(role)))
}

// The text in lower case, with one space before and after each word, and no punctuation.
fn spaced_words(text: Str) -> Text {
  letters = text.lower_ascii().split_in(ascii_set_where(c => not c.is_letter())).list()
  " {letters.filter(word => not word.is_empty()).join(" ")} "
}

test "scripts leave the words about time to the narrator" {
  reserved = [
    "earlier", "later", "again", "still", "already", "yet", "before", "after", "afterward",
    "meanwhile", "no longer", "anymore", "once more", "first time", "last time",
  ]
  for plot in all_plots() {
    text = spaced_words((actions(plot) + remarks(plot)).join(" ") + " " + plot.details.join(" "))
    expect reserved.filter(word => text.contains(" {word} ")) == []
  }
}

test "an action's first sentence gains a 'had' when the story steps back" {
  for action in all_plots().flat_map(plot => actions(plot)) {
    first_sentence = action.replace("\n", " ").cut_text(". ").0
    expect first_sentence.contains("|had ")
    expect not first_sentence.cut('[').0.contains(" had ")
  }
}

test "an action first names a guest where an introduction fits" {
  for action in all_plots().flat_map(plot => actions(plot)) {
    for wording in wordings {
      pieces = pieces_of(action, wording)
      var named = List<Role>(), is_quoted = false
      for index, piece in pieces {
        match piece {
          :words(text) => if text.count("\"") % 2 == 1 { is_quoted = not is_quoted }
          :name(role) if not named.has(role) => {
            expect not is_quoted
            expect pieces[index + 1] is :words(next) and " \n,.".has(next[0])
            named.push(role)
          }
          :pronoun(role, _) => expect named.has(role)
          :habit => expect named.has(:a)
          else => {}
        }
      }

      expect not is_quoted
      expect named.size == named_in(action).size
    }
  }
}

test "a remark only speaks of guests from the scenes that must have been told" {
  for plot in all_plots() {
    in_secret = named_in(plot.secret.action)
    in_clues = plot.clues.flat_map(clue => named_in(clue.beat.action))
    expect named_in(plot.omen).all(role => in_secret.has(role))
    expect named_in(plot.theory).all(role => in_clues.has(role))
    expect named_in(plot.retraction + plot.afterword).all(role => (in_secret + in_clues).has(role))
    for part in Part.all { expect named_in(plot.beat(part).at_sink) == [] }
    for clue in plot.clues {
      in_clue = named_in(clue.beat.action)
      expect named_in(clue.question).all(role => in_clue.has(role))
      expect named_in(clue.recognition + clue.answer).all(role => (in_clue + in_secret).has(role))
    }
  }
}

test "each plot shows A's habit twice and a backdrop twice, and only in its actions" {
  for plot in all_plots() {
    for mark in ["<habit>", "<backdrop>"] {
      expect actions(plot).map(action => action.count(mark)).sorted() == [0, 1, 1]
      expect remarks(plot).all(remark => not remark.contains(mark))
    }
  }
}

test "a plot's scenes are in three different courses" {
  for plot in all_plots() {
    expect Set.of(Part.all.map(part => plot.beat(part).course)).size == 3
  }
}
