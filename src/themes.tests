// These tests proofread every plot, for what the narrator takes for granted about a script.
import ./motifs
import ./plot { Beat, Part }
import ./script { Piece, Script, Wording, pieces_of, wordings }

fn all_plots() -> List<Plot> { Theme.all.flat_map(theme => copy theme.plots()) }

fn actions(plot: Plot) -> List<Script> { Part.all.map(part => plot.beat(part).action) }

// The scripts that are spoken at the sink, in the present.
fn remarks(plot: Plot) -> List<Script> {
  Part.all.map(part => plot.beat(part).at_sink)
    + plot.clues.flat_map(clue => [clue.question, clue.recognition, clue.answer])
    + [plot.omen, plot.theory, plot.retraction, plot.afterword]
}

// "He" and "her" count, since the narrator panics at a pronoun for a guest who hasn't been met.
fn named_in(script: Script) -> List<Role> {
  Role.all.filter(role => script.contains("<{role.name.upper_ascii()}"))
}

// The text in lower case, with one space before and after each word, and no punctuation.
fn spaced_words(text: Str) -> Text {
  letters = text.lower_ascii().split_in(ascii_set_where(c => not c.is_letter())).list()
  " {letters.filter(word => not word.is_empty()).join(" ")} "
}

fn time_words_in(text: Str) -> List<Text> {
  reserved: List<Text> = [
    "earlier", "later", "again", "still", "already", "yet", "before", "after", "afterward",
    "meanwhile", "no longer", "anymore", "once more", "first time", "last time",
  ]
  words = spaced_words(text)
  reserved.filter(word => words.contains(" {word} "))
}

test "scripts leave the words about time to the narrator" {
  for plot in all_plots() {
    text = (actions(plot) + remarks(plot)).join(" ") + " " + plot.details.join(" ")
    expect time_words_in(text) == []
  }
}

test "an action's first sentence gains a 'had' when the story steps back" {
  for action in all_plots().flat_map(plot => actions(plot)) {
    first_sentence = action.replace("\n", " ").cut_text(". ").0
    expect first_sentence.contains("|had ")
    expect not first_sentence.cut('[').0.contains(" had ")
  }
}

test "an action first names a guest where an introduction fits" {
  for action in all_plots().flat_map(plot => actions(plot)) {
    for wording in wordings {
      pieces = pieces_of(action, wording)
      var named = List<Role>(), is_quoted = false
      for index, piece in pieces {
        match piece {
          :words(text) => if text.count("\"") % 2 == 1 { is_quoted = not is_quoted }
          :name(role) if not named.has(role) => {
            expect not is_quoted
            expect pieces[index + 1] is :words(next) and " \n,.".has(next[0])
            named.push(role)
          }
          :pronoun(role, _) => expect named.has(role)
          :habit => expect named.has(:a)
          else => {}
        }
      }

      expect not is_quoted
      expect named.size == named_in(action).size
    }
  }
}

test "an action names somebody, and the same guests in the same order in every wording" {
  for action in all_plots().flat_map(plot => actions(plot)) {
    for wording in wordings {
      var named = List<Role>()
      for piece in pieces_of(action, wording) {
        if piece is :name(role) { named.push_unique(role) }
      }

      expect not named.is_empty() and script.named_roles(action) == named
    }
  }
}

test "a remark only speaks of guests from the scenes that must have been told" {
  for plot in all_plots() {
    in_secret = named_in(plot.secret.action)
    in_clues = plot.clues.flat_map(clue => named_in(clue.beat.action))
    expect named_in(plot.omen).all(role => in_secret.has(role))
    expect named_in(plot.theory).all(role => in_clues.has(role))
    expect named_in(plot.retraction + plot.afterword).all(role => (in_secret + in_clues).has(role))
    for part in Part.all { expect named_in(plot.beat(part).at_sink) == [] }
    for clue in plot.clues {
      in_clue = named_in(clue.beat.action)
      expect named_in(clue.question).all(role => in_clue.has(role))
      expect named_in(clue.recognition + clue.answer).all(role => (in_clue + in_secret).has(role))
    }
  }
}

// The places by which the text picks a thing out, as in "the brown envelope in the bread", though
// neither what has been read nor the text itself has mentioned them. A comma or an "is", as in
// "the carton is behind the bread box", tells the reader where the thing is, and so doesn't count.
fn places_taken_for_granted(text: Str, read_already: Str) -> List<Text> {
  var spaced = text.lower_ascii()
  for mark in [",", ".", "?", "!", ":"] { spaced = spaced.replace(mark, " {mark}") }
  words = spaced.words().map(word => Text(word))
  var places = List<Text>()
  for index, place in words {
    [.., thing, "in" | "on" | "under" | "by" | "beside" | "behind", "the"] =
      words[..index] else continue
    is_familiar =
      thing is not ("," | "." | "is") and words[..index - 2] is ([.., "the", _] | [.., "the", _, _])
    is_known = words[..index].has(place) or spaced_words(read_already).contains(" {place}")
    if is_familiar and not is_known { places.push(place) }
  }

  places
}

// What every reader of this dish gets. One who doesn't know the secret gets the least.
fn sure_to_be_read(beat: Beat) -> Text {
  pieces = pieces_of(beat.action, Wording {})
  words = pieces.map(piece => if piece is :words(text) { text } else { "" })
  "{beat.at_sink} {words.join(" ")}"
}

// Which remarks are made depends on the order, so one can't rely on what another has shown.
test "a remark only knows a thing by its place if the reader must have heard of that place" {
  for plot in all_plots() {
    secret = sure_to_be_read(plot.secret)
    clues = plot.clues.map(clue => sure_to_be_read(clue.beat))
    expect places_taken_for_granted(plot.omen, secret) == []
    expect places_taken_for_granted(plot.theory, clues.join(" ")) == []
    for remark in [plot.retraction, plot.afterword] {
      expect places_taken_for_granted(remark, "{secret} {clues.join(" ")}") == []
    }

    for index, clue in plot.clues {
      expect places_taken_for_granted(clue.question, clues[index]) == []
      for remark in [clue.recognition, clue.answer] {
        expect places_taken_for_granted(remark, "{secret} {clues[index]}") == []
      }
    }
  }
}

// Any of these may be the last word on its plot, and the ending then says there are no questions.
test "a remark that can finish a plot leaves nothing to wonder about" {
  for plot in all_plots() {
    for remark in plot.clues.flat_map(clue => [clue.recognition, clue.answer]) + [plot.retraction] {
      text = remark.replace("\n", " ")
      expect ["?", "You wonder", "like to know"].filter(doubt => text.contains(doubt)) == []
    }
  }
}

test "a gesture speaks only of its own guest, and leaves the words about time to the narrator" {
  for gesture in motifs.gestures {
    expect not gesture.replace("<A.his>", "").chars.any(char => char is '<' | '[' | '(')
    expect time_words_in(gesture) == []
  }
}

test "each plot shows A's habit twice and a backdrop twice, and only in its actions" {
  for plot in all_plots() {
    for mark in ["<habit>", "<backdrop>"] {
      expect actions(plot).map(action => action.count(mark)).sorted() == [0, 1, 1]
      expect remarks(plot).all(remark => not remark.contains(mark))
    }
  }
}

test "a plot's roles go to three different guests, and every guest has a leading one" {
  for theme in Theme.all { expect Set.of([theme.a, theme.b, theme.c]).size == 3 }
  expect Set.of(Theme.all.map(theme => theme.a)).size == Theme.all.size
  expect Set.of(Theme.all.flat_map(theme => [theme.a, theme.b])).size == guests.guest_count
  for plot in all_plots() {
    cast = actions(plot).flat_map(action => named_in(action))
    expect cast.has(:a) and cast.has(:b)
  }
}

test "a plot's scenes are in three different courses" {
  for plot in all_plots() {
    expect Set.of(Part.all.map(part => plot.beat(part).course)).size == 3
  }
}

test "no two plots that can share an evening both need the same end of a course" {
  ends = Theme.all.flat_map(theme => {
    beats = theme.plots().flat_map(plot => Part.all.map(part => copy plot.beat(part)))
    placed = beats.filter(beat => beat.placing != :anywhere)
    Set.of(placed.map(beat => (beat.course, beat.placing))).keys()
  })

  expect Set.of(ends).size == ends.size
}

// A script's two wordings of something, and all of the script that leads up to them.
data Pair { lead_up: Text, first: Text, second: Text }

fn pairs_in(script: Script, open: Ascii, close: Ascii) -> List<Pair> {
  parts = script.replace("\n", " ").split(open).map(part => Text(part))
  List.filled_by(parts.size - 1, index => {
    (first, some(second)) = parts[index + 1].cut(close).0.cut('|') else panic("it's well formed")
    Pair { lead_up: parts[..index + 1].join("{Char(open)}"), first, second }
  })
}

test "only an action has two wordings, and never of who's there or what they say" {
  for plot in all_plots() {
    expect not (remarks(plot).join(" ") + plot.details.join(" ")).contains("|")
    expect pairs_in(plot.secret.action, '(', ')') == []
    for action in actions(plot) {
      for pair in pairs_in(action, '[', ']') + pairs_in(action, '(', ')') {
        expect pair.lead_up.count("\"") % 2 == 0
        expect not (pair.first + pair.second).replace("<A.his>", "").contains("<")
      }
    }
  }
}

table participle(past: Str) -> Str? {
  "began" => "begun"
  "came"  => "come"
  "chose" => "chosen"
  "did"   => "done"
  "rang"  => "rung"
  "rose"  => "risen"
  "took"  => "taken"
  "was"   => "been"
  "went"  => "gone"
  "wrote" => "written"
  else    => if is_own_participle(past) { past } else { none }
}

fn is_own_participle(past: Str) -> Bool {
  (past.ends_with("ed") and not past.contains(" "))
    or past is "cut" | "found" | "let" | "said" | "sat" | "shut" | "stood" | "thought" | "told"
}

test "both tenses have the same verb" {
  for action in all_plots().flat_map(plot => actions(plot)) {
    for pair in pairs_in(action, '[', ']') {
      expect participle(pair.first) == pair.second.trim_prefix("had ")

      // A verb can share the "had" of an earlier one in its sentence.
      [.., sentence] =
        pair.lead_up.split_text(". ").map(part => Text(part)) else panic("it has one")
      expect pair.second.starts_with("had ") or sentence.contains("|had ")
    }
  }
}

// No test can tell whether two phrases mean the same event. Each of these pairs has been read in
// its scene, and found to describe one thing or deed, first without the secret and then with it.
// Read a new or changed pair in the same way before you list it.
const proofread_pairs: List<(Text, Text, Text)> = [
  ("bent fork", "mashing each one flat", "feeling for the ring"),
  ("egg cup", "something small", "the ring"),
  ("bowl of olives", "diplomats", "bad actors"),
  ("carving knife", "strangers", "newlyweds"),
  ("pair of soup spoons", "gently", "as one speaks of the dead"),
  ("ladle", "very carefully", "like people leaving a lawyer's office"),
  ("waxy butter dish", "very gently", "as gently as if the old man could feel it"),
  ("untouched plate", "<A.his> helping", "<A.his> second dinner"),
  ("untouched plate", "for a long time", "like somebody packing"),
  ("sugar bowl", "lightly", "who would be allowed one suitcase"),
  ("untouched plate", "one foot", "the valuable foot"),
  ("mustard pot", "a peculiar smile", "the smile of somebody who has nothing smaller"),
  ("muddy saucer", "nothing at all", "every shadow with ears"),
  ("cream jug", "a lumpy coat", "a coat full of cat"),
  ("gravy boat", "something small and blue", "a small blue souvenir of the floor"),
  ("chewed teaspoon", "lemon or possibly pine", "what you now know to be floor polish"),
  ("chipped carafe", "something under the table", "the tube of glue"),
  ("good coffee pot", "like a rescued child", "to spare the glue"),
  ("cracked glass", "politely", "at the details of <A.his> own life"),
  ("breadboard", "the thing", "the rent money"),
  ("cracked glass", "a brown envelope", "the rent"),
  ("cracked glass", "an odd glitter", "the glitter of revenge"),
  ("dusty wine bottle", "rather slowly", "making it up a word at a time"),
]

test "every wording that depends on the secret has been proofread" {
  var found = List<(Text, Text, Text)>()
  for clue in all_plots().flat_map(plot => copy plot.clues[..]) {
    for pair in pairs_in(clue.beat.action, '(', ')') {
      found.push((clue.beat.dish, pair.first, pair.second))
    }
  }

  expect found.filter(pair => not proofread_pairs.has(pair)) == []
  expect proofread_pairs.filter(pair => not found.has(pair)) == []
}
