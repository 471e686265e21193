// Helpers that read printed lines back. They use neither the program nor the model.

// The story's paragraphs in these lines, unwrapped.
pub fn paragraphs(lines: [Text]) -> List<Text> {
  lines
    .filter(line => not line.starts_with(" "))
    .split_where(line => line.is_empty())
    .filter(rows => not rows.is_empty())
    .map(rows => rows.join(" "))
}

// The paragraphs of a reply, unwrapped. All of it has to be indented, and end with an empty line.
pub fn asides(reply: [Text]) -> List<Text> {
  expect reply.last() == "" and reply.all(row => row.size <= 76)
  expect reply.all(row => row.is_empty() or row.starts_with("    "))
  paragraphs(reply.map(row => Text(row.trim_prefix("    "))))
}

// The words of the menu in these lines, if there is one.
pub fn menu_in(lines: [Text]) -> Text? {
  rest = try lines.join("\n").cut_text("In the sink:").1.map(rest => Text(rest))
  rest.cut_text("\n\n").0.words().list().join(" ")
}

// The dishes that the sink or "Which one" shows in this reply, each just as it's written there.
pub fn dishes_shown(reply: [Text]) -> List<Text> {
  text = reply.join(" ").words().list().join(" ")
  if text.strip_prefix("Which one: ") is some(choices) {
    return choices.trim_suffix("?").split_text(" or ").map(choice => Text(choice))
  }

  var entries = List<Text>()
  for word in (text.strip_prefix("In the sink: ") else return []).words() {
    if word[0].is_digit() { entries.push(word) } else { entries[entries.size - 1].add(" {word}") }
  }

  entries
}

// The lines of a reply to "rack", without their indent, and with each question unwrapped.
pub fn rack_lines(reply: [Text]) -> List<Text> {
  _ = asides(reply)
  var lines = List<Text>()
  for index, row in reply[..reply.size - 1] {
    if row.starts_with(" ".repeat(10)) and reply[index - 1].starts_with(" ".repeat(10)) {
      // The row above had no room for this row's first word.
      expect reply[index - 1].size + 1 + row[10..].cut(' ').0.size > 76
      lines[lines.size - 1].add(row[9..])
    } else {
      lines.push(row[4..])
    }
  }

  lines
}

// The names that appear in this text, in that order.
pub fn names_in(text: Str, names: [Text]) -> List<Text> {
  names.filter(name => text.contains(name)).sorted_by(name => text.cut_text(name).0.size)
}
