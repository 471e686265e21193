// Lays text out in whole lines. The story is set flush left, and everything else is indented.
import unicode/wrapping

const width = 76
const indent = "    "

pub fn prose(paragraphs: [Text]) -> List<Text> {
  paragraphs.flat_map(paragraph => wrap(paragraph, width) + [""])
}

// Prose that's set off from what came before.
pub fn section(paragraphs: [Text]) -> List<Text> { ["~", ""] + prose(paragraphs) }

// A paragraph that isn't part of the story.
pub fn aside(text: Str) -> List<Text> { indented(text, indent) + [""] }

// An aside whose rows come from `columns` or `labeled`.
pub fn listing(heading: Str, take rows: List<Text>) -> List<Text> {
  ["{indent}{heading}"] + rows + [""]
}

// The entries go across the page, three to a row.
pub fn columns(entries: [Text]) -> List<Text> {
  entries.map(entry => entry.pad_end(25)).chunks(3).map(row => indent + row.join("").trim_end())
}

// A row that begins with a label. A note goes below it, lined up with the text.
pub fn labeled(label: Str, text: Str, note: Str? = none) -> List<Text> {
  var rows: List<Text> = ["{indent}{label} {text}"]
  if note is some(words) {
    rows += indented(words, " ".repeat(indent.size + label.size + 1))
  }

  rows
}

fn indented(text: Str, margin: Str) -> List<Text> {
  wrap(text, width - margin.size).map(row => margin + row)
}

fn wrap(text: Str, room: Int) -> List<Text> {
  wrapping.at_spaces(text.replace("\n", " "), F64(room), word => F64(word.size))
}
