import ./fixtures { read_calendar }
import ./script { Library }
import ./source { File, Place }

const psalm = ["1", "2a", "2b", "2c", "3", "4a", "4b", "6", "9223372036854775807"]
  .map(label => "@verse {label}\n{label}\n")
  .join("")

// Returns the verses that the list takes from that psalm, or else the mistake.
fn taken(list: Str) -> Text {
  file = File { name: "a", contents: "@text P\n{psalm}" }
  library = Library.read([file], read_calendar())
  citation = Citation.read(list) else return "not a list"
  slot = Line { place: Place { file: "order", line: 7 }, text: "" }
  selection = citation.select(library.texts["p"], slot, :with_other_lines) catch e { return "{e}" }
  file.lines()
    .filter(line => not line.text.starts_with("@") and selection.keeps(line))
    .map(line => line.text)
    .join(" ")
}

test "a list takes verses, parts and ranges of them" {
  for (list, verses) in [
    ("3", "3"),
    ("2", "2a 2b 2c"),
    ("2b-4a", "2b 2c 3 4a"),
    ("1-2, 4B, 6", "1 2a 2b 2c 4b 6"),
    ("2a, 2c-3", "2a 2c 3"),
    ("2b-2, 3-3, 4-4a", "2b 2c 3 4a"),
    ("9223372036854775807", "9223372036854775807"),
  ] {
    expect taken(list) == verses
  }
}

test "spaces around the punctuation and the style of dash don't matter" {
  space = each("", " ", "\u{a0}", "\t \u{200b}")
  dash = each("-", "\u{2011}", "–", "—", "−")
  expect taken(["", "1", dash, "2a", ",", "6", ""].join(space)) == "1 2a 6"
}

test "anything else isn't a list" {
  typed = each("", "1,", ",1", "1-", "-1", "1-2-3", "1 2", "2 b", "2b-c", "1ff", "1; 3", "1 (KJV)")
  expect taken(typed) == "not a list"
}

test "a list can't go backward, or take anything twice" {
  for (list, problem) in [
    ("3-1", "goes backward to verse 1"),
    ("2c-2a", "goes backward to verse 2a"),
    ("3, 1", "goes backward to verse 1"),
    ("2b, 2a", "goes backward to verse 2a"),
    ("1, 1", "takes verse 1 twice"),
    ("1-3, 3-4", "takes verse 3 twice"),
    ("2, 2c", "takes verse 2c twice"),
    ("2a, 2", "takes verse 2 twice"),
  ] {
    expect taken(list) == "order:7: the list {list} {problem}"
  }
}

test "a list can't ask for a verse or a part that isn't marked, even inside a range" {
  for (list, verse) in [
    ("5", "5"),
    ("4-6", "5"),
    ("1-9223372036854775807", "5"),
    ("0-1", "0"),
    ("1a", "1a"),
    ("1-2d", "2d"),
    ("2d-3", "2d"),
    ("99999999999999999999", "99999999999999999999"),
  ] {
    expect taken(list)
      == "order:7: the list {list} asks for verse {verse}, which isn't marked in \"P\", at a:1"
  }
}

test "a list is a verse if it's a single number or part, and is given as it was typed" {
  for (list, words) in [(" 45B", "verse 45B"), ("3 – 3", "verses 3 – 3"), ("1,3", "verses 1,3")] {
    expect Citation.read(list)?.in_words() == words
  }
}

type Number = Int where 0 <= it <= 7

table Letter | text: Str {
  whole      | ""
  a          | "a"
  b          | "b"
  c          | "c"
  d          | "d"
}

data End { number: Number, letter: Letter }

type Items = List<(End, End?)> where 1 <= it.size <= 3

// The psalm's verses in order, with a gap where a number is skipped.
const in_order = ["1", "2a", "2b", "2c", "3", "4a", "4b", "gap", "6"]

fn End.typed(self) -> Text { "{@number}{@letter.text}" }

fn End.names(self, verse: Str) -> Bool { verse.starts_with(@typed()) }

// Writes each item out verse by verse, or returns none if the list has to be refused.
fn written_out(items: [(End, End?)]) -> Text? {
  var positions = List<Int>()
  for (first, last) in items {
    from = try in_order.find_where(verse => first.names(verse))
    to = try in_order.find_last_where(verse => (last else first).names(verse))
    if to < from or from <= (positions.last() else -1) { return none }
    for at in from..=to { positions.push(at) }
  }

  verses = positions.map(at => in_order[at])
  if verses.has("gap") { none } else { verses.join(" ") }
}

fn check_against_model(items: [(End, End?)]) {
  list = items
    .map(((first, last)) => first.typed() + (last.map(end => "-{end.typed()}") else ""))
    .join(",")
  if written_out(items) is some(verses) {
    expect taken(list) == verses
  } else {
    expect taken(list).starts_with("order:7: the list")
  }
}

test "any list takes the verses that it does when it's written out, or is refused" (items: Items) {
  check_against_model(items)
}

test "so does every range, and every pair" {
  first = End { number: each(0..8), letter: each(Letter.all) }
  for number in 0..8 {
    for letter in Letter.all {
      check_against_model([(first, End { number, letter })])
      check_against_model([(first, none), (End { number, letter }, none)])
    }
  }
}
