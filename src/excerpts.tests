// Draws a text with marks and a list of its verses. The model prints the whole text without its
// marks, and strikes out the lines that aren't cited.
import ./booklet
import ./expand { Paragraph }
import ./fixtures { Church, parish, request, service }
import ./script { Role }

type Piece =
  | words(Role)
  | blank
  | show(applies: Bool)
  | slot(is_supplied: Bool)
  | condition(holds: Bool, Role?)

type Pieces = List<Piece> where it.size <= 3
type Mark = verse | skip_one | part | always | refrain_or_end

// The pieces come on both sides of one line, so that no verse is empty.
data Passage { mark: Mark, before: Pieces, role: Role, after: Pieces }

type Passages = List<Passage> where it.size <= 8

// A line as it's typed. A verse has its number and its letter, if any.
data Typed { text: Text, verse: (Int, Text)? }

fn typed_piece(piece: Piece) -> List<Text> {
  match piece {
    :words(role) => ["{role.mark else ""} words"]
    :blank => [""]
    :show(applies) => [if applies { `@show {weekday}` } else { `@show {day}` }]
    :slot(is_supplied) => [if is_supplied { "@use Other" } else { "@optional Missing" }]
    :condition(holds, role) => [
      if holds { "@if season is Lent" } else { "@if season is not Lent" },
      if role is some(found) { "{found.mark else ""} words" } else { "" },
      "@end",
    ]
  }
}

fn typed_text(passages: [Passage]) -> List<Typed> {
  var lines: List<Typed> = [Typed { text: "@text P", verse: none }]
  var number = 0, parts = 0, verse: (Int, Text)? = none, is_in_refrain = false
  for passage in passages {
    if passage.mark is :refrain_or_end {
      // A verse is ended before a refrain, so that each refrain has words of its own to follow.
      texts: List<Text> = if is_in_refrain { ["@end"] } else { ["@always", "@refrain R"] }
      lines.append(texts.map(text => Typed { text, verse: none }))
      is_in_refrain = not is_in_refrain
      if is_in_refrain { lines.push(Typed { text: "words", verse: none }) }
      verse = none
    } else if passage.mark is :always {
      lines.push(Typed { text: "@always", verse: none })
      verse = none
    } else {
      parts = if passage.mark is :part { parts + 1 } else { 0 }
      if parts <= 1 {
        number += if passage.mark is :skip_one { 2 } else { 1 }
      }

      letter = ["", "a", "b", "c", "d", "e", "f", "g", "h"][parts]
      lines.push(Typed { text: "@verse {number}{letter}", verse: none })
      verse = (number, letter)
    }

    pieces = passage.before + [Piece.words(passage.role)] + passage.after
    lines.append(pieces.flat_map(typed_piece).map(text => Typed { text, verse }))
  }

  if is_in_refrain { lines.push(Typed { text: "@end", verse: none }) }
  lines
}

const other_texts = "\n@text R\nR\n@text Other\n@verse 1\nother"
const lent = "2027-03-01"

fn marked(lines: [Typed]) -> Text { lines.map(line => line.text).join("\n") + other_texts }

// Each mark becomes a comment, so that the other lines keep their numbers.
fn unmarked(text: Str) -> Text { text.replace("@verse", "//").replace("@always", "//") }

fn preview(order: Str, texts: Str) -> Text {
  sources = Church { ..parish, order, texts }.sources()
  made = booklet.make(sources, request(lent, size: 48)) catch e { return "{e}" }
  made.preview() + made.note
}

test "marking a text never changes a booklet that uses it whole" (passages: Passages) {
  texts = marked(typed_text(passages))
  for order in ["@use P", "@refrain P\nverse\n@end", "@refrain R\n@use P\n@end"] {
    expect preview(order, texts) == preview(order, unmarked(texts))
  }
}

// Returns a list of the chosen verses that has a range wherever it can, and shortens a range's ends
// to numbers if it's `brief`.
fn typed_list(all: [(Int, Text)], chosen: [(Int, Text)], is_brief: Bool) -> Text {
  var items = List<Text>(), first = ""
  for at, verse in all {
    if not chosen.has(verse) { continue }
    (number, letter) = verse
    next = all.get(at + 1)
    if first == "" {
      first = "{number}{if is_brief and letter == "a" { "" } else { letter }}"
    }

    if next is some(below) and chosen.has(below) and below.0 <= number + 1 { continue }
    last = "{number}{if is_brief and next?.0 != number { "" } else { letter }}"
    items.push(if first == last { first } else { "{first}-{last}" })
    first = ""
  }

  items.join(", ")
}

// Describes each paragraph by its role and its lines' numbers, if any of them are kept.
fn outline(paragraphs: [Paragraph], keeps: fn(Int) -> Bool) -> List<Text> {
  paragraphs.filter_map(paragraph => {
    numbers = paragraph.lines.map(line => line.place.line).filter(keeps)
    if numbers.is_empty() or paragraph.is_refrain { none } else { "{paragraph.role} {numbers}" }
  })
}

fn check_against_model(lines: [Typed], list: Str, chosen: [(Int, Text)]) {
  is_kept = lines.map(line => line.verse.map(verse => chosen.has(verse)) else true)
  whole = List.filled_by(lines.size, at => {
    is_slot = lines[at].text is "@use Other" | "@optional Missing"
    Typed { ..lines[at], text: if is_slot and not is_kept[at] { "" } else { lines[at].text } }
  })

  expected = service("@use P", unmarked(marked(whole)), lent)
  cited = service("@use P:{list}", marked(lines), lent)
  expect outline(cited.paragraphs, _ => true)
    == outline(expected.paragraphs, number => is_kept.get(number - 1) else true)
  expect cited.reasons[1..].map(reason => reason.line)
    == expected.reasons[1..].map(reason => reason.line).filter(line => is_kept[line.place.line - 1])
}

test "a list prints the whole text but for the verses that it doesn't cite" (
  passages: Passages,
  choices: u8,
  is_brief: Bool,
) {
  lines = typed_text(passages)
  all = Set.of(lines.filter_map(line => line.verse)).keys()
  chosen =
    List.filled_by(all.size, at => at).filter(at => ((choices >> at) & 1) == 0).map(at => all[at])
  if not chosen.is_empty() {
    check_against_model(lines, typed_list(all, chosen, is_brief), chosen)
  }

  for verse in all {
    check_against_model(lines, typed_list(all, [verse], is_brief), [verse])
  }
}
