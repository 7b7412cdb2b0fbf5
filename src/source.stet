// What the congregation's files have in common: lines, comments and mistakes.
import unicode

pub data File { name: Text, contents: Text }

pub data Place { file: Text, line: Int }

pub Place is Shown {
  fn text(self) -> Text { "{@file}:{@line}" }
}

// Something that the volunteer has to put right.
pub data Mistake { place: Place, problem: Text }

pub Mistake is Shown {
  fn text(self) -> Text { "{@place}: {@problem}" }
}

pub data Line { place: Place, text: Text }

pub fn Line.mistake(self, problem: Str) -> Mistake { Mistake { place: @place, problem } }

// These would move the pen without the layout knowing.
fn is_control(character: Char) -> Bool {
  character != '\t'
    and unicode.category(character) is :control | :line_separator | :paragraph_separator
}

// Text that's pasted from a web page often has characters of no width, such as U+200B.
pub fn is_unseen(character: Char) -> Bool {
  character.is_space() or unicode.is_default_ignorable(character)
}

// Returns `text` without the spaces around it, or nothing if none of it can be seen. Other
// characters that can't be seen are kept, as they can set a direction.
pub fn trim(text: Str) -> Text {
  (unseen, seen) = unicode.split_prefix_where(unicode.trim(text), is_unseen)
  if seen.is_empty() or unseen.is_empty() { seen } else { unicode.words(unseen).join("") + seen }
}

// The line from its first character that can be seen, which is where to look for a mark.
pub fn Line.seen(self) -> Str { unicode.split_prefix_where(@text, is_unseen).1 }

// Returns the lines that aren't comments, without the spaces around them. Blank ones are kept.
pub fn File.lines(self) -> List<Line> {
  var lines = List<Line>()
  for index, text in @contents.lines() {
    line = Line { place: Place { file: @name, line: index + 1 }, text: trim(text) }
    if line.text.chars.first_where(is_control) is some(character) {
      fail line.mistake("this line has a control character, U+{Int(character).hex(4)}")
    }

    if not line.seen().starts_with("//") { lines.push(line) }
  }

  lines
}

test "lines keep their numbers, and lose comments, padding and Windows line ends" {
  lines = File { name: "a", contents: "\u{feff}// note\r\n  one \r\n\r\ntwo // three" }.lines()
  expect lines.map(line => "{line.place} {line.text}") == ["a:2 one", "a:3 ", "a:4 two // three"]
}

test "a control character is refused, unless it's a tab" {
  control = each("\r", "\u{1b}", "\u{2028}", "\u{2029}")
  expect File { name: "a", contents: "one{control}two" }.lines() fails Mistake { .. }
  expect File { name: "a", contents: "one\ttwo" }.lines().size == 1
}
