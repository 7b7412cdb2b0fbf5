// What the congregation's files have in common: lines, comments, names and mistakes.
import unicode

pub data File { name: Text, contents: Text }

pub data Place { file: Text, line: Int }

pub Place is Shown {
  fn text(self) -> Text { "{@file}:{@line}" }
}

// Something that the volunteer has to put right.
pub data Mistake { place: Place, problem: Text }

pub Mistake is Shown {
  fn text(self) -> Text { "{@place}: {@problem}" }
}

pub data Line { place: Place, text: Text }

pub fn Line.mistake(self, problem: Str) -> Mistake { Mistake { place: @place, problem } }

// These would move the pen without the layout knowing.
fn is_control(character: Char) -> Bool {
  character != '\t'
    and unicode.category(character) is :control | :line_separator | :paragraph_separator
}

// Text that's pasted from a web page often has characters of no width, such as U+200B.
fn is_unseen(character: Char) -> Bool {
  character.is_space() or unicode.is_default_ignorable(character)
}

// Returns `text` without the spaces around it, or nothing if none of it can be seen. Other
// characters that can't be seen are kept, as they can set a direction.
pub fn trim(text: Str) -> Text {
  (unseen, seen) = unicode.split_prefix_where(unicode.trim(text), is_unseen)
  if seen.is_empty() { seen } else { unicode.words(unseen).join("") + seen }
}

// The line from its first character that can be seen, which is where to look for a mark.
pub fn Line.seen(self) -> Str { unicode.split_prefix_where(@text, is_unseen).1 }

// Returns the lines that aren't comments, without the spaces around them. Blank ones are kept.
pub fn File.lines(self) -> List<Line> {
  var lines = List<Line>()
  for index, text in @contents.lines() {
    line = Line { place: Place { file: @name, line: index + 1 }, text: trim(text) }
    if line.text.chars.first_where(is_control) is some(character) {
      fail line.mistake("this line has a control character, U+{Int(character).hex(4)}")
    }

    if not line.seen().starts_with("//") { lines.push(line) }
  }

  lines
}

// The one character that stands in a key for all the ways of typing it.
fn plain_form(character: Char) -> Char {
  match character {
    '’' | '‘' | 'ʼ' | '´' | '`' | '′' => '\''
    '“' | '”' | '„' | '«' | '»' => '"'
    '\u{2212}' => '-'  // This is the minus sign.
    'ı' => 'i'
    else => if unicode.category(character) is :dash_punctuation { '-' } else { character }
  }
}

// Greek capitals are written without their accents, and İ is an I with a dot above.
fn is_idle_accent(character: Char, letter: Char) -> Bool {
  unicode.category(character) is :nonspacing_mark
    and (unicode.script(letter) is :greek or (letter == 'i' and character == '\u{307}'))
}

pub fn is_punctuation(character: Char) -> Bool {
  unicode.category(character) is :connector_punctuation | :dash_punctuation | :open_punctuation
    | :close_punctuation | :initial_punctuation | :final_punctuation | :other_punctuation
}

// Two names are the same if their keys are. A word processor's punctuation and spaces don't count,
// or a text that was supplied would be passed over for a difference that nobody notices. A key has
// no space beside punctuation, so the keys of a name's parts don't always add up to its own.
pub fn key(name: Str) -> Text {
  var plain = "", last: Char? = none, is_spaced = false
  for typed in unicode.nfd(unicode.name_key(name)).chars {
    if typed.is_space() { is_spaced = true }
    if is_unseen(typed) { continue }
    character = plain_form(typed)
    if last is some(previous) {
      if not is_spaced and is_idle_accent(character, previous) { continue }
      if is_spaced and not is_punctuation(previous) and not is_punctuation(character) {
        plain.push(' ')
      }
    }

    plain.push_char(character)
    last = character
    is_spaced = false
  }

  unicode.nfc(plain)
}

expect key("All  Saints’\u{a0}DAY ") == key("all saints' day")

test "a name is the same with any apostrophe, and with characters that can't be seen" {
  expect key("All Saints{each("‘", "ʼ", "'\u{200b}")} Day") == key("All Saints' Day")
  expect key("Annun\u{ad}ciation \u{feff}") == key("Annunciation")
}

test "lines keep their numbers, and lose comments, padding and Windows line ends" {
  lines = File { name: "a", contents: "\u{feff}// note\r\n  one \r\n\r\ntwo // three" }.lines()
  expect lines.map(line => "{line.place} {line.text}") == ["a:2 one", "a:3 ", "a:4 two // three"]
}

test "a control character is refused, unless it's a tab" {
  control = each("\r", "\u{1b}", "\u{2028}", "\u{2029}")
  expect File { name: "a", contents: "one{control}two" }.lines() fails Mistake { .. }
  expect File { name: "a", contents: "one\ttwo" }.lines().size == 1
}
