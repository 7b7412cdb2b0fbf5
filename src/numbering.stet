// Reads the @verse and @always marks of a text, which say what verse each of its lines is in.
import ./names { key }
import ./script
import ./source { Line }

// 1 is the letter a. 0 is no letter, and so the whole verse.
pub type Part = Int where 0 <= it <= 26

// A verse such as 45, or a part of one such as 45b.
pub data Label { number: Int, part: Part = 0 }

pub Label is Shown {
  fn text(self) -> Text {
    if @part == 0 { "{@number}" } else { "{@number}{Char(u8(@part - 1) + 'a')}" }
  }
}

// Returns the digits and the part, if `text` is digits and at most one small letter.
pub fn split_label(text: Str) -> (Str, Part)? {
  last = try text.bytes.last()
  (digits, part): (Str, Part) = if last is 'a'..='z' {
    (text[..text.size - 1], last - 'a' + 1)
  } else {
    (text, 0)
  }

  if digits.is_empty() or not digits.bytes.all(byte => byte.is_digit()) { return none }
  (digits, part)
}

// Returns none unless a verse could be marked with `text`, which is a key.
pub fn Label.read(text: Str) -> Label? {
  (digits, part) = try split_label(text)
  number = try digits.to_int()
  if number > 0 { Label { number, part } } else { none }
}

fn Label.can_follow(self, previous: Label?) -> Bool {
  if previous is some(above) and @number <= above.number {
    @number == above.number and above.part > 0 and @part == above.part + 1
  } else {
    @part <= 1
  }
}

// The verse that each line is in, by the line's number in its file.
pub data Numbering { verses: Map<Int, Label> }

pub fn is_mark(line: Line) -> Bool {
  script.read_directive(line)?.word is some("verse" | "always")
}

// `depth` is the number of blocks that the verse's mark is inside.
data OpenVerse { label: Label, mark: Line, depth: Size, is_empty: Bool = true }

type Block = condition | refrain

type Reader {
  verses: Map<Int, Label> = Map(),
  blocks: List<Block> = [],
  open: OpenVerse? = none,
  previous: Label? = none,
}

// Blocks that don't match their @ends are left for the script to report.
pub fn Numbering.read(lines: [Line]) -> Numbering {
  var reader = Reader {}
  for line in lines { reader.read(line) }
  reader.end_verse()
  Numbering { verses: reader.verses }
}

fn Reader.read(edit self, line: Line) {
  directive = script.read_directive(line) else {
    if @open is not none and not script.is_blank(line) { @add(line, fills_verse: true) }
    return
  }

  match directive.word {
    "verse" | "always" => return @read_mark(directive, line)
    "if" => @blocks.push(:condition)
    "refrain" => @blocks.push(:refrain)
    "end" => {
      _ = @blocks.pop()
      if @open is some(verse) and verse.depth > @blocks.size { @end_verse() }
    }
    else => {}
  }

  // What a @refrain covers may all be in later verses.
  @add(line, fills_verse: directive.word != "refrain")
}

fn Reader.add(edit self, line: Line, fills_verse: Bool) {
  edit verse = @open else return
  @verses[line.place.line] = verse.label
  if fills_verse { verse.is_empty = false }
}

fn Reader.read_mark(edit self, directive: script.Directive, line: Line) {
  if @blocks.has(:condition) {
    fail line.mistake("@{directive.word} can't be inside an @if")
  }

  @end_verse()
  written = key(directive.argument)
  if directive.word == "always" {
    if not written.is_empty() { fail line.mistake("write @always alone on its line") }
    return
  }

  label = Label.read(written)
    else fail line.mistake("write a mark such as @verse 12 or @verse 45a, alone on its line")
  if not label.can_follow(@previous) {
    position = if @previous is some(above) { "after {above}" } else { "first" }
    fail line.mistake(
      "verse {label} can't come {position}: numbers go upward, and parts go from a without a gap"
    )
  }

  @previous = label
  @open = OpenVerse { label, mark: line, depth: @blocks.size }
}

fn Reader.end_verse(edit self) {
  if @open.take() is some(verse) and verse.is_empty {
    fail verse.mark.mistake("verse {verse.label} has no words")
  }
}
