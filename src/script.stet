// Reads the notation that orders of service and supplied texts share.
import unicode
import ./calendar { Calendar }
import ./conditions { Condition }
import ./facts { Pattern }
import ./names { key }
import ./numbering { Numbering }
import ./source { File, Line, Place }

// A line that begins with a role's mark and a space has that role. Any other line is spoken.
// Headings and instructions are only read, and the others are said aloud.
pub table Role | mark: Str? | is_said: Bool {
  heading      | "#"        | false
  instruction  | "!"        | false
  response     | ">"        | true
  spoken       | none       | true
}

// A place for a text, with the names to try in order.
pub data Slot { line: Line, fallbacks: List<Pattern> }

pub type Step =
  | print(Role, Line)
  | end_paragraph
  | use(Slot)
  | use_if_supplied(Slot)
  | show(Slot)
  | choose(List<Branch>)
  | refrain(Slot, verses: List<Step>)
  | omitted(Omission)

// Stands for a step that a list of verses left out.
pub type Omission = words(Role) | show(Slot) | slot

// The first branch whose condition holds is followed. An @else has no condition. A branch that a
// list of verses left out is still followed, for the paragraphs that it ends, but isn't in the
// note.
pub data Branch { line: Line, condition: Condition?, steps: List<Step>, is_omitted: Bool = false }

// Returns false if the steps give only headings and instructions, whatever the date.
pub fn may_say_something(steps: [Step]) -> Bool {
  steps.any(step => match step {
    :print(role, _) => role.is_said
    :use(_) | :use_if_supplied(_) | :refrain(_, _) => true
    :choose(branches) => branches.any(branch => may_say_something(branch.steps))
    :end_paragraph | :show(_) | :omitted(_) => false
  })
}

// Returns the names in all the slots, whatever their conditions. A @show names no text.
pub fn fallbacks_in(steps: [Step]) -> List<Pattern> {
  steps.flat_map(step => match step {
    :use(slot) | :use_if_supplied(slot) => slot.fallbacks
    :refrain(slot, verses) => slot.fallbacks + fallbacks_in(verses)
    :choose(branches) => branches.flat_map(branch => fallbacks_in(branch.steps))
    :print(_, _) | :end_paragraph | :show(_) | :omitted(_) => []
  })
}

// A line such as "@use Psalm 95" has the word "use" and the argument "Psalm 95".
pub data Directive { word: Text, argument: Text }

// Returns the first word in lower case, and the rest as it was written.
fn first_word(text: Str) -> (Text, Text) {
  (word, rest) = unicode.split_prefix_where(text, character => not character.is_space())
  (word.lower_ascii(), unicode.trim(rest))
}

pub fn read_directive(line: Line) -> Directive? {
  (word, argument) = first_word(try line.seen().strip_prefix("@"))
  Directive { word, argument }
}

fn read_slot(argument: Str, line: Line) -> Slot {
  Slot { line, fallbacks: argument.split('|').list().map(name => Pattern.read(name.trim(), line)) }
}

fn read_words(line: Line) -> Step {
  if line.text.is_empty() { return :end_paragraph }
  if line.seen().strip_prefix(`\`) is some(rest) { return print(:spoken, rest, line) }
  for role in Role.all {
    mark = role.mark else continue
    rest = line.seen().strip_prefix(mark) else continue
    if rest.chars.first() is some(next) and not next.is_space() {
      fail line.mistake("put a space after the {mark}, or a \\ before it to have it printed")
    }

    return print(role, rest, line)
  }

  :print(:spoken, line)
}

// A role's mark with nothing after it is a blank line too.
pub fn is_blank(line: Line) -> Bool { read_words(line) is :end_paragraph }

fn print(role: Role, marked: Str, line: Line) -> Step {
  text = source.trim(marked)
  if text.is_empty() { :end_paragraph } else { :print(role, Line { place: line.place, text }) }
}

type Reader { lines: [Line], calendar: read Calendar, at: Size = 0 }

// Reads up to the next @else or @end, or else to the last line.
fn Reader.read_block(edit self) -> List<Step> {
  var steps = List<Step>()
  while @at < @lines.size {
    line = @lines[@at]
    directive = read_directive(line)
    if directive?.word is some("else" | "end") { break }
    @at += 1
    steps.push(if directive is some(found) { @read_step(found, line) } else { read_words(line) })
  }

  steps
}

fn Reader.read_step(edit self, directive: Directive, line: Line) -> Step {
  match directive.word {
    "use" => :use(read_slot(directive.argument, line))
    "optional" => :use_if_supplied(read_slot(directive.argument, line))
    "show" => :show(read_slot(directive.argument, line))
    "if" => :choose(@read_branches(directive.argument, line))
    "refrain" => {
      slot = read_slot(directive.argument, line)
      verses = @read_block()
      @read_end(line)
      :refrain(slot, verses)
    }
    "verse" | "always" => fail line.mistake("@{directive.word} belongs in a text, not an order")
    else => fail line.mistake("@{directive.word} has no meaning here")
  }
}

fn Reader.read_branch(edit self, written: Str, line: Line) -> Branch {
  condition = Condition.read(written, line, @calendar)
  Branch { line, condition, steps: @read_block() }
}

fn Reader.read_branches(edit self, first_condition: Str, opening: Line) -> List<Branch> {
  var branches: List<Branch> = [@read_branch(first_condition, opening)]
  while @at < @lines.size and read_directive(@lines[@at]) is some(next) and next.word == "else" {
    line = @lines[@at]
    @at += 1
    if next.argument.is_empty() {
      branches.push(Branch { line, condition: none, steps: @read_block() })
      break
    }

    (word, condition) = first_word(next.argument)
    if word != "if" {
      fail line.mistake("write @else alone, or @else if and a condition")
    }

    branches.push(@read_branch(condition, line))
  }

  @read_end(opening)
  branches
}

fn Reader.read_end(edit self, opening: Line) {
  line = @lines.get(@at) else fail opening.mistake("this has no @end")
  if key(line.text) != "@end" {
    fail line.mistake("expected just @end, to close {opening.place}")
  }

  @at += 1
}

fn read_steps(lines: [Line], calendar: Calendar) -> List<Step> {
  var reader = Reader { lines, calendar }
  steps = reader.read_block()
  if lines.get(reader.at) is some(extra) { fail extra.mistake("there's nothing for this to close") }

  steps
}

pub fn read_order(file: File, calendar: Calendar) -> List<Step> {
  read_steps(file.lines(), calendar)
}

// The steps are read without the verses' marks, so a text that's used whole can't show them.
pub data SuppliedText { name: Text, place: Place, steps: List<Step>, numbering: Numbering }

// All of the congregation's texts, by the keys of their names.
pub type Library { pub readonly texts: Map<Text, SuppliedText> }

pub fn Library.get(self, name: Str) -> read SuppliedText? { @texts.get(key(name)) }

pub fn Library.read(files: [File], calendar: Calendar) -> Library {
  var library = Library { texts: Map() }
  for file in files {
    lines = file.lines()
    var start = 0
    for end in 1..=lines.size {
      if end == lines.size or text_name(lines[end]) is not none {
        library.add(lines[start], lines[start + 1..end], calendar)
        start = end
      }
    }
  }

  library
}

fn text_name(line: Line) -> Text? {
  directive = try read_directive(line)
  if directive.word == "text" { directive.argument } else { none }
}

fn Library.add(edit self, first: Line, body: [Line], calendar: Calendar) {
  name = text_name(first) else {
    stray = ([first] + body).first_where(line => not line.text.is_empty()) else return
    fail stray.mistake("a line such as @text Psalm 95 has to come first")
  }

  if name.is_empty() { fail first.mistake("a name is missing") }
  verses = Numbering.read(body)
  unmarked = body.filter(line => not numbering.is_mark(line))
  if unmarked.all(line => line.text.is_empty()) { fail first.mistake("\"{name}\" has no words") }
  if @get(name) is some(earlier) {
    fail first.mistake("\"{name}\" is already supplied at {earlier.place}")
  }

  steps = read_steps(unmarked, calendar)
  @texts[key(name)] = SuppliedText { name, place: first.place, steps, numbering: verses }
}
