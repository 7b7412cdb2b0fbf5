// Reads the notation that orders of service and supplied texts share.
import unicode
import ./facts { Pattern }
import ./source { File, Line, Place, key }

// A line that begins with a role's mark and a space has that role. Any other line is spoken.
pub table Role | mark: Str? {
  heading      | "#"
  instruction  | "!"
  response     | ">"
  spoken       | none
}

// A place for a text, with the names to try in order.
pub data Slot { line: Line, fallbacks: List<Pattern> }

pub type Step = print(Role, Line) | end_paragraph | use(Slot) | use_if_supplied(Slot) | show(Slot)

// A line such as "@use Psalm 95" has the word "use" and the argument "Psalm 95".
data Directive { word: Text, argument: Text }

fn read_directive(line: Line) -> Directive? {
  rest = try line.text.strip_prefix("@")
  (word, argument) = unicode.split_prefix_where(rest, character => not character.is_space())
  Directive { word: word.lower_ascii(), argument: unicode.trim(argument) }
}

fn read_slot(argument: Str, line: Line) -> Slot {
  Slot { line, fallbacks: argument.split('|').list().map(name => Pattern.read(name.trim(), line)) }
}

fn read_words(line: Line) -> Step {
  if line.text.is_empty() { return :end_paragraph }
  if line.text.strip_prefix(`\`) is some(rest) { return print(:spoken, rest, line) }
  for role in Role.all {
    mark = role.mark else continue
    rest = line.text.strip_prefix(mark) else continue
    if rest.chars.first() is some(next) and not next.is_space() {
      fail line.mistake("put a space after the {mark}, or a \\ before it to have it printed")
    }

    return print(role, rest, line)
  }

  :print(:spoken, line)
}

fn print(role: Role, marked: Str, line: Line) -> Step {
  text = unicode.trim(marked)
  if text.is_empty() { :end_paragraph } else { :print(role, Line { place: line.place, text }) }
}

fn read_step(line: Line) -> Step {
  directive = read_directive(line) else return read_words(line)
  match directive.word {
    "use" => :use(read_slot(directive.argument, line))
    "optional" => :use_if_supplied(read_slot(directive.argument, line))
    "show" => :show(read_slot(directive.argument, line))
    else => fail line.mistake("@{directive.word} has no meaning here")
  }
}

fn read_steps(lines: [Line]) -> List<Step> { lines.map(line => read_step(line)) }

pub fn read_order(file: File) -> List<Step> { read_steps(file.lines()) }

pub data SuppliedText { name: Text, place: Place, steps: List<Step> }

// All of the congregation's texts, by the keys of their names.
pub type Library { texts: Map<Text, SuppliedText> }

pub fn Library.get(self, name: Str) -> read SuppliedText? { @texts.get(key(name)) }

pub fn Library.read(files: [File]) -> Library {
  var library = Library { texts: Map() }
  for file in files {
    lines = file.lines()
    var start = 0
    for end in 1..=lines.size {
      if end == lines.size or text_name(lines[end]) is not none {
        library.add(lines[start], lines[start + 1..end])
        start = end
      }
    }
  }

  library
}

fn text_name(line: Line) -> Text? {
  directive = try read_directive(line)
  if directive.word == "text" { directive.argument } else { none }
}

fn Library.add(edit self, first: Line, body: [Line]) {
  name = text_name(first) else {
    stray = ([first] + body).first_where(line => not line.text.is_empty()) else return
    fail stray.mistake("a line such as @text Psalm 95 has to come first")
  }

  if name.is_empty() { fail first.mistake("a name is missing") }
  if body.all(line => line.text.is_empty()) { fail first.mistake("\"{name}\" has no words") }
  if @get(name) is some(earlier) {
    fail first.mistake("\"{name}\" is already supplied at {earlier.place}")
  }

  @texts[key(name)] = SuppliedText { name, place: first.place, steps: read_steps(body) }
}
