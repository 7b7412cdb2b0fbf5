// Draws an order and its texts, and compares the HTML and the note with a plain model's.
import unicode
import ./fixtures { Church, calendar_text, parish, ranking_text }
import ./printable
import ./script { Role }

// What the fixtures' calendar has on three dates.
table Day | when: Str    | kept: Str?        | seasons: Str     | in_words: Str {
  feast   | "2027-03-25" | "Maundy Thursday" | "Holy Week,Lent" | "Thursday, March 25, 2027"
  fast    | "2027-03-01" | none              | "Lent"           | "Monday, March 1, 2027"
  feria   | "2027-07-01" | none              | ""               | "Thursday, July 1, 2027"
}

table Fallback | written: Str {
  usual        | "Usual"
  by_day       | `For {day}`
  by_season    | `For {season}`
  missing      | "Missing"
  amen         | "Amen"
}

type Fallbacks = List<Fallback> where 1 <= it.size <= 3
type Items = List<Item> where it.size <= 4
type Verses = List<Bool> where 1 <= it.size <= 3  // True for a verse that has a response.

type Item =
  | words(Role, u8)
  | blank
  | use(Fallbacks, is_required: Bool)
  | in_lent(is_negated: Bool, then: List<Item>, otherwise: List<Item>)
  | psalm(Fallbacks, Verses)

fn typed(role: Role, number: Int) -> Text { "{role.mark else ""} <i>{number}  &  Señor\n" }

fn typed_slot(fallbacks: [Fallback]) -> Text { fallbacks.map(each => each.written).join(" | ") }

fn typed_items(items: [Item]) -> Text {
  items
    .map(item => match item {
      :words(role, number) => typed(role, number)
      :blank => "\n"
      :use(slot, is_required) =>
        "{if is_required { "@use" } else { "@optional" }} {typed_slot(slot)}\n"
      :in_lent(is_negated, then, otherwise) =>
        "@if season is {if is_negated { "not" } else { "" }} Lent\n"
          + "{typed_items(then)}@else\n{typed_items(otherwise)}@end\n"
      :psalm(slot, verses) => {
        body = verses.map(
          has_response => typed(:spoken, 1) + if has_response { typed(:response, 2) } else { "" }
        )
        "@refrain {typed_slot(slot)}\n{body.join("\n")}@end\n"
      }
    })
    .join("")
}

type Refused {}

// Each text is in a file of its own name.
type Model {
  day: Day,
  texts: Map<Text, List<Item>>,
  open: List<Text> = [],
  note: List<Text> = [],
  lacks_words: Bool = false,
  has_passed_over_a_blank: Bool = false,
}

fn says_something(lines: [(Role, Int)]) -> Bool { lines.any(line => line.0 is :spoken | :response) }

// Nothing in the file could be said on any date.
fn is_never_said(items: [Item]) -> Bool {
  typed_items(items).lines().all(line => {
    line.words().first() is none | some("#" | "!" | "@if" | "@else" | "@end")
  })
}

fn Model.lines(edit self, items: [Item]) -> List<(Role, Int)> {
  var lines = List<(Role, Int)>()
  for item in items {
    match item {
      :words(role, number) => lines.push((role, number))
      :blank => {}
      :use(slot, is_required) => lines.append(@slot(slot, is_required))
      :in_lent(is_negated, then, otherwise) => {
        holds = (@day is not :feria) != is_negated
        @note.append(if holds { ["Followed"] } else { ["Skipped", "Followed"] })
        lines.append(@lines(if holds { then } else { otherwise }))
      }
      :psalm(slot, verses) => {
        var refrain = @slot(slot, is_required: true)
        if not says_something(refrain) and refrain.any(line => line.0 is :heading) {
          @lacks_words = true
        }

        if refrain.all(line => line.0 is not :response) {
          refrain =
            refrain.map(line => if line.0 is :spoken { (Role.response, line.1) } else { line })
        }

        for has_response in verses {
          lines.push((:spoken, 1))
          if has_response { lines.push((:response, 2)) }
          lines.extend(refrain)
        }

        @note.push("The refrain is written out after {verses.size.with_noun("verse", "verses")}.")
      }
    }
  }

  lines
}

fn Model.slot(edit self, fallbacks: [Fallback], is_required: Bool) -> List<(Role, Int)> {
  for fallback in fallbacks {
    names: List<Text> = match fallback {
      :by_day => if @day.kept is some(name) { ["For {name}"] } else { [] }
      :by_season => @day.seasons.split(',').filter(name => name != "").map(name => "For {name}")
      else => [fallback.written]
    }

    if names.is_empty() {
      @note.push("\"{fallback.written}\" doesn't apply on this date.")
    }

    for name in names {
      items = copy @texts.get(name) else {
        @note.push("\"{name}\" isn't supplied.")
        if fallback is :by_day | :by_season { @has_passed_over_a_blank = true }
        continue
      }

      if @open.has(name) { fail Refused {} }
      @note.push("Used \"{name}\", from {name}:1.")
      @open.push(name)
      lines = @lines(items)
      _ = @open.pop()
      if is_required and lines.is_empty() { fail Refused {} }
      if is_required and not says_something(lines) and not is_never_said(items) {
        @lacks_words = true
      }

      return lines
    }
  }

  if is_required { fail Refused {} }
  @note.push("Left out, as it's optional.")
  []
}

// Both blanks come after "For", so passing over either casts doubt on every such text.
fn Model.misnamed(self, order: [Item]) -> List<Text> {
  if not @has_passed_over_a_blank { return [] }
  all_typed = typed_items(order) + @texts.map((_, items) => typed_items(items)).join("")
  @texts.keys().filter(name => {
    fallback: Fallback = if name == "For Maundy Thursday" { :by_day } else { :by_season }
    name.starts_with("For ") and not all_typed.contains(fallback.written)
  })
}

// The note's indented sentences, with a condition's cut down to its verdict.
fn explanations(note: Str) -> List<Text> {
  note.lines()
    .filter(
      line => line.starts_with("  ") and not line.contains(": @") and not line.contains("outranks")
    )
    .map(line => "{line.trim().cut_text(", as the").0.cut_text(", as no").0}")
}

table style_for(role: Role) -> Str {
  :heading     => "large"
  :instruction => "aside"
  :response    => "strong"
  :spoken      => "plain"
}

fn check_against_model(order: [Item], texts: Map<Text, List<Item>>, day: Day) {
  files =
    texts.map((name, items) => File { name, contents: "@text {name}\n{typed_items(items)}\n>" })
  sources = Sources { ..Church { ..parish, order: typed_items(order) }.sources(), texts: files }
  request = fixtures.request(day.when)
  var model = Model { day, texts }
  lines = model.lines(order) catch _ { [] }
  if lines.is_empty() {
    expect make(sources, request) fails Mistake { .. }
    return
  }

  made = make(sources, request)
  expect printable.html(made)
      .into_text()
      .lines()
      .filter(line => line.starts_with("<p "))
      .map(line => "{line}")
    == lines.map(((role, number)) => {
      "<p class=\"{style_for(role)}\" dir=\"ltr\"><span>&lt;i&gt;{number} &amp; Señor</span></p>"
    })

  expect made.preview().lines().filter(line => line.contains("<i>")).map(line => "{line}")
    == lines.map(((role, number)) => "{role.mark else " "} <i>{number} & Señor")
  expect explanations(made.note) == model.note
  misnamed = model.misnamed(order).map(name => "{name}:1: no slot can name this text: {name}")
  expect made.warnings.filter(warning => warning.contains("no slot can name")) == misnamed
  expect (made.warnings.size > misnamed.size) == model.lacks_words

  // On these dates and at this size, a dated foot has one row, so no page turn moves.
  dated = make(sources, Request { ..request, is_dated: true })
  sheets = Sheets { ..dated.sheets, feet: made.sheets.feet }
  expect Booklet { ..dated, sheets, is_dated: false } == made
  expect dated.preview().lines().filter(line => line.starts_with("=")).map(line => "{line}")
    == List.filled_by(made.sheets.pages.size, at => {
      "= {day.in_words}, page {at + 1} of {made.sheets.pages.size}"
    })
}

test "any order gives the model's booklet and note, or neither" (
  order: Items,
  usual: Items,
  proper: Items?,
  holy_week: Items?,
  lent: Items?,
) {
  var texts = Map<Text, List<Item>>()
  texts["Amen"] = [:words(:spoken, 0)]
  texts["Usual"] = usual
  if proper is some(items) { texts["For Maundy Thursday"] = items }
  if holy_week is some(items) { texts["For Holy Week"] = items }
  if lent is some(items) { texts["For Lent"] = items }

  // A drawn order is often refused for one of its items, so each is tried by itself too.
  for day in Day.all {
    check_against_model(order, texts, day)
    for item in order { check_against_model([item], texts, day) }
  }
}

const plain_order = """
  // A comment
  @show \{day}
  @if season is not Lent
  Alleluia
  @else
  ! Stand
  @end
  @refrain Mid-Lent "O" | Other
  # Psalm
  \\# 1
  > Amen
  @end
  @use Saint's - day | Other
  """

const plain_texts = """
  @text Other
  other
  @text Mid-Lent "O"
  refrain
  @text Saint's - day
  collect
  """

pub const plain_files: List<Text> = [calendar_text, ranking_text, plain_order, plain_texts]

pub fn made_from(files: [Text]) -> Text {
  church = Church { calendar: files[0], ranking: files[1], order: files[2], texts: files[3] }
  visible(make(church.sources(), fixtures.request("2027-03-25")).preview())
}

fn visible(text: Str) -> Text {
  var seen = ""
  for character in text.chars {
    if not unicode.is_default_ignorable(character) { seen.push_char(character) }
  }

  seen
}

table Unseen      | text: Str {
  byte_order_mark | "\u{feff}"
  zero_width      | "\u{200b}"
  joiner          | "\u{2060}"
  soft_hyphen     | "\u{ad}"
  right_to_left   | "\u{200f}"
  isolate         | "\u{2067}"
  indented        | "\u{200e} \u{200e}"
}

test "what can't be seen at the start of a line never changes the booklet" (
  changes: List<(u8, u8, Unseen)>,
) {
  var files = plain_files.map(file => file.lines().map(line => "{line}"))
  for (file, line, unseen) in changes {
    edit lines = files[Int(file) % files.size]
    lines[Int(line) % lines.size].insert(0, unseen.text)
  }

  expect made_from(files.map(lines => lines.join("\n"))) == made_from(plain_files)
}
