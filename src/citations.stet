// Lists of verses, such as "1-11, 45b", and which lines of a text they take.
import unicode
import ./names { key }
import ./numbering { Label, Numbering }
import ./script { SuppliedText }
import ./source { Line }

// The verses stay text until a text is chosen, since a list that asks for an impossible verse is a
// mistake only then.
type Item = single(Text) | range(first: Text, last: Text)

fn Item.read(written: Str) -> Item? {
  (first, rest) = written.cut('-')
  if numbering.split_label(first) is none { return none }
  last = rest else return :single(first)
  if numbering.split_label(last) is none { none } else { :range(first, last) }
}

pub type Citation { pub readonly typed: Text, items: List<Item> }

// Returns none if what's after a colon isn't a list, and so is part of a name.
pub fn Citation.read(typed: Str) -> Citation? {
  var items = List<Item>()
  for written in key(typed).split(',') { items.push(try Item.read(written)) }
  Citation { typed: unicode.trim(typed), items }
}

pub fn Citation.in_words(self) -> Text {
  if @items is [:single(_)] { "verse {@typed}" } else { "verses {@typed}" }
}

// A single verse or part is a range from itself to itself.
pub data VerseRange { first: Label, last: Label }

// Every part of every verse has a place in one order. A whole verse takes 27 of them.
spec fn start_of(label: Label) -> Int { label.number * 27 + label.part }

spec fn end_of(label: Label) -> Int {
  start_of(label) + if label.part == 0 { 26 } else { 0 }
}

spec fn cites(range: VerseRange, label: Label) -> Bool {
  start_of(range.first) <= end_of(label) and start_of(label) <= end_of(range.last)
}

spec fn go_forward(ranges: [VerseRange]) -> Bool {
  (every range in ranges { start_of(range.first) <= end_of(range.last) })
    and every at in 1..ranges.size { end_of(ranges[at - 1].last) < start_of(ranges[at].first) }
}

spec fn is_marked(range: VerseRange, labels: [Label]) -> Bool {
  (every number in range.first.number..range.last.number + 1 {
    any label in labels { label.number == number }
  })
    and (range.first.part == 0 or labels.has(range.first))
    and (range.last.part == 0 or labels.has(range.last))
}

// None of one verse or part is the same as the other, or later. A verse has all of its parts.
fn is_before(one: Label, other: Label) -> Bool {
  one.number < other.number or (one.number == other.number and 0 < one.part < other.part)
}

fn VerseRange.takes(self, label: Label) -> Bool {
  not is_before(label, @first) and not is_before(@last, label)
}

type Fault = unmarked(verse: Text) | backward(Label) | twice(Label)

fn Citation.ranges(self) -> List<VerseRange> {
  @items.map(item => match item {
    :single(verse) => VerseRange { first: read_end(verse), last: read_end(verse) }
    :range(first, last) => VerseRange { first: read_end(first), last: read_end(last) }
  })
}

fn read_end(end: Str) -> Label { Label.read(end) else fail Fault.unmarked(end) }

fn check_order(ranges: [VerseRange]) {
  claim succeeds == go_forward(ranges)

  for at, range in ranges {
    if is_before(range.last, range.first) { fail Fault.backward(range.last) }
    if at > 0 and not is_before(ranges[at - 1].last, range.first) {
      is_repeat = ranges[..at].any(earlier => earlier.takes(range.first))
      fail if is_repeat { Fault.twice(range.first) } else { Fault.backward(range.first) }
    }
  }
}

// Parts are marked without a gap, so only those at a range's ends can be missing.
fn check_marked(ranges: [VerseRange], marked: [Label]) {
  claim succeeds == every range in ranges { is_marked(range, marked) }

  labels = Set.of(marked)
  numbers = Set.of(marked.map(label => label.number))
  for range in ranges {
    for number in range.first.number..=range.last.number {
      if not numbers.has(number) { fail Fault.unmarked("{number}") }
    }

    for end in [range.first, range.last] {
      if end.part > 0 and not labels.has(end) { fail Fault.unmarked("{end}") }
    }
  }
}

// A refrain gets its verses alone, without the text's other lines or its refrains.
pub type Scope = with_other_lines | verses_alone

// The lines of one text that a list takes.
pub type Selection { ranges: List<VerseRange>, marks: read Numbering, pub readonly scope: Scope }

// Fails with a Mistake at the slot unless the text has all that's cited.
pub fn Citation.select(self, text: SuppliedText, slot: Line, scope: Scope) -> Selection {
  Selection.new(@ranges(), text.numbering, scope) catch fault {
    fail slot.mistake(match fault {
      :unmarked(verse) =>
        "the list {@typed} asks for verse {verse}, which isn't marked in \"{text.name}\", "
          + "at {text.place}"
      :backward(verse) => "the list {@typed} goes backward to verse {verse}"
      :twice(verse) => "the list {@typed} takes verse {verse} twice"
    })
  }
}

fn Selection.new(take ranges: List<VerseRange>, marks: Numbering, scope: Scope) -> Selection {
  // A list is accepted just when it goes forward, and each verse that it asks for has a line.
  claim succeeds
    == (go_forward(ranges) and every range in ranges { is_marked(range, marks.verses.values()) })
  claim if succeeds { identical(result, Selection { ranges, marks, scope }) }

  // No verse from one end of a range to the other goes missing.
  claim if succeeds {
    every range in ranges {
      every number in range.first.number..range.last.number + 1 {
        any label in marks.verses.values() { label.number == number and cites(range, label) }
      }
    }
  }

  check_order(ranges)
  check_marked(ranges, marks.verses.values())
  Selection { ranges, marks, scope }
}

pub fn Selection.keeps(self, line: Line) -> Bool {
  // A verse's line is kept if it's cited and not otherwise, and other lines unless it's a refrain.
  claim result
    == if @marks.verses.get(line.place.line) is some(verse) {
      any range in @ranges { cites(range, verse) }
    } else {
      @scope is :with_other_lines
    }

  label = @marks.verses.get(line.place.line) else return @scope is :with_other_lines
  @ranges.any(range => range.takes(label))
}
