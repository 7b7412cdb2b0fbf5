// Spots a text that seems to be meant for a slot, but that no slot can name, such as "Collect for
// St Andrew" when the calendar says Saint Andrew. All names here are keys.
import time { Date }
import unicode
import ./calendar { Calendar }
import ./dates { Weekday }
import ./expand { Reason }
import ./facts { Fact, Pattern }
import ./names { end_of_words, key }
import ./script { Library, Step }
import ./source { File, Mistake }

// A pattern's first words, and then each blank with the words that follow it.
data Shape { start: Text, blanks: List<(Fact, Text)> }

// This stands for a blank. It's a control character, which isn't punctuation and can't be in a
// name.
const placeholder: u8 = 1

// A fallback that ends with a list of verses can name a text with the list, or without it.
fn shapes_of(pattern: Pattern) -> List<Shape> {
  name =
    pattern.blanks.map(((before, _)) => "{before}{Char(placeholder)}").join("") + pattern.ending
  whole = Shape.of(pattern, name)
  (text_name, _) = pattern.cut_list(name) else return [whole]
  [whole, Shape.of(pattern, text_name)]
}

fn Shape.of(pattern: Pattern, name: Str) -> Shape {
  // The key is made of the whole name, so that the spaces beside a blank are kept.
  whole = key(name)
  words = whole.split(placeholder).list()
  Shape {
    start: words[0],
    blanks: List.filled_by(pattern.blanks.size, at => (pattern.blanks[at].1, "{words[at + 1]}")),
  }
}

// The words on each side of a single blank.
data Frame { before: Text, after: Text }

fn Frame.of(shape: Shape) -> Frame? {
  [(:day | :kind | :season, after)] = shape.blanks else return none
  has_words = "{shape.start}{after}".chars.any(each => unicode.is_letter(each) or each.is_digit())
  if has_words { Frame { before: shape.start, after } } else { none }
}

fn Frame.surrounds(self, name: Str) -> Bool {
  start = end_of_words(@before, name, 0) else return false
  inside = name[start..].strip_suffix(@after.trim_start())?.trim_end() else return false
  not inside.is_blank() and end_of_words(@after, name, start + inside.size) is not none
}

// A fallback that doesn't apply on the date makes no name, so it has no frame here.
fn frames_passed_over(reasons: [Reason]) -> Set<Frame> {
  var frames = Set<Frame>()
  for reason in reasons {
    (:used(_, _, _, passed_over) | :left_out(passed_over)) = reason.outcome else continue
    for candidate in passed_over {
      :named(_, pattern) = candidate else continue
      frames.extend(shapes_of(pattern).filter_map(shape => Frame.of(shape)))
    }
  }

  frames
}

// What the blanks can be filled with, on one date or another.
data Values { days: List<Text>, kinds: List<Text>, seasons: List<Text> }

fn Values.of(calendar: Calendar) -> Values {
  Values {
    days: calendar.days.map(day => key(day.subject.name)),
    kinds: Set.of(calendar.days.map(day => key(day.subject.kind))).keys(),
    seasons: calendar.seasons.map(season => key(season.subject)),
  }
}

// Returns the sizes of the fact's values that `text` begins with.
fn Values.sizes_at(self, fact: Fact, text: Str) -> List<Int> {
  match fact {
    :day => sizes_of_prefixes(@days, text)
    :kind => sizes_of_prefixes(@kinds, text)
    :season => sizes_of_prefixes(@seasons, text)
    :weekday => sizes_of_prefixes(Weekday.all.map(weekday => key(weekday.title)), text)
    :date => if Date.parse(text.first_bytes(10)) is none { [] } else { [10] }
    :long_date => sizes_of_prefixes(long_dates_like(text), text)
  }
}

fn sizes_of_prefixes(values: [Text], text: Str) -> List<Int> {
  values.filter_map(value => if text.starts_with(value) { value.size } else { none })
}

// Returns the dates that `text` might begin with, as {long date} writes them.
fn long_dates_like(text: Str) -> List<Text> {
  [_, month_and_day, year, ..] = text.split(',').list() else return []
  [month_name, day_digits] = month_and_day.words().list() else return []
  month = time.month_names.find_where(name => key(name) == month_name) else return []
  day = day_digits.to_int() else return []
  [1, 2, 3, 4]
    .filter_map(digits => Date.of(try year.first_bytes(digits).to_int(), month + 1, day))
    .map(date => key(facts.in_words(date)))
}

fn Shape.can_make(self, name: Str, values: Values) -> Bool {
  start = end_of_words(@start, name, 0) else return false

  // One value can begin another, so there may be several places that the match has reached.
  var reached = Set.of([start])
  for (fact, words) in @blanks {
    var further = Set<Int>()
    for at in reached {
      for size in values.sizes_at(fact, name[at..]) {
        if end_of_words(words, name, at + size) is some(end) { further.add(end) }
      }
    }

    reached = further
  }

  reached.has(name.size)
}

// Returns one warning for each such text, if a slot passed over a name like it.
pub fn warnings(
  reasons: [Reason],
  order: [Step],
  other_orders: [File],
  library: Library,
  calendar: Calendar,
) -> List<Text> {
  frames = frames_passed_over(reasons)
  suspects = library.texts.keys().filter(name => frames.any(frame => frame.surrounds(name)))
  if suspects.is_empty() { return [] }

  var patterns = script.fallbacks_in(order)
  for _, text in library.texts { patterns.append(script.fallbacks_in(text.steps)) }
  for file in other_orders {
    // Another order's mistake is for its own booklet to report.
    steps = script.read_order(file, calendar) catch Mistake { .. } { continue }
    patterns.append(script.fallbacks_in(steps))
  }

  shapes = Set.of(patterns.flat_map(shapes_of))
  values = Values.of(calendar)
  suspects.filter(name => not shapes.any(shape => shape.can_make(name, values))).map(name => {
    text = library.texts[name]
    "{text.place}: no slot can name this text: {text.name}"
  })
}
