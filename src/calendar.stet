// The congregation's seasons and special days, read from its calendar and its ranking.
import time { Date }
import unicode
import ./date_phrases
import ./dates { When }
import ./names { key }
import ./source { File, Line, Place }

// Level 1 is the highest.
pub data Rank { level: Size, title: Text }

// `kind` is the heading that the calendar lists the day under, such as Apostles.
pub data Day { name: Text, kind: Text, rank: Rank }

// A line of the calendar. Its subject is a special day, or the name of a season.
pub data Listing<T> { subject: T, whens: List<When>, place: Place }

// Both lists are in the calendar's order.
pub type Calendar {
  pub readonly seasons: List<Listing<Text>>,
  pub readonly days: List<Listing<Day>>,
}

// A line of a file that's made of lists, with the heading above it and that heading's number.
data Entry { heading: Text, section: Size, line: Line }

spec fn is_heading(line: Line) -> Bool {
  line.seen().starts_with("[") and line.seen().ends_with("]")
}

spec fn is_item(line: Line) -> Bool { not line.text.is_empty() and not is_heading(line) }

spec fn headings_above(lines: [Line], at: Int) -> Int {
  lines.first_items(at).count(line => is_heading(line))
}

fn read_entries(lines: [Line]) -> List<Entry> {
  // No item is missed or made up, and each has the number of the heading that it's under.
  claim if succeeds {
    every at, line in lines {
      if is_item(line) {
        any entry in result {
          entry.line == line and entry.section == headings_above(lines, at)
        }
      }
    }
  }

  claim if succeeds {
    every entry in result { is_item(entry.line) and lines.has(entry.line) }
  }

  var entries = List<Entry>(), headings = List<Text>()
  for done, line in lines {
    invariant headings.size == headings_above(lines, done)

    if line.text.is_empty() { continue }
    if line.seen().strip_prefix("[")?.strip_suffix("]") is some(heading) {
      if key(heading).is_empty() { fail line.mistake("this heading is empty") }
      headings.push(unicode.trim(heading))
    } else {
      heading = headings.last() else fail line.mistake("a heading in [brackets] has to come first")
      entries.push(Entry { heading, section: headings.size, line })
    }
  }

  entries
}

// Returns the ranking's entries by the keys of the days that they name.
fn read_ranking(entries: [Entry]) -> Map<Text, Entry> {
  claim if succeeds {
    every entry in entries { result.get(key(entry.line.text)) == entry }
  }

  claim if succeeds {
    every name, entry in result { entries.has(entry) and name == key(entry.line.text) }
  }

  var ranked = Map<Text, Entry>(), sections = Map<Text, Size>()
  for entry in entries {
    // Days under one heading are equal, so ranking these apart would settle a tie unasked.
    if sections.get_or_insert(key(entry.heading), entry.section) != entry.section {
      fail entry.line.mistake("[{entry.heading}] is there twice: put its days together")
    }

    name = entry.line.text
    if ranked.get(key(name)) is some(earlier) {
      fail entry.line.mistake("\"{name}\" is already ranked at {earlier.line.place}")
    }

    ranked[key(name)] = entry
  }

  ranked
}

// Reads a line such as "Saint Andrew: November 30".
fn read_dated_name(line: Line) -> (Text, List<When>) {
  (name, rest) = line.text.cut_last(':')
  if rest is not some(phrases) or key(name).is_empty() {
    fail line.mistake("write a name, a colon and a date, as in Christmas Day: December 25")
  }

  whens = phrases.split(';').list().map(phrase => date_phrases.read_when(phrase) catch e {
    fail line.mistake("\"{phrase.trim()}\" can't be used: {e.advice}")
  })

  (unicode.trim(name), whens)
}

spec fn Calendar.lists(self, name: Str) -> Bool {
  any listing in @days { key(listing.subject.name) == key(name) }
}

spec fn Calendar.ranks_at(self, name: Str, level: Int) -> Bool {
  every listing in @days {
    if key(listing.subject.name) == key(name) { listing.subject.rank.level == level }
  }
}

spec fn Calendar.records(self, heading: Str, dated: (Text, List<When>)) -> Bool {
  if key(heading) == "seasons" {
    return any listing in @seasons { listing.subject == dated.0 and listing.whens == dated.1 }
  }

  any listing in @days {
    listing.subject.name == dated.0 and listing.subject.kind == heading and listing.whens == dated.1
  }
}

pub fn Calendar.read(calendar_file: File, ranking_file: File) -> Calendar {
  // Each day that the ranking names is in the calendar, at the level of the heading above it.
  claim if succeeds and ranking_file.lines() returns lines {
    every at, line in lines {
      if is_item(line) {
        result.lists(line.text) and result.ranks_at(line.text, headings_above(lines, at))
      }
    }
  }

  // No day has a rank that the ranking didn't give it.
  claim if succeeds and ranking_file.lines() returns lines {
    every listing in result.days {
      any line in lines {
        is_item(line) and key(line.text) == key(listing.subject.name)
      }
    }
  }

  // Each line of the calendar is kept with all of its dates, as a season or as a day of its kind.
  claim if succeeds and read_entries(calendar_file.lines()) returns listed {
    result.seasons.size + result.days.size == listed.size and every entry in listed {
      if read_dated_name(entry.line) returns dated { result.records(entry.heading, dated) }
    }
  }

  ranked = read_ranking(read_entries(ranking_file.lines()))
  entries = read_entries(calendar_file.lines())
  var calendar = Calendar { seasons: [], days: [] }
  var season_keys = Set<Text>(), day_keys = Set<Text>()
  for entry in entries {
    invariant every listing in calendar.days {
      ranked.get(key(listing.subject.name)) is some(ranking)
        and listing.subject.rank.level == ranking.section
    }

    invariant every day_key in day_keys {
      any listing in calendar.days { key(listing.subject.name) == day_key }
    }

    (name, whens) = read_dated_name(entry.line)
    is_season = key(entry.heading) == "seasons"
    edit keys = if is_season { season_keys } else { day_keys }
    if not keys.add(key(name)) {
      fail entry.line.mistake(
        "\"{name}\" is listed twice: put its dates on one line, with ; between"
      )
    }

    place = entry.line.place
    if is_season {
      calendar.seasons.push(Listing { subject: name, whens, place })
    } else {
      ranking = ranked.get(key(name))
        else fail entry.line.mistake("\"{name}\" has no place in {ranking_file.name}")
      rank = Rank { level: ranking.section, title: ranking.heading }
      day = Day { name, kind: entry.heading, rank }
      calendar.days.push(Listing { subject: day, whens, place })
    }
  }

  for day_key, entry in ranked {
    if not day_keys.has(day_key) {
      fail entry.line.mistake("\"{entry.line.text}\" isn't a day in {calendar_file.name}")
    }
  }

  prove every _, entry in ranked { calendar.lists(entry.line.text) }
  calendar
}

fn falling_on<T: Copy>(listings: [Listing<T>], date: Date) -> List<T> {
  listings
    .filter(listing => listing.whens.any(when => when.has(date)))
    .map(listing => listing.subject)
}

// Seasons may overlap.
pub fn Calendar.seasons_on(self, date: Date) -> List<Text> { falling_on(@seasons, date) }

pub spec fn Calendar.has_on(self, day: Day, date: Date) -> Bool {
  any listing in @days {
    listing.subject == day and any when in listing.whens { when.has(date) }
  }
}

pub fn Calendar.days_on(self, date: Date) -> List<Day> {
  claim every day: Day { result.has(day) == @has_on(day, date) }

  falling_on(@days, date)
}

fn with_empty_span<T: Copy>(listings: [Listing<T>], year: Int) -> List<Listing<T>> {
  listings.filter(listing => listing.whens.any(when => when.has_empty_span(year)))
}

// A span may be meant to be empty in some years, so this isn't a mistake.
pub fn Calendar.warnings(self, year: Int) -> List<Text> {
  lines = with_empty_span(@seasons, year).map(season => (season.place, season.subject))
    + with_empty_span(@days, year).map(day => (day.place, day.subject.name))
  lines
    .sorted_by(((place, _)) => place.line)
    .map(((place, name)) => "{place}: a span has no days in {year}: {name}")
}
