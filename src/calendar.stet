// The congregation's seasons and special days, read from its calendar and its ranking.
import time { Date }
import unicode
import ./date_phrases
import ./dates { When }
import ./source { File, Line, key }

// Level 1 is the highest.
pub data Rank { level: Size, title: Text }

// `kind` is the heading that the calendar lists the day under, such as Apostles.
pub data Day { name: Text, kind: Text, rank: Rank }

pub type Calendar { seasons: List<(Text, List<When>)>, days: List<(Day, List<When>)> }

// A line of a file that's made of lists, with the heading above it and that heading's number.
data Entry { heading: Text, section: Size, line: Line }

fn read_entries(file: File) -> List<Entry> {
  var entries = List<Entry>(), headings = List<Text>()
  for line in file.lines() {
    if line.text.is_empty() { continue }
    if line.text.strip_prefix("[")?.strip_suffix("]") is some(heading) {
      if key(heading).is_empty() { fail line.mistake("this heading is empty") }
      headings.push(unicode.trim(heading))
    } else {
      heading = headings.last() else fail line.mistake("a heading in [brackets] has to come first")
      entries.push(Entry { heading, section: headings.size, line })
    }
  }

  entries
}

// Returns the ranking's entries by the keys of the days that they name.
fn read_ranking(file: File) -> Map<Text, Entry> {
  var ranked = Map<Text, Entry>(), sections = Map<Text, Size>()
  for entry in read_entries(file) {
    // Days under one heading are equal, so ranking these apart would settle a tie unasked.
    if sections.get_or_insert(key(entry.heading), entry.section) != entry.section {
      fail entry.line.mistake("[{entry.heading}] is there twice: put its days together")
    }

    name = entry.line.text
    if ranked.get(key(name)) is some(earlier) {
      fail entry.line.mistake("\"{name}\" is already ranked at {earlier.line.place}")
    }

    ranked[key(name)] = entry
  }

  ranked
}

// Reads a line such as "Saint Andrew: November 30".
fn read_dated_name(line: Line) -> (Text, List<When>) {
  (name, rest) = line.text.cut_last(':')
  if rest is not some(phrases) or key(name).is_empty() {
    fail line.mistake("write a name, a colon and a date, as in Christmas Day: December 25")
  }

  whens = phrases.split(';').list().map(phrase => date_phrases.read_when(phrase) catch e {
    fail line.mistake("\"{phrase.trim()}\" can't be used: {e.advice}")
  })

  (unicode.trim(name), whens)
}

pub fn Calendar.read(calendar_file: File, ranking_file: File) -> Calendar {
  ranked = read_ranking(ranking_file)
  var calendar = Calendar { seasons: [], days: [] }
  var season_keys = Set<Text>(), day_keys = Set<Text>()
  for entry in read_entries(calendar_file) {
    (name, whens) = read_dated_name(entry.line)
    is_season = key(entry.heading) == "seasons"
    edit keys = if is_season { season_keys } else { day_keys }
    if not keys.add(key(name)) {
      fail entry.line.mistake(
        "\"{name}\" is listed twice: put its dates on one line, with ; between"
      )
    }

    if is_season {
      calendar.seasons.push((name, whens))
    } else {
      ranking = ranked.get(key(name))
        else fail entry.line.mistake("\"{name}\" has no place in {ranking_file.name}")
      rank = Rank { level: ranking.section, title: ranking.heading }
      calendar.days.push((Day { name, kind: entry.heading, rank }, whens))
    }
  }

  for day_key, entry in ranked {
    if not day_keys.has(day_key) {
      fail entry.line.mistake("\"{entry.line.text}\" isn't a day in {calendar_file.name}")
    }
  }

  calendar
}

fn falling_on<T: Copy>(items: [(T, List<When>)], date: Date) -> List<T> {
  items.filter(item => item.1.any(when => when.has(date))).map(item => item.0)
}

// Seasons may overlap. These and the days come in the calendar's order.
pub fn Calendar.seasons_on(self, date: Date) -> List<Text> { falling_on(@seasons, date) }

pub fn Calendar.days_on(self, date: Date) -> List<Day> { falling_on(@days, date) }

pub fn Calendar.has_season_where(self, matches: fn(Str) -> Bool) -> Bool {
  @seasons.any(season => matches(season.0))
}

pub fn Calendar.has_day_where(self, matches: fn(Day) -> Bool) -> Bool {
  @days.any(day => matches(day.0))
}
