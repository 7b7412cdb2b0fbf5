import ./booklet { Sources }
import ./fixtures { Church, date, read_calendar, request }

test "a date has every season and day that falls on it" {
  calendar = read_calendar()
  expect calendar.seasons_on(date("2027-03-25")) == ["Holy Week", "Lent"]
  expect calendar.days_on(date("2027-03-25")) == [
    Day { name: "Maundy Thursday", kind: "Feasts", rank: Rank { level: 1, title: "Great days" } },
    Day { name: "Annunciation", kind: "Feasts", rank: Rank { level: 2, title: "Holy days" } },
  ]
  expect calendar.days_on(date("2027-11-30")).map(day => day.kind) == ["Feasts", "Apostles"]
  expect calendar.days_on(date("2027-07-01")).is_empty()
}

test "a name may have a colon in it" {
  calendar = read_calendar("[Days]\nAdvent: First Sunday: May 1", "[High]\nAdvent: First Sunday")
  expect calendar.days_on(date("2027-05-01")).map(day => day.name) == ["Advent: First Sunday"]
}

fn mistake(days: Str, ranks: Str) -> Text {
  _ = read_calendar(days, ranks) catch e { return "{e}" }
  "no mistake"
}

test "every day is ranked exactly once" {
  expect mistake("[Days]\nA: May 1", "") == `calendar.txt:2: "A" has no place in ranking.txt`
  expect mistake("", "[High]\nA") == `ranking.txt:2: "A" isn't a day in calendar.txt`
  expect mistake("[Days]\nA: May 1", "[High]\nA\n[Low]\na")
    == `ranking.txt:4: "a" is already ranked at ranking.txt:2`
}

test "a rank can't be in two places, though a kind can" {
  days = "[Days]\nA: May 1\n[Other]\nB: May 2\n[Days]\nC: May 1"
  expect mistake(days, "[High]\nA\nC\n[Low]\nB") == "no mistake"
  expect mistake(days, "[High]\nA\n[Low]\nB\n[high]\nC")
    == "ranking.txt:6: [high] is there twice: put its days together"
}

test "a season and a day may share a name, but two days may not" {
  expect mistake("[Seasons]\nA: May 1\n[Days]\nA: May 1", "[High]\nA") == "no mistake"
  expect mistake("[Days]\nA: May 1\na: May 2", "[High]\nA").contains(`:3: "a" is listed twice`)
}

test "a line that can't be read is pointed out" {
  expect mistake("A: May 1", "") == "calendar.txt:1: a heading in [brackets] has to come first"
  expect mistake("[ ]", "") == "calendar.txt:1: this heading is empty"
  expect mistake("[Days]\n{each("A May 1", ": May 1")}", "").contains(":2: write a name, a colon")
  expect mistake("[Seasons]\nA: May 1; May 32", "").contains(`:2: "May 32" can't be used`)
}

// The days that spans are drawn between. They're close together, so that the ends often cross.
table Anchor | phrase: Str {
  new_year   | "January 1"
  year_end   | "December 31"
  christmas  | "Sunday after December 25"
  sunday     | "first Sunday in September"
  saturday   | "first Saturday in September"
  easter     | "Easter"
  april      | "April 10"
}

type Offset = Int where -3 <= it <= 3

data End { anchor: Anchor, offset: Offset }

fn End.phrase(self) -> Text {
  if @offset == 0 { return @anchor.phrase }
  "{@offset.abs()} days {if @offset < 0 { "before" } else { "after" }} {@anchor.phrase}"
}

type Phrase = span(End, End, is_weekly: Bool) | day(End) | leap_day | dated_span | every_sunday

type Phrases = List<Phrase> where 1 <= it.size <= 2
type Listings = List<(Bool, Phrases)> where it.size <= 4  // True for a season.
type Year = Int where 2020 <= it <= 2050

fn Phrase.typed(self) -> Text {
  match self {
    :span(first, last, is_weekly) =>
      "{if is_weekly { "every Monday from " } else { "" }}{first.phrase()} to {last.phrase()}"
    :day(end) => end.phrase()
    :leap_day => "February 29"
    :dated_span => "2026-03-01 to 2 days after 2026-03-10"
    :every_sunday => "every Sunday"
  }
}

// Asks a calendar that has only this span about each day of the year.
fn is_never_in_season(span: Str, year: Int) -> Bool {
  calendar = read_calendar("[Seasons]\nA: {span}", "")
  date("{year}-01-01").through(date("{year}-12-31")).all(day => calendar.seasons_on(day).is_empty())
}

fn warned(days: Str, ranks: Str, year: Int) -> List<Text> {
  church = Church { calendar: days, ranking: ranks, order: "words" }
  booklet.make(Sources { ..church.sources(), unread: ["other"] }, request("{year}-06-15")).warnings
}

fn check_warnings(listings: [(Bool, Phrases)], year: Int) {
  var days = "", ranks = "", expected = List<Text>()
  for at, (is_season, phrases) in listings {
    days.add("[{if is_season { "Seasons" } else { "Days" }}]\n")
    days.add("Name {at}: {phrases.map(phrase => phrase.typed()).join("; ")}\n")
    if not is_season { ranks.add("[Rank {at}]\nName {at}\n") }
    has_empty_span = phrases.any(phrase => {
      phrase is :span(first, last, _)
        and is_never_in_season("{first.phrase()} to {last.phrase()}", year)
    })

    if has_empty_span {
      expected.push("calendar.txt:{2 * at + 2}: a span has no days in {year}: Name {at}")
    }
  }

  expect warned(days, ranks, year) == expected + ["other wasn't read, as it isn't a .txt file"]
}

test "a line gets a warning just when one of its yearly spans is on no date of the year" (
  listings: Listings,
  year: Year,
) {
  check_warnings(listings, year)
}

test "so does a span between any two of those days, in any year" {
  first = End { anchor: each(Anchor.all), offset: 0 }
  last = End { anchor: each(Anchor.all), offset: 0 }
  span = Phrase.span(first, last, true)
  for year in 2021..=2028 {
    check_warnings([(false, [span, span]), (true, [:day(first)]), (true, [:day(last), span])], year)
  }
}

test "a span can miss a year by falling just before it and just after" {
  sunday = "Sunday after December 25"
  calendar = read_calendar("[Seasons]\nA: {sunday} to {sunday}\nB: {sunday}", "")
  expect calendar.warnings(2022) == ["calendar.txt:2: a span has no days in 2022: A"]
  expect calendar.warnings(each(2021, 2023)).is_empty()
}

test "the spans that README.md says are never empty have days in every year" {
  days = """
    [Seasons]
    School year: September 1 to August 31
    Term: first Sunday in September to 40 weeks after first Sunday in September
    Year B: January 1 to December 24; December 25 to Sunday after December 25
    """
  calendar = read_calendar(days, "")
  for year in 0..=9999 { expect calendar.warnings(year).is_empty() }
}

test "a name keeps its direction mark, whatever it begins with" {
  for first in u8('!')..=u8('~') {
    name = "\u{200e}{Char(first)}שבת"
    calendar = read_calendar("\u{200e}[Days]\n{name}: May 1", "\u{200e}[High]\n{name}")
    expect calendar.days.map(day => day.subject.name) == [name]
  }
}
