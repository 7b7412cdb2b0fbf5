import ./fixtures { date }

// Lists the days of 2027 that a phrase covers, as MM-DD.
fn in_2027(phrase: Str) -> Text {
  when = read_when(phrase)
  days = date("2027-01-01").through(date("2027-12-31")).filter(day => when.has(day))
  days.map(day => "{day.month.zero_pad(2)}-{day.day.zero_pad(2)}").join(" ")
}

test "single days" {
  expect in_2027("December 25") == "12-25"
  expect in_2027("25  DECEMBER") == "12-25"
  expect in_2027("February 29") == ""
  expect in_2027("2027-10-11") == "10-11"
  expect in_2027("2026-10-11") == ""
  expect in_2027("Orthodox Easter") == "05-02"
  expect in_2027("fourth Thursday in November") == "11-25"
  expect in_2027("the last Sunday in October") == "10-31"
}

test "days that are counted from others" {
  expect in_2027("46 days before Easter") == "02-10"
  expect in_2027("7 weeks after Easter") == "05-16"
  expect in_2027("4th Sunday before December 25") == "11-28"
  expect in_2027("second Sunday after Easter") == "04-11"
  expect in_2027("1 day after the Sunday before December 25") == "12-20"
  expect in_2027("Sunday on or before January 1") == "12-26"
}

test "\"after\" and \"before\" leave out the day itself, unless they say \"on or\"" {
  expect in_2027("Sunday after Easter") == "04-04"
  expect in_2027("Sunday before Easter") == "03-21"
  expect in_2027("Sunday on or after Easter") == "03-28"
  expect in_2027("Sunday on or before Easter") == "03-28"
}

test "spans" {
  expect in_2027("December 30 to January 2") == "01-01 01-02 12-30 12-31"
  expect in_2027("2026-12-30 to 2027-01-02") == "01-01 01-02"
  expect in_2027("every Sunday from November 27 to December 24") == "11-28 12-05 12-12 12-19"
  expect in_2027("Easter to March 22") == ""  // Its ends are next in order in 2285.
  expect in_2027("every Friday").words().count() == 53
  expect in_2027("every day").words().count() == 365
}

test "a span stays short when one of its ends is counted across the new year" {
  expect in_2027("January 6 to 39 days after December 25") == in_2027("January 6 to February 2")
  expect in_2027("January 2 to 2nd Sunday after December 25") == "01-02 01-03"
  expect in_2027("3 days before January 1 to December 31") == "12-29 12-30 12-31"
  expect in_2027("39 days after December 25 to Sunday before January 1")
    == in_2027("February 2 to December 26")
}

test "a phrase that could be misread is refused" {
  expect read_when("2027-01-01 to March 1") fails :uneven_span
  expect read_when("2027-03-01 to 2027-01-01") fails :backward_span
  expect read_when(each("December 1 to February 29", "February 29 to May 1")) fails :missing_end
  expect read_when(
    each(
      "",
      "February 30",
      "Sunday",
      "every Sundy",
      "every Sundy from Easter to May 1",
      "sixth Sunday in May",
      "0 days after Easter",
      "9999999999999999999 days after Easter",
      "after Easter",
      "every Sunday from Easter",
      "Easter to",
    )
  ) fails :unknown
}

test "no jumble of words causes a panic" (picks: List<u8>, day: Date) {
  words = "every day Sunday from to before after on or in last 2nd 29 February Easter weeks".words()
    .list()
  when = read_when(picks.map(pick => words[Int(pick) % words.size]).join(" ")) catch _ { return }
  _ = when.has(day)
}

// The rest of this file is a slow model of the phrases, which walks from day to day.

type Start =
  | fixed(Date)
  | nth(Week, Weekday, time.Month)
  | last(Weekday, time.Month)
  | easter
  | orthodox_easter

type Days = Int where 1 <= it <= 180
type Weeks = Int where 1 <= it <= 25
type Stride = days(Days) | weeks(Weeks) | nth(Week, Weekday) | next(Weekday) | on_or(Weekday)
data Move { stride: Stride, is_after: Bool }
type Moves = List<Move> where it.size <= 3

fn month_name(month: time.Month) -> Text { time.month_names[month - 1] }

fn Start.phrase(self) -> Text {
  match self {
    :fixed(day) => "{month_name(day.month)} {day.day}"
    :nth(week, weekday, month) => "{week}th {weekday.title} in {month_name(month)}"
    :last(weekday, month) => "the last {weekday.title} in {month_name(month)}"
    :easter => "Easter"
    :orthodox_easter => "Orthodox Easter"
  }
}

fn is_a(day: Date, weekday: Weekday) -> Bool { day.weekday() == Int(weekday) + 1 }

fn plus(day: Date, count: Int) -> Date { day.plus_days(count) else panic("a test's date is near") }

// These are wide enough that no three moves reach 2027 from outside them.
fn Start.days_from_2025_to_2029(self) -> List<Date> {
  days = date("2025-01-01").through(date("2029-12-31"))
  match self {
    :fixed(fixed) => days.filter(day => (day.month, day.day) == (fixed.month, fixed.day))
    :nth(week, weekday, month) => days.filter(day => {
      day.month == month and is_a(day, weekday) and 7 * week - 7 < day.day <= 7 * week
    })
    :last(weekday, month) =>
      days.filter(day => day.month == month and is_a(day, weekday) and plus(day, 7).month != month)
    :easter => "2025-04-20 2026-04-05 2027-03-28 2028-04-16 2029-04-01".words().map(date)
    :orthodox_easter => "2025-04-20 2026-04-12 2027-05-02 2028-04-16 2029-04-08".words().map(date)
  }
}

fn Move.phrase(self) -> Text {
  stride = match @stride {
    :days(count) => count.with_noun("day", "days")
    :weeks(count) => count.with_noun("week", "weeks")
    :nth(week, weekday) =>
      "{"first second third fourth fifth".words().list()[week - 1]} {weekday.title}"
    :next(weekday) => "the {weekday.title}"
    :on_or(weekday) => "{weekday.title} on or"
  }

  "{stride} {if @is_after { "after" } else { "before" }}"
}

fn walk(from: Date, step: Int, weekday: Weekday, times: Int) -> Date {
  var day = from, met = 0
  while met < times {
    day = plus(day, step)
    if is_a(day, weekday) { met += 1 }
  }

  day
}

fn Move.from(self, day: Date) -> Date {
  step = if @is_after { 1 } else { -1 }
  match @stride {
    :days(count) => plus(day, step * count)
    :weeks(count) => plus(day, step * 7 * count)
    :nth(week, weekday) => walk(day, step, weekday, week)
    :next(weekday) => walk(day, step, weekday, 1)
    :on_or(weekday) => if is_a(day, weekday) { day } else { walk(day, step, weekday, 1) }
  }
}

fn listed(days: [Date]) -> Text {
  of_2027 = days.filter(day => day.year == 2027)
  Set.of(of_2027.sorted().map(day => "{day.month.zero_pad(2)}-{day.day.zero_pad(2)}"))
    .keys()
    .join(" ")
}

test "a phrase falls on just the days that a walk through the calendar finds" (
  start: Start,
  moves: Moves,
) {
  var phrase = start.phrase(), days = start.days_from_2025_to_2029()
  for move in moves {
    phrase = "{move.phrase()} {phrase}"
    days = days.map(day => move.from(day))
  }

  expect in_2027(phrase) == listed(days)
}

test "a span has both of its ends, and all that's between" (
  start: Start,
  before: Days,
  after: Days,
  weekday: Weekday,
) {
  span = "{before} days before {start.phrase()} to {after} days after {start.phrase()}"
  if start is :nth(5, _, _) or span.ends_with("February 29") {
    expect read_when(span) fails :missing_end
    return
  }

  days =
    start.days_from_2025_to_2029().flat_map(day => plus(day, -before).through(plus(day, after)))
  expect in_2027(span) == listed(days)
  expect in_2027("every {weekday.title} from {span}")
    == listed(days.filter(day => is_a(day, weekday)))
}

type DayOfYear = Int where 0 <= it < 365

test "a span between fixed days runs over the new year if it has to" (
  from: DayOfYear,
  to: DayOfYear,
) {
  year = date("2027-01-01").through(date("2027-12-31"))
  days = if from <= to { year[from..to + 1] + [] } else { year[from..] + year[..to + 1] }
  expect in_2027("{Start.fixed(year[from]).phrase()} to {Start.fixed(year[to]).phrase()}")
    == listed(days)
}

// Returns the phrase for one end of a span, and the days that it falls on.
fn span_end(start: Start, move: Move) -> (Text, List<Date>) {
  ("{move.phrase()} {start.phrase()}", start.days_from_2025_to_2029().map(day => move.from(day)))
}

test "a span runs from each start to the next end, however its ends are counted" (
  from: (Start, Move),
  to: (Start, Move),
) {
  (first, starts) = span_end(from.0, from.1)
  (last, ends) = span_end(to.0, to.1)
  span = "{first} to {last}"
  if [from.0, to.0].any(end => end is :nth(5, _, _) or end.phrase() == "February 29") {
    expect read_when(span) fails :missing_end
    return
  }

  // Ends that come within four weeks of each other may cross in a year that the model lacks.
  if starts.any(start => ends.any(end => (end.day_number() - start.day_number()).abs() < 28)) {
    return
  }

  days = starts.flat_map(start => {
    start.through(ends.first_where(end => end > start) else date("2030-12-31"))
  })

  expect in_2027(span) == listed(days)
}
