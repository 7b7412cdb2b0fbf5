// The ways in which a calendar can say when something falls. All dates are Gregorian.
import time { Date }

pub table Weekday | title: Str {
  monday          | "Monday"
  tuesday         | "Tuesday"
  wednesday       | "Wednesday"
  thursday        | "Thursday"
  friday          | "Friday"
  saturday        | "Saturday"
  sunday          | "Sunday"
}

// Days are counted from Thursday, January 1, 1970.
fn weekday_of_day(day: Int) -> Weekday { Weekday.all[(day + 3).floor_mod(7)] }

pub fn weekday_of(date: Date) -> Weekday { weekday_of_day(date.day_number()) }

// Works in any year, since a rule for the first or last Date may count from a year beyond it.
fn day_number(year: Int, month: Int, day: Int) -> Int? {
  // The calendar repeats every 400 years, which is 146,097 days.
  date = try Date.of(year.floor_mod(400), month, day)
  date.day_number() + year.floor_div(400) * 146_097
}

fn first_of_month(year: Int, month: time.Month) -> Int {
  day_number(year, month, 1) else panic("every month has a first day")
}

fn on_or_after(day: Int, weekday: Weekday) -> Int {
  claim day <= result < day + 7 and weekday_of_day(result) == weekday

  day + (Int(weekday) - Int(weekday_of_day(day))).floor_mod(7)
}

fn on_or_before(day: Int, weekday: Weekday) -> Int { on_or_after(day - 6, weekday) }

// Easter is the Sunday after the paschal full moon, which each church finds by its own tables.
fn western_easter(year: Int) -> Int {
  lunar_year = year.floor_mod(19)
  century = year.floor_div(100)
  correction = century - century.floor_div(4) - (8 * century + 13).floor_div(25)
  moon = (19 * lunar_year + 15 + correction).floor_mod(30)
  days_after_march_21 = if moon == 29 or (moon == 28 and lunar_year > 10) { moon - 1 } else { moon }
  on_or_after(first_of_month(year, 3) + 21 + days_after_march_21, :sunday)
}

fn orthodox_easter(year: Int) -> Int {
  julian_lag = year.floor_div(100) - year.floor_div(400) - 2
  days_after_march_21 = (19 * year.floor_mod(19) + 15).floor_mod(30) + julian_lag
  on_or_after(first_of_month(year, 3) + 21 + days_after_march_21, :sunday)
}

pub type Week = Int where 1 <= it <= 5

// The day that a rule counts from.
pub type Anchor =
  | once(Date)
  | yearly(month: time.Month, day: time.Day)
  | nth_in_month(Week, Weekday, time.Month)
  | last_in_month(Weekday, time.Month)
  | easter
  | orthodox_easter

// Returns none in a year that has no such day, such as February 29 or a fifth Sunday in May.
fn Anchor.day_in(self, year: Int) -> Int? {
  match self {
    :once(date) => date.day_number()
    :yearly(month, day) => day_number(year, month, day)
    :nth_in_month(week, weekday, month) => {
      first = first_of_month(year, month)
      day_number(year, month, on_or_after(first, weekday) - first + 7 * week - 6)
    }
    :last_in_month(weekday, month) => {
      length = time.days_in_month(year.floor_mod(400), month)
      on_or_before(first_of_month(year, month) + length - 1, weekday)
    }
    :easter => western_easter(year)
    :orthodox_easter => orthodox_easter(year)
  }
}

pub fn Anchor.skips_years(self) -> Bool { self is :yearly(2, 29) | :nth_in_month(5, _, _) }

pub type Shift = days(Int) | on_or_after(Weekday) | on_or_before(Weekday)

// One day in each year, found by applying the shifts to the anchor in order.
pub data Rule { anchor: Anchor, shifts: List<Shift> = [] }

fn Rule.day_in(self, year: Int) -> Int? {
  var day = try @anchor.day_in(year)
  for shift in @shifts {
    day = match shift {
      :days(count) => day + count
      :on_or_after(weekday) => on_or_after(day, weekday)
      :on_or_before(weekday) => on_or_before(day, weekday)
    }
  }

  day
}

// The most years by which the shifts can carry a day from its anchor.
fn Rule.reach(self) -> Int {
  @shifts.sum(shift => if shift is :days(count) { count.abs() } else { 6 }).ceil_div(365)
}

fn Rule.falls_on(self, date: Date) -> Bool {
  (day, reach) = (date.day_number(), @reach() + 1)
  for year in date.year - reach..=date.year + reach {
    if @day_in(year) == day { return true }
  }

  false
}

// The days from `first` to `last`, including both. `last` is counted in the year that's
// `years_ahead` of the one that `first` is counted in.
pub type Span { first: Rule, last: Rule, years_ahead: Int }

// A span takes the earliest end that ever comes on or after its start. That's next year's for
// December 25 to January 5, and last year's for January 6 to 39 days after December 25. If those
// ends cross in some years, it's empty in those years.
pub fn Span.new(take first: Rule, take last: Rule) -> Span {
  var years_ahead = 0
  if first.anchor is :once(_) or last.anchor is :once(_) {
    return Span { first, last, years_ahead }
  }

  // A long span around one Easter mustn't end by the Easter before it.
  while first.anchor != last.anchor and is_ever_in_order(first, last, years_ahead - 1) {
    years_ahead -= 1
  }

  while not is_ever_in_order(first, last, years_ahead) { years_ahead += 1 }
  Span { first, last, years_ahead }
}

fn is_ever_in_order(first: Rule, last: Rule, years_ahead: Int) -> Bool {
  for year in 2000..2400 {
    start = first.day_in(year) else continue
    if last.day_in(year + years_ahead) is some(end) and start <= end { return true }
  }

  false
}

// This can only be true of a span whose ends have years of their own.
pub fn Span.is_backward(self) -> Bool { not is_ever_in_order(@first, @last, @years_ahead) }

// `from` and `to` are both in the year `within`.
fn Span.has_day_between(self, from: Int, to: Int, within: Int) -> Bool {
  reach = max(@first.reach(), @last.reach()) + 1
  for year in within - reach..=within + reach {
    start = @first.day_in(year) else continue
    end = @last.day_in(year + @years_ahead) else continue
    if max(start, from) <= min(end, to) { return true }
  }

  false
}

fn Span.has(self, date: Date) -> Bool {
  @has_day_between(date.day_number(), date.day_number(), within: date.year)
}

// The span's ends come every year, and yet it has none of this year's days.
fn Span.vanishes_in(self, year: Int) -> Bool {
  @first.anchor is not :once(_)
    and not @has_day_between(first_of_month(year, 1), first_of_month(year + 1, 1) - 1, within: year)
}

// The dates that one phrase of a calendar gives.
pub type When = on(Rule) | every_day | weekly(Weekday) | during(Span) | weekly_during(Weekday, Span)

pub fn When.has(self, date: Date) -> Bool {
  match self {
    :on(rule) => rule.falls_on(date)
    :every_day => true
    :weekly(weekday) => weekday_of(date) == weekday
    :during(span) => span.has(date)
    :weekly_during(weekday, span) => weekday_of(date) == weekday and span.has(date)
  }
}

pub fn When.has_empty_span(self, year: Int) -> Bool {
  match self {
    :during(span) | :weekly_during(_, span) => span.vanishes_in(year)
    :on(_) | :every_day | :weekly(_) => false
  }
}
