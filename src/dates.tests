import ./fixtures { date }

fn falls(rule: Rule, year: Int) -> Text {
  day = rule.day_in(year) else return "never"
  "{Date.from_day_number(day)}"
}

test "Easter falls on its published dates" {
  // These include the earliest, the latest, and the years in which the moon's table is adjusted.
  western = each("1818-03-22", "1954-04-18", "1981-04-19", "2027-03-28", "2038-04-25", "2049-04-18")
  expect falls(Rule { anchor: :easter }, date(western).year) == western
}

test "Orthodox Easter falls on its published dates" {
  eastern = each("2010-04-04", "2024-05-05", "2025-04-20", "2027-05-02", "2100-05-02")
  expect falls(Rule { anchor: :orthodox_easter }, date(eastern).year) == eastern
}

test "Easter agrees with the anonymous Gregorian algorithm in every year" {
  for year in 1583..=9999 {
    (a, b, c) = (year % 19, year / 100, year % 100)
    h = (19 * a + b - b / 4 - (b - (b + 8) / 25 + 1) / 3 + 15) % 30
    l = (32 + 2 * (b % 4) + 2 * (c / 4) - h - c % 4) % 7
    n = h + l - 7 * ((a + 11 * h + 22 * l) / 451) + 114
    expect Date.from_day_number(western_easter(year)) == Date.of(year, n / 31, n % 31 + 1)
  }
}

test "Orthodox Easter agrees with Meeus's Julian algorithm in every year" {
  for year in 1583..=9999 {
    d = (19 * (year % 19) + 15) % 30
    e = (2 * (year % 4) + 4 * (year % 7) - d + 34) % 7

    // March 22 in the Julian calendar, where every fourth year is a leap year, counted from 1970.
    march_22 = 365 * year + year / 4 - 719_449
    expect orthodox_easter(year) == march_22 + d + e
  }
}

test "weekdays agree with the library's" (day: Date) {
  expect Int(weekday_of(day)) + 1 == day.weekday()
}

test "a date is the weekday of its month that it should be" (day: Date) {
  nth = Rule { anchor: :nth_in_month((day.day + 6) / 7, weekday_of(day), day.month) }
  last = Rule { anchor: :last_in_month(weekday_of(day), day.month) }
  expect falls(nth, day.year) == "{day}"
  expect (falls(last, day.year) == "{day}")
    == (day.day + 7 > time.days_in_month(day.year, day.month))
}

expect falls(Rule { anchor: :yearly(2, 29) }, 2100) == "never"
expect falls(Rule { anchor: :nth_in_month(5, :sunday, 2) }, 2027) == "never"

test "a span can run over the new year, even at the ends of time" (day: Date) {
  christmas = Span(Rule { anchor: :yearly(12, 25) }, Rule { anchor: :yearly(1, 5) })
  expect christmas.has(day) == ((day.month, day.day) >= (12, 25) or (day.month, day.day) <= (1, 5))
  expect christmas.has(date("0000-01-01")) and christmas.has(date("9999-12-31"))
}

test "a span whose ends cross in some years is empty in those years" {
  sunday = Rule { anchor: :yearly(12, 26), shifts: [:on_or_after(:sunday)] }
  span = Span(sunday, Rule { anchor: :yearly(12, 31) })
  expect span.has(date("2027-12-26"))
  expect not date("2022-01-01").through(date("2023-12-30")).any(day => span.has(day))
}

test "a shift is followed into other years" (day: Date, count: i16) {
  start = day.plus_days(-Int(count)) else return
  rule = Rule { anchor: :yearly(start.month, start.day), shifts: [:days(count)] }
  expect Span(rule, rule).has(day) and rule.falls_on(day)
}
