// Reads the phrases with which a calendar gives dates, such as "46 days before Easter".
import time { Date }
import ./dates { Anchor, Rule, Shift, Span, Week, Weekday, When }

pub table BadPhrase | advice: Str {
  unknown           | "write a date such as December 25, 46 days before Easter or every Sunday"
  uneven_span       | "either both ends of a span have a year, or neither does"
  backward_span     | "this span ends before it starts"
  missing_end       | "a span has to start and end on days that come every year"
}

// No two dates are further apart than this many days.
type Count = Int where 1 <= it <= 3_652_424

const ordinal_words: [Str; 5] = ["first", "second", "third", "fourth", "fifth"]

fn read_count(word: Str) -> Count? { Count.of(try word.parse_digits(10)) }

fn read_ordinal(word: Str) -> Count? {
  if ordinal_words.find(word) is some(at) { return at + 1 }
  for ending in ["st", "nd", "rd", "th"] {
    if word.strip_suffix(ending) is some(digits) { return read_count(digits) }
  }

  none
}

fn read_month(word: Str) -> time.Month? {
  1 + try time.month_names.find_where(name => name.equals_no_case_ascii(word))
}

fn read_yearly(month: Str, day: Str) -> Anchor? {
  leap_year = 2000
  date = try Date.of(leap_year, try read_month(month), try read_count(day))
  :yearly(date.month, date.day)
}

fn read_anchor(words: [Str]) -> Anchor? {
  match words {
    ["easter"] => :easter
    ["orthodox", "easter"] => :orthodox_easter
    [date] => :once(try Date.parse(date))
    [first, second] => read_yearly(first, second) else read_yearly(second, first)
    ["last", weekday, "in", month] =>
      :last_in_month(try Weekday.from_name(weekday), try read_month(month))
    [ordinal, weekday, "in", month] => {
      week = try Week.of(try read_ordinal(ordinal))
      :nth_in_month(week, try Weekday.from_name(weekday), try read_month(month))
    }
    else => none
  }
}

// `words` are those ahead of "before" or "after", such as "46 days" or "2nd Sunday".
fn read_shifts(words: [Str], is_after: Bool) -> List<Shift>? {
  sign = if is_after { 1 } else { -1 }
  match words {
    [count, "day" | "days"] => [:days(sign * try read_count(count))]
    [count, "week" | "weeks"] => [:days(sign * 7 * try read_count(count))]
    [weekday, "on", "or"] => [try nearest(weekday, is_after)]
    [weekday] => [:days(sign), try nearest(weekday, is_after)]
    [ordinal, weekday] => [
      :days(sign * (7 * try read_ordinal(ordinal) - 6)),
      try nearest(weekday, is_after),
    ]
    else => none
  }
}

fn nearest(word: Str, is_after: Bool) -> Shift? {
  weekday = try Weekday.from_name(word)
  if is_after { :on_or_after(weekday) } else { :on_or_before(weekday) }
}

fn read_rule(words: [Str]) -> Rule {
  var rest = words, shifts = List<Shift>()
  while rest.find_where(word => word == "before" or word == "after") is some(at) {
    // A phrase is worked out from its end, so the shifts that are read later apply first.
    shifts = (read_shifts(rest[..at], rest[at] == "after") else fail BadPhrase.unknown) + shifts
    rest = rest[at + 1..]
  }

  Rule { anchor: read_anchor(rest) else fail BadPhrase.unknown, shifts }
}

fn read_span(words: [Str]) -> Span {
  at = words.find("to") else fail BadPhrase.unknown
  (first, last) = (read_rule(words[..at]), read_rule(words[at + 1..]))
  if (first.anchor is :once(_)) != (last.anchor is :once(_)) { fail BadPhrase.uneven_span }
  if first.anchor.skips_years() or last.anchor.skips_years() { fail BadPhrase.missing_end }
  span = Span(first, last)
  if span.is_backward() { fail BadPhrase.backward_span }

  span
}

fn read_weekday(word: Str) -> Weekday { Weekday.from_name(word) else fail BadPhrase.unknown }

pub fn read_when(phrase: Str) -> When {
  lowered = phrase.lower_ascii()
  words = lowered.words().filter(word => word != "the")
  match words {
    ["every", "day"] => :every_day
    ["every", weekday] => :weekly(read_weekday(weekday))
    ["every", weekday, "from", ..] if words.has("to") =>
      :weekly_during(read_weekday(weekday), read_span(words[3..]))
    else => if words.has("to") { :during(read_span(words)) } else { :on(read_rule(words)) }
  }
}
