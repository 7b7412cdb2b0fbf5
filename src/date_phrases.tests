import ./fixtures { date }

// Lists the days of 2027 that a phrase covers, as MM-DD.
fn in_2027(phrase: Str) -> Text {
  when = read_when(phrase)
  days = date("2027-01-01").through(date("2027-12-31")).filter(day => when.has(day))
  days.map(day => "{day.month.zero_pad(2)}-{day.day.zero_pad(2)}").join(" ")
}

test "single days" {
  expect in_2027("December 25") == "12-25"
  expect in_2027("25  DECEMBER") == "12-25"
  expect in_2027("February 29") == ""
  expect in_2027("2027-10-11") == "10-11"
  expect in_2027("2026-10-11") == ""
  expect in_2027("Orthodox Easter") == "05-02"
  expect in_2027("fourth Thursday in November") == "11-25"
  expect in_2027("the last Sunday in October") == "10-31"
}

test "days that are counted from others" {
  expect in_2027("46 days before Easter") == "02-10"
  expect in_2027("7 weeks after Easter") == "05-16"
  expect in_2027("4th Sunday before December 25") == "11-28"
  expect in_2027("second Sunday after Easter") == "04-11"
  expect in_2027("1 day after the Sunday before December 25") == "12-20"
  expect in_2027("Sunday on or before January 1") == "12-26"
}

test "\"after\" and \"before\" leave out the day itself, unless they say \"on or\"" {
  expect in_2027("Sunday after Easter") == "04-04"
  expect in_2027("Sunday before Easter") == "03-21"
  expect in_2027("Sunday on or after Easter") == "03-28"
  expect in_2027("Sunday on or before Easter") == "03-28"
}

test "spans" {
  expect in_2027("December 30 to January 2") == "01-01 01-02 12-30 12-31"
  expect in_2027("2026-12-30 to 2027-01-02") == "01-01 01-02"
  expect in_2027("every Sunday from November 27 to December 24") == "11-28 12-05 12-12 12-19"
  expect in_2027("every Friday").words().count() == 53
  expect in_2027("every day").words().count() == 365
}

test "a phrase that could be misread is refused" {
  expect read_when("2027-01-01 to March 1") fails :uneven_span
  expect read_when("2027-03-01 to 2027-01-01") fails :backward_span
  expect read_when("December 1 to February 29") fails :missing_end
  expect read_when(
    each(
      "",
      "February 30",
      "Sunday",
      "every Sundy",
      "sixth Sunday in May",
      "0 days after Easter",
      "9999999999999999999 days after Easter",
      "after Easter",
      "every Sunday from Easter",
      "Easter to",
    )
  ) fails :unknown
}

test "no jumble of words causes a panic" (picks: List<u8>, day: Date) {
  words = "every day Sunday from to before after on or in last 2nd 29 February Easter weeks".words()
    .list()
  when = read_when(picks.map(pick => words[Int(pick) % words.size]).join(" ")) catch _ { return }
  _ = when.has(day)
}
