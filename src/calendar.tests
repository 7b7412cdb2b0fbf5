import ./fixtures { date, read_calendar }

test "a date has every season and day that falls on it" {
  calendar = read_calendar()
  expect calendar.seasons_on(date("2027-03-25")) == ["Holy Week", "Lent"]
  expect calendar.days_on(date("2027-03-25")) == [
    Day { name: "Maundy Thursday", kind: "Feasts", rank: Rank { level: 1, title: "Great days" } },
    Day { name: "Annunciation", kind: "Feasts", rank: Rank { level: 2, title: "Holy days" } },
  ]
  expect calendar.days_on(date("2027-11-30")).map(day => day.kind) == ["Feasts", "Apostles"]
  expect calendar.days_on(date("2027-07-01")).is_empty()
}

test "a name may have a colon in it" {
  calendar = read_calendar("[Days]\nAdvent: First Sunday: May 1", "[High]\nAdvent: First Sunday")
  expect calendar.days_on(date("2027-05-01")).map(day => day.name) == ["Advent: First Sunday"]
}

fn mistake(days: Str, ranks: Str) -> Text {
  _ = read_calendar(days, ranks) catch e { return "{e}" }
  "no mistake"
}

test "every day is ranked exactly once" {
  expect mistake("[Days]\nA: May 1", "") == `calendar.txt:2: "A" has no place in ranking.txt`
  expect mistake("", "[High]\nA") == `ranking.txt:2: "A" isn't a day in calendar.txt`
  expect mistake("[Days]\nA: May 1", "[High]\nA\n[Low]\na")
    == `ranking.txt:4: "a" is already ranked at ranking.txt:2`
}

test "a rank can't be in two places, though a kind can" {
  days = "[Days]\nA: May 1\n[Other]\nB: May 2\n[Days]\nC: May 1"
  expect mistake(days, "[High]\nA\nC\n[Low]\nB") == "no mistake"
  expect mistake(days, "[High]\nA\n[Low]\nB\n[high]\nC")
    == "ranking.txt:6: [high] is there twice: put its days together"
}

test "a season and a day may share a name, but two days may not" {
  expect mistake("[Seasons]\nA: May 1\n[Days]\nA: May 1", "[High]\nA") == "no mistake"
  expect mistake("[Days]\nA: May 1\na: May 2", "[High]\nA").contains(`:3: "a" is listed twice`)
}

test "a line that can't be read is pointed out" {
  expect mistake("A: May 1", "") == "calendar.txt:1: a heading in [brackets] has to come first"
  expect mistake("[ ]", "") == "calendar.txt:1: this heading is empty"
  expect mistake("[Days]\n{each("A May 1", ": May 1")}", "").contains(":2: write a name, a colon")
  expect mistake("[Seasons]\nA: May 1; May 32", "").contains(`:2: "May 32" can't be used`)
}
