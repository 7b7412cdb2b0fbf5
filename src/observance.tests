import ./calendar { Rank }
import ./fixtures { date, read_calendar }

fn kept_on(day: Str, preferred: Str? = none) -> Text {
  decide(read_calendar(), date(day), preferred).kept?.name else "nothing"
}

expect kept_on("2027-07-01") == "nothing"
expect kept_on("2026-03-25") == "Annunciation"
expect kept_on("2027-03-25") == "Maundy Thursday"

test "a tie stands until one of the tied days is preferred" {
  expect kept_on("2027-11-30") fails Tie { .. }
  expect kept_on("2027-11-30", "SAINT ANDREW") == "Saint Andrew"
  expect kept_on("2027-11-30", "Annunciation") fails NotEligible { .. }
}

test "a preference can't overrule the ranking" {
  expect kept_on("2027-03-25", "Annunciation") fails NotEligible { .. }
}

test "the order of the calendar doesn't matter, and nor does a tie lower down" {
  levels = each([1, 2, 2], [2, 1, 2], [2, 2, 1])
  days = levels.map(level => Day { name: "{level}", kind: "", rank: Rank { level, title: "" } })
  expect choose(days, none)?.name == "1"
}

// With so few levels and dates, days often coincide and tie.
type Level = Int where 1 <= it <= 4
data Listed { level: Level, in_may: Bool, on_sunday: Bool, is_apostle: Bool }

test "any calendar and ranking give the day that reading them by eye would" (days: List<Listed>) {
  var calendar = "[Seasons]\nDay 0: every day\n", ranking = "// highest first\n"
  for number, day in days {
    first = if day.in_may { "May 2" } else { "May 3" }
    second = if day.on_sunday { "every Sunday" } else { "2026-05-02" }
    calendar.add(
      "[{if day.is_apostle { "Apostles" } else { "Feasts" }}]\nDay {number}: {first}; {second}\n"
    )
  }

  for level in 1..=4 {
    ranking.add("\n[Class {level}]\n")
    for number, day in reverse days {
      if day.level == level { ranking.add("DAY  {number}\n") }
    }
  }

  // May 2, 2027 is a Sunday.
  var falling = List<Day>()
  for number, day in days {
    if not (day.in_may or day.on_sunday) { continue }
    kind = if day.is_apostle { "Apostles" } else { "Feasts" }
    falling.push(Day {
      name: "Day {number}",
      kind,
      rank: Rank { level: day.level, title: "Class {day.level}" },
    })
  }

  best = falling.filter(day => falling.all(other => other.rank.level >= day.rank.level))
  (read, sunday) = (read_calendar(calendar, ranking), date("2027-05-02"))
  if best.size > 1 {
    expect decide(read, sunday) fails Tie { days: best }
  } else {
    expect decide(read, sunday)
      == Occasion { date: sunday, seasons: ["Day 0"], days: falling, kept: best.first() }
  }

  for day in falling {
    if best.has(day) {
      expect decide(read, sunday, day.name.lower_ascii()).kept == day
    } else {
      expect decide(read, sunday, day.name) fails NotEligible { .. }
    }
  }
}
