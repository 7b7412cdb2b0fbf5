import ./calendar { Rank }
import ./fixtures { date, read_calendar }

fn kept_on(day: Str, preferred: Str? = none) -> Text {
  decide(read_calendar(), date(day), preferred).kept?.name else "nothing"
}

expect kept_on("2027-07-01") == "nothing"
expect kept_on("2026-03-25") == "Annunciation"
expect kept_on("2027-03-25") == "Maundy Thursday"

test "a tie stands until one of the tied days is preferred" {
  expect kept_on("2027-11-30") fails Tie { .. }
  expect kept_on("2027-11-30", "SAINT ANDREW") == "Saint Andrew"
  expect kept_on("2027-11-30", "Annunciation") fails NotEligible { .. }
}

test "a preference can't overrule the ranking" {
  expect kept_on("2027-03-25", "Annunciation") fails NotEligible { .. }
}

test "the order of the calendar doesn't matter, and nor does a tie lower down" {
  levels = each([1, 2, 2], [2, 1, 2], [2, 2, 1])
  days = levels.map(level => Day { name: "{level}", kind: "", rank: Rank { level, title: "" } })
  expect choose(days, none)?.name == "1"
}
