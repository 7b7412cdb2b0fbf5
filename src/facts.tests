import ./fixtures { occasion }
import ./source { Place }

fn names(written: Str, day: Str) -> List<Text> {
  line = Line { place: Place { file: "a", line: 1 }, text: written }
  pattern = Pattern.read(written, line) catch e { return [e.problem] }
  pattern.names(occasion(day))
}

test "blanks are filled in for the day that's kept" {
  expect names("Collect", "2027-03-25") == ["Collect"]
  expect names(`Collect for {Day}.`, "2027-03-25") == ["Collect for Maundy Thursday."]
  expect names(`{kind}, {date}`, "2026-11-30") == ["Apostles, 2026-11-30"]
  expect names(`{long date}`, "2027-03-25") == ["Thursday, March 25, 2027"]
}

test "there's a name for each season, and none if a fact is lacking" {
  expect names(`{weekday} in {season}`, "2027-03-25")
    == ["Thursday in Holy Week", "Thursday in Lent"]
  expect names(each(`{day}`, `{kind}`, `{weekday} in {season}`), "2027-07-01").is_empty()
}

test "a mistyped blank is refused" {
  expect names(`{saeson}`, "2027-07-01")[0].starts_with(`{saeson} isn't one of {day}, {kind}`)
  expect names(`{day`, "2027-07-01") == [`a { has no } after it`]
  expect names(`day}`, "2027-07-01") == [`a } has no { before it`]
}
