import ./fixtures { occasion, read_calendar }
import ./observance

// Returns the names that get a warning on Maundy Thursday, of texts that each say one word.
fn warned(order: Str, names: [Str], more_texts: Str = "", day: Str = "2027-03-25") -> List<Text> {
  calendar = read_calendar()
  steps = script.read_order(File { name: "order", contents: order }, calendar)
  contents = names.map(name => "@text {name}\nword\n").join("") + more_texts
  library = Library.read([File { name: "texts", contents }], calendar)
  reasons = expand.write_out(steps, library, occasion(day)).reasons
  warnings(reasons, steps, [], library, calendar)
    .map(warning => "{warning.cut_text("this text: ").1 else panic("a warning names its text")}")
}

test "a text is reported once if it has the words of a name that any kind of slot passed over" {
  name = "For \{{each("day", "kind", "season")}} (old)"
  slot = each("@use {name} | Usual", "@optional {name}", "@refrain {name} | Usual\nverse\n@end")
  names = ["for  X (OLD)", "For (old)", "For X", "Form X (old)", "For Y (old)", "Usual"]
  expect warned("{slot}\n{slot}", names) == ["for  X (OLD)", "For Y (old)"]
  expect warned("@use Inner", names, "@text Inner\nword\n{slot}") == ["for  X (OLD)", "For Y (old)"]
}

test "a name has a slot's words if punctuation takes the place of the spaces beside its blank" {
  names = ["For(X)Day", "For X. Day", "For X Someday", "Fore X Day", "For Day"]
  expect warned(`@optional For {day} Day`, names) == ["For(X)Day", "For X. Day"]
}

test "a season that's passed over counts, even if the next season's text is used" {
  expect warned(`@use For {season}`, ["For Lent", "For Holyweek"]) == ["For Holyweek"]
}

test "nothing is reported unless words and one day, kind or season were passed over" {
  order = each(
    `@optional {day}`,
    `@optional For {weekday} | For {date} | For {long date} | For Y`,
    `@optional For {day} {season}`,
    `@use Usual | For {day}`,
    `@use For Maundy Thursday | Usual | For {day}`,
    `@show For {day}`,
    "@if weekday is Sunday\n@optional For \{day}\n@end",
  )
  expect warned(order, ["For X", "For X Y", "Usual"]).is_empty()
  expect warned(`@optional For {day}`, ["For X"], day: "2027-07-01").is_empty()
}

test "a slot counts wherever it is, but a @show isn't one" {
  slot = each("@use For X", "@optional A | for x", "@refrain For X\nverse\n@end")
  hidden = each(slot, "@refrain A\n{slot}\n@end", "@if day is Dedication\n@else\n{slot}\n@end")
  order = "@optional For \{day}\n"
  expect warned("{order}@if weekday is Sunday\n{hidden}\n@end", ["For X"]).is_empty()
  expect warned(order, ["For X"], "@text Unused\n{hidden}").is_empty()
  expect warned("{order}@show For X", ["For X"]) == ["For X"]
}

test "a slot that could cite a text names it" {
  slot = each("@use", "@optional")
  order = "@optional For \{day}\n@if weekday is Sunday\n{slot} For X : 1-3 | For \{kind}:2\n"
    + "@refrain For Y:1\n@use For Z:1ff\n@end\n@end"
  names = ["For X", "For Apostles", "For Apostles:2", "For Apostles:3", "For Y", "For Z"]
  expect warned(order, names) == ["For Apostles:3", "For Z"]
}

test "a fallback with a list is passed over both with the list and without it" {
  names = ["For Apostles", "For X (old)", "For X (old):1", "For Saint Andrew (old)"]
  expect warned(`@optional For {day} (old):1`, names) == ["For X (old)", "For X (old):1"]
}

test "a blank can be any value of its own fact, and nothing else" {
  for (blank, named, misnamed) in [
    ("day", "saint  ANDREW", "Saint Andrews"),
    ("day", "Dedication", "Apostles"),
    ("kind", "Apostles", "Seasons"),
    ("season", "Holy Week", "Holy"),
    ("weekday", "Monday", "Mon"),
    ("date", "2028-02-29", "2027-02-29"),
    ("long date", "Sunday, March 28, 2027", "Monday, March 28, 2027"),
    ("long date", "Friday, May 1, 2026", "Friday, May 01, 2026"),
  ] {
    order = "@optional For \{day}\n@optional For \{{blank}}"
    expect warned(order, ["For {named}", "For {misnamed}"]) == ["For {misnamed}"]
  }
}

// Each part of a slot's name, with all that it can stand for among the words below.
table Part | written: Str | values: Str {
  day      | `{day}`      | "Maundy Thursday,Saint Andrew"
  kind     | `{kind}`     | "Apostles"
  season   | `{season}`   | "Lent"
  weekday  | `{weekday}`  | "Thursday"
  maundy   | "Maundy"     | "Maundy"
}

table Word | text: Str {
  maundy   | "Maundy"
  thursday | "Thursday"
  andrew   | "Saint Andrew"
  apostles | "Apostles"
  lent     | "Lent"
}

type Parts = List<Part> where 1 <= it.size <= 3
type Words = List<Word> where 1 <= it.size <= 3

test "a text is reported just when it's not among all the names that the slots could make" (
  slots: List<Parts>,
  texts: List<Words>,
) {
  var order = "@optional For \{season}\n", possible: List<Text> = ["For Lent"]
  for parts in slots {
    order.add("@if day is Dedication\n@use For {parts.map(part => part.written).join(" ")}\n@end\n")
    var made: List<Text> = ["For"]
    for part in parts {
      made = made.flat_map(name => part.values.split(',').map(value => "{name} {value}"))
    }

    possible.append(made)
  }

  names = Set.of(texts.map(words => "For {words.map(word => word.text).join(" ")}")).keys()
  expect warned(order, names.map(name => name[..])) == names.filter(name => not possible.has(name))
}

// Some of these begin or end with punctuation, which takes away the space beside it.
table Piece | written: Str  | values: Str {
  season    | `{season}`    | "Lent|(Old) Lent|Lent, etc."
  long_date | `{long date}` | "Thursday, March 25, 2027"
  word      | "Lent"        | "Lent"
  bracket   | "(Old)"       | "(Old)"
  comma     | ","           | ","
  space     | " "           | " "
}

type Pieces = List<Piece> where it.size <= 4

test "a text is reported just when a slot can't find it, whatever the spaces and punctuation" (
  slot: Pieces,
  other: Pieces,
) {
  seasons = Piece.season.values.split('|').map(season => "{season}: every day\n").join("")
  calendar = read_calendar("[Seasons]\n{seasons}Unsupplied: every day", "")
  today = observance.decide(calendar, fixtures.date("2027-03-25"))
  slot_line = "@optional For {slot.map(piece => piece.written).join("")}"
  finder = script.read_order(File { name: "order", contents: slot_line }, calendar)
  order = script.read_order(File { name: "order", contents: `@optional For {season}` }, calendar)
  for pieces in [slot, other] {
    var names: List<Text> = ["For "]
    for piece in pieces {
      names = names.flat_map(name => piece.values.split('|').map(value => "{name}{value}"))
    }

    for name in names.filter(name => name.trim() != "For") {
      library = Library.read([File { name: "texts", contents: "@text {name}\nword" }], calendar)
      reasons = expand.write_out(order, library, today).reasons
      is_found = not expand.write_out(order + finder, library, today).paragraphs.is_empty()
      expect warnings(reasons, order + finder, [], library, calendar).is_empty() == is_found
    }
  }
}
