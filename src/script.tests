import ./fixtures { read_calendar }

fn file(contents: Str) -> File { File { name: "a", contents } }

// Describes the steps of an order, or the mistake in it.
fn outline(order: Str) -> Text {
  steps = read_order(file(order), read_calendar()) catch e { return "{e}" }
  steps
    .map(step => match step {
      :print(role, line) => "{role.name}:{line.text}"
      :end_paragraph => "/"
      :use(slot) => "use:{slot.fallbacks.map(name => name.written).join(",")}"
      else => "other"
    })
    .join(" ")
}

test "a mark gives a line its role" {
  expect outline("# A\n! B\nC\n\n> D\n>\n@USE E | F")
    == "heading:A instruction:B spoken:C / response:D / use:E,F"
}

test "words that look like notation can be printed" {
  expect outline("[Alleluia] | \{day}") == `spoken:[Alleluia] | {day}`
  expect outline("\\@use A\n\\// B\n\\#3\n> # C")
    == "spoken:@use A spoken:// B spoken:#3 response:# C"
}

test "mistyped notation is refused, and not printed" {
  expect outline("@uses A") == "a:1: @uses has no meaning here"
  expect outline(each("@use", "@use A |")) == "a:1: a name is missing"
  expect outline(">Amen").starts_with("a:1: put a space after the >")
}

fn library_mistake(texts: Str) -> Text {
  _ = Library.read([file(texts)], read_calendar()) catch e { return "{e}" }
  "no mistake"
}

test "a text runs to the next one, and is found however its name is capitalized" {
  library = Library.read([file("\n@text One\nA\nB\n@text Two\nC"), file("")], read_calendar())
  expect library.get("ONE")?.steps.size == 2
  expect library.get("two")?.place.line == 5
  expect library.get("three") is none
}

test "every text has one name and some words" {
  expect library_mistake("\nstray\n@text A\nB").starts_with("a:2: a line such as @text")
  expect library_mistake("@text\nB") == "a:1: a name is missing"
  expect library_mistake("@text A\n\n@text B\nC") == `a:1: "A" has no words`
  expect library_mistake("@text A\nB\n@text a\nC") == `a:3: "a" is already supplied at a:1`
}

test "every @if has its own @end" {
  expect outline("@if season is Lent\nA") == "a:1: this has no @end"
  expect outline(each("@end", "@else")) == "a:1: there's nothing for this to close"
  expect outline("@if season is Lent\n@else\n@else\n@end")
    == "a:3: expected just @end, to close a:1"
  expect outline("@if season is Lent\n@end Amen") == "a:2: expected just @end, to close a:1"
  expect outline("@if season is Lent\n@else Amen\n@end").starts_with("a:2: write @else alone")
  expect library_mistake("@text A\n@if season is Lent\n@text B\n@end") == "a:2: this has no @end"
}

test "a mistyped condition is refused" {
  fact = each("day", "kind", "season", "weekday", "date")
  expect outline("@if {fact} is not Lnet\n@end") == "a:1: there's no {fact} called \"Lnet\""
  expect outline("@if kind is Saint Andrew\n@end") == `a:1: there's no kind called "Saint Andrew"`
  expect outline("@if day is Lent\n@end") == `a:1: there's no day called "Lent"`
  expect outline("@if color is red\n@end").starts_with("a:1: a condition is about")
  expect outline("@if Lent\n@end").starts_with("a:1: write a condition such as")
}
