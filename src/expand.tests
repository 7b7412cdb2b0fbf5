import ./fixtures { service }
import ./source { File }

// Returns the paragraphs with " / " between them, or else the mistake.
fn written(order: Str, texts: Str = "", day: Str = "2027-03-25") -> Text {
  paragraphs = service(order, texts, day).paragraphs catch e { return "{e}" }
  paragraphs
    .map(paragraph => {
      words = paragraph.lines.map(line => line.text).join(" ")
      if paragraph.role.mark is some(mark) { "{mark} {words}" } else { words }
    })
    .join(" / ")
}

test "a paragraph ends at a blank line, a change of role or a text" {
  expect written("a\nb\n\nc\n> d\n> e\nf\n@use T\nh", "@text T\ng") == "a b / c / > d e / f / g / h"
}

test "a slot takes the first fallback that's supplied" {
  order = `@use For {day} | For {kind} | For {season} | Usual`
  texts = "@text Usual\nusual\n@text For Lent\nlent\n@text For Holy Week\nholy\n"
    + "@text For Apostles\napostle\n@text For Maundy Thursday\nmaundy"
  expect written(order, texts, "2027-03-25") == "maundy"
  expect written(order, texts, "2026-11-30") == "apostle"
  expect written(order, texts, "2027-03-24") == "holy"
  expect written(order, texts, "2026-03-25") == "lent"
  expect written(order, texts, "2027-07-01") == "usual"
}

test "a mark still counts after a character that can't be seen" {
  unseen = each("\u{feff}", "\u{200b}", "\u{200f}")
  expect written("@use B | C", "@text A\na\n{unseen}@text B\nb\n@text C\nc") == "b"
  expect written("a\n{unseen}> Amen\n{unseen}// private") == "a / > Amen"
}

test "indentation isn't kept, even behind a character that can't be seen" {
  expect written("{"\u{200e} \u{200e}".repeat(31)}a") == "{"\u{200e}".repeat(62)}a"
}

test "a slot that nothing fills is a mistake, unless it's optional" {
  expect written(`@use For {day} | B`, day: "2027-07-01")
    == `order:1: nothing fills this slot: "For {day}" doesn't apply on this date; "B" isn't supplied`
  expect written("a\n@optional B\n@optional C", "@text C\nc") == "a / c"
}

test "a text that prints nothing doesn't fill a slot, and isn't passed over either" {
  body = each(
    "@optional Nothing",
    "@if weekday is Sunday\na\n@end",
    `@show {kind}`,
    ">",
    "> \u{200b}",
    `\`,
  )
  texts = "@text A\n{body}\n@text B\nb"
  required = each("@use A | B", "@refrain A | B\nverse\n@end")
  expect written("before\n{required}\nafter", texts, "2027-07-01")
    == `order:2: nothing fills this slot: "A", at texts:1, prints nothing on this date`
  expect written("before\n@optional A | B", texts, "2027-07-01") == "before"
}

test "references inside texts are written out too, every time" {
  expect written("@use A\n@use B", "@text A\na\n@use B\n@text B\n> b") == "a / > b / > b"
  expect written("@optional A", "@text A\n@use B").starts_with("texts:2: nothing fills this slot")
}

test "texts that refer to each other in a circle are refused" {
  expect written("@use A", "@text A\n@use B\n@text B\n@use C\n@text C\n@use b")
    == "texts:6: a text uses itself: B > C > B"
}

test "@show makes a heading of the first name that applies" {
  expect written("# a\n@show \{day} | \{season}\n# b") == "# a / # Maundy Thursday / # b"
  expect written(`@show {day} | {season}`, day: "2027-03-24") == "# Holy Week"
  expect written(`@show {day}`, day: "2027-03-24") == ""
}

test "only the first branch that holds is followed" {
  order = "@if season is Holy Week\na\n@else if season is Lent\nb\n@else\nc\n@end"
  expect written(order, day: "2027-03-25") == "a"
  expect written(order, day: "2027-03-01") == "b"
  expect written(order, day: "2027-07-01") == "c"
}

test "conditions are about the day that's kept, and not one that it outranks" {
  for (condition, holds) in [
    ("day is Maundy Thursday", true),
    ("day is Annunciation", false),
    ("kind is Apostles | feasts", true),
    ("season is Lent", true),
    ("season is not Lent", false),
    ("weekday is not Sunday | Thursday", false),
    ("date is 2027-03-25", true),
  ] {
    expect written("@if {condition}\nyes\n@end") == if holds { "yes" } else { "" }
  }

  expect written("@if day is not Annunciation\nyes\n@end", day: "2027-07-01") == "yes"
}

test "conditions nest, don't split a paragraph, and excuse the slots that they skip" {
  order = "a\n@if season is Lent\n@if weekday is Sunday\n@use X\n@end\nb\n@end\nc"
  expect written(order) == "a b c"
}

fn with_refrain(verses: Str, refrain: Str = "R") -> Text {
  written("@refrain R\n{verses}\n@end", "@text R\n{refrain}\n@text Psalm\np\n\nq\n@text S\nS")
}

table Optional | written: Str {
  missing      | "@optional Missing"
  inapplicable | `@optional For {day}`
  cited        | "@optional Missing:1"
  empty        | "@optional Empty"
}

type Piece = words(is_response: Bool) | optional(Optional) | condition(holds: Bool, List<Piece>)

// Returns the pieces as they're typed, and what the date reaches of them with a blank line for each
// slot.
fn typed_and_plain(pieces: [Piece]) -> (Text, Text) {
  var typed = "", plain = ""
  for piece in pieces {
    match piece {
      :words(is_response) => {
        line = if is_response { "> w\n" } else { "w\n" }
        typed.add(line)
        plain.add(line)
      }
      :optional(slot) => {
        typed.add("{slot.written}\n")
        plain.add("\n")
      }
      :condition(holds, inside) => {
        both = typed_and_plain(inside)
        typed.add("@if weekday is {if holds { "Thursday" } else { "Sunday" }}\n{both.0}@end\n")
        if holds { plain.add(both.1) }
      }
    }
  }

  (typed, plain)
}

test "an @optional that prints nothing parts lines as a blank one does, and a condition doesn't" (
  pieces: List<Piece>,
) {
  (typed, plain) = typed_and_plain([Piece.words(false)] + pieces + [Piece.words(false)])
  texts = "@text R\nR\n@text Empty\n@show \{day}\n@text Typed\n{typed}@text Plain\n{plain}"
  day = "2027-07-01"
  expect written(typed, texts, day) == written(plain, texts, day)
  expect written("@refrain R\n@use Typed\n@end", texts, day)
    == written("@refrain R\n@use Plain\n@end", texts, day)
}

test "a refrain follows every verse, as a response" {
  expect with_refrain("a\nb\n\nc") == "a b / > R / c / > R"
  expect with_refrain("a\n\u{200b}\nb") == "a / > R / b / > R"
  expect with_refrain("@use Psalm") == "p / > R / q / > R"
  expect with_refrain("> a\n\n> b") == "> a / > R / > b / > R"
  expect written("a\n@refrain R\nb\n@end\n> c", "@text R\nR") == "a / b / > R / > c"
}

test "a refrain doesn't follow a heading or an instruction, or part a prompt from its response" {
  expect with_refrain("# h\n! i\na\n! j") == "# h / ! i / a / > R / ! j"
  expect with_refrain("a\n! i\n> b\n\n> c\nd") == "a / ! i / > b / > c / > R / d / > R"
  expect with_refrain("a\n# h\n> b") == "a / > R / # h / > b / > R"
}

test "a refrain can have a prompt of its own, or be inside another" {
  expect with_refrain("a\n\nb", "R\n> Amen") == "a / R / > Amen / b / R / > Amen"
  expect with_refrain("@refrain S\na\n\nb\n@end") == "a / > S / > R / b / > S / > R"
}

test "a refrain has to be supplied and closed" {
  expect written("@refrain R\na\n@end").starts_with("order:1: nothing fills this slot")
  expect written("@refrain R\na", "@text R\nR") == "order:1: this has no @end"
}

test "a refrain is never dropped for want of a verse, unless all that it covers is left out" {
  expect with_refrain(each("", "# h", "! The choir sings the verses."))
    .starts_with("order:1: this refrain has no verse to follow")
  expect with_refrain(each("@optional Nothing", "@if weekday is Sunday\na\n@end")) == ""
}

const two_verses = "@verse 1\na\n@verse 2\nb\n"

test "a list follows the last colon of a fallback, and anything else is part of the name" {
  texts = "@text P\n{two_verses}@text P: old\n@verse 1\nold\n@text Other\nother"
  expect written(each("@use P : 2", "@optional Q:1 | p:2 | Other"), texts) == "b"
  expect written("@use P: old:1", texts) == "old"
  expect written("@use {each("P:1ff", "P:", "Q:1")} | Other", texts) == "other"
  expect written("@use Q:1-2") == `order:1: nothing fills this slot: "Q:1-2" isn't supplied`
  expect written("@show P:1", texts) == "# P:1"
  expect written("@use Other:1 | P", texts).starts_with("order:1: the list 1 asks for verse 1,")
}

test "a heading goes with the verse whose mark is above it" {
  texts = "@text P\n@verse 1\n# Aleph\na\n@verse 9\n# Beth\nb\n# Gimel\n@verse 17\nc"
  expect written("@use P:9", texts) == "# Beth / b / # Gimel"
}

test "each season is tried with its list and without, before the next" {
  texts = "@text Lent:2\nlent\n@text Holy Week\n{two_verses}"
  expect written(`@use {season}:2`, texts) == "b"
  expect written(`@use {season}:2`, texts, "2027-03-01") == "lent"
}

test "a blank's value is never a list" {
  calendar = fixtures.read_calendar("[Seasons]\n1: every day\nP:1: every day", "")
  order = File { name: "order", contents: `@optional P:{season} | {season} | P:{season}-2` }
  library = Library.read([File { name: "texts", contents: "@text P\n{two_verses}" }], calendar)
  occasion = observance.decide(calendar, fixtures.date("2027-07-01"))
  expect occasion.seasons == ["1", "P:1"]
  expect write_out(script.read_order(order, calendar), library, occasion).paragraphs.is_empty()
}

test "only the chosen text's own marks count, and it still can't use itself" {
  texts = "@text A\n@verse 2\n@use B\n@verse 3\n@use A:2\n@text B\n{two_verses}"
  expect written("@use A:2", texts) == "a b"
  expect written("@use A:1", texts).starts_with("order:1: the list 1 asks for verse 1,")
  expect written("@use A:3", texts) == "texts:5: a text uses itself: A > A"
}

test "a verse that's left out parts its neighbors if it did in the whole text, or has a slot" {
  for (middle, printed) in [
    ("x", "a c"),
    ("x\n\ny", "a / c"),
    ("> x", "a / c"),
    ("! x\ny", "a / c"),
    ("@if season is Lent\n> x\n@end", "a / c"),
    ("@if season is not Lent\n> x\n@use X\n@else\nx\n@end", "a c"),
    (`@show {day}`, "a / c"),
    ("@optional X", "a / c"),
    ("@use X", "a / c"),
    ("@refrain X\nx\n@end", "a / c"),
  ] {
    texts = "@text P\n@verse 1\na\n@verse 2\n{middle}\n@verse 3\nc"
    expect written("@use P:1, 3", texts) == printed
    expect service("@use P:1, 3", texts).reasons.size == 1
  }

  texts = "@text P\n@verse 1\na\n@verse 2\n@show \{day}\n@verse 3\nc"
  expect written("@use P:1, 3", texts, "2027-07-01") == "a c"
}

test "a refrain is left out with its verses, even if a heading under it is printed" {
  heading = each("", "# h\n")
  verse = each("b", "@if season is not Lent\nb\n@end", "@use X")
  covered = each("@verse 2\n{verse}", "@refrain R\n@verse 2\n{verse}\n@end")
  texts = "@text R\nR\n@text P\n@verse 1\na\n@always\n@refrain R\n{heading}{covered}\n@end"
  expect written("@use P:1", texts) == if heading == "" { "a" } else { "a / # h" }
}

test "a refrain follows the verses that are printed, even if it begins in one that isn't" {
  texts = "@text R\nR\n@text P\n@verse 1\n@refrain R\na\n\n@verse 2\nb\n@end\n@verse 3\nc"
  expect written("@use P:2", texts) == "b / > R"
  expect written("@use P:3", texts) == "c"
  expect service("@use P:3", texts).reasons.size == 1
}

test "whether a text prints nothing, or lacks its words, goes by the verses that are cited" {
  verses = "@verse 1\n@optional X\n@verse 2\n! Silence.\n@verse 3\nc"
  expect written("@use P:1", "@text P\n{verses}").ends_with("prints nothing on this date")
  expect service("@use P:1", "@text P\n# h\n{verses}").warnings.size == 1
  expect service("@use P:2", "@text P\n# h\n{verses}").warnings.is_empty()
}

test "a refrain with a list gets those verses without the text's other lines or its refrains" {
  for (body, refrain) in [
    ("# h\n@verse 1\na\n@verse 2\nb\n@always\nGloria\n@use X\n@show \{day}", "> a b"),
    ("@refrain X\n@verse 1\na\n\n@verse 2\nb\n@end", "> a / > b"),
    ("@verse 1\n@refrain P:1\na\n@end\n@verse 2\nb", "> a / > b"),
    ("@verse 1\na\n@verse 2\n@if season is Lent\n@refrain X\nb\n@end\n@end", "> a / > b"),
    ("@verse 1\na\n@always\n! i\n@verse 2\n> b", "a / > b"),
  ] {
    order = "@refrain P:1-2\nv\n@end"
    expect written(order, "@text P\n{body}") == "v / {refrain}"
    expect service(order, "@text P\n{body}").reasons
      .all(reason => reason.depth == 0 or reason.outcome is :tested(_, _))
  }
}

test "a refrain that's supplied under its whole name is used whole" {
  expect written("@refrain P:1\nv\n@end", "@text P:1\n# h\n{two_verses}") == "v / # h / > a b"
}
