import ./facts { Fact }
import ./fixtures { service }
import ./layout
import ./paper { Format }
import ./source { File }

fn warned(order: Str, texts: Str = "") -> List<Text> {
  warnings(service(order, texts).paragraphs, Books.read(File { name: "books", contents: "BCP" }))
}

test "page numbers, cues and texts that trail off are spotted" {
  line = each(
    "! Turn to page 12.",
    "# Creed (p.53)",
    "> Glory be, &c.",
    "Our Father, etc.",
    "(Refrain)",
    "! Repeat the antiphon.",
    "! Continue as above",
  )
  expect warned(line).size == 1
}

test "a hymn, a verse or a book that the reader is sent to is spotted, in any role" {
  line = each(
    "See Hymn 345",
    "Repeat verse 1",
    "Repeat the first verse.",
    "Turn to Psalm 23.",
    "(see John 3:16)",
    "Go back to v. 2",
    "See the insert.",
    "Sing the refrain after each verse.",
    "Hymn #345",
  )
  expect warned("{each("", "> ", "! ", "# ")}{line}").size == 1
}

test "a number is spotted as hymn boards and prayer books write it" {
  expect warned(each("! Hymn No. 345", "! Hymns 12 and 14", "! The Creed, p12", "! Page xii")).size
    == 1
}

test "a page or a hymn is spotted however its noun and number are put together" {
  noun = each("page", "Pages", "p", "pp", "pg", "Hymn", "HYMNS")
  between = each(" ", ". ", ".", " #", ": ", " No. ", " nos ", " number ", " Numbers ")
  number = each("7", "345a", "12–14", "xii", "IV")
  expect warned("{each("! ", "# ")}The Creed ({noun}{each("{between}{number}", "12")})").size == 1
}

test "a blank that's printed and not filled is spotted" {
  expect warned(each(`# {day}`, `We give thanks on this { Long Date }.`)).size == 1
  expect warned("{each(Role.all).mark else ""} On \{{each(Fact.all).word}}, we pray.").size == 1
  expect warned(`We pray for {names}.`).is_empty()
}

test "a cue is spotted at the end of a line, or in brackets" {
  cue = each("(Refrain)", "[chorus].", "REFRAIN", "— Antiphon", "R.", "℟", "(x2)", "(Refrain) Amen")
  expect warned("{each("", "> ")}His mercy endureth for ever. {cue}").size == 1
}

test "a cue at the start only labels the line, even behind a direction mark" {
  expect warned("\u{200e}{each("[Refrain]", "(Refrain)")} Alleluia!").is_empty()
}

test "a response that trails off is spotted, but the leader may leave room for names" {
  dots = each("...", "…")
  expect warned("> Our Father{dots}").size == 1
  expect warned("We pray for{dots}").is_empty()
}

test "a directive that's printed and not followed is spotted" {
  expect warned(each("> @use Amen", "Let us pray. @USE Collect", "a\u{feff}@text B")).size == 1
  expect warned(each("> @verse 2", "Amen. @always")).size == 1
}

test "a numbered heading is only a reference if its words aren't under it" {
  heading = each("# Hymn 345", "# Psalm 23")
  expect warned("{heading}\n! All stand.\n# The Sermon\nwords").size == 1
  expect warned("{heading}\n! All stand.\n{each("", "> ")}words").is_empty()
}

test "an instruction that names a psalm, canticle or song by number is spotted if it stands alone" {
  line = each("Psalm 23", "PSALMS 42 and 43", "Canticle No. 4", "Then song #7", "Psalm xxiii")
  expect warned("{each("", "words\n# Psalm\n")}! {line}{each("", "\n# Creed\nwords")}").size == 1
  expect warned("! The psalm is read.").is_empty()
}

test "a numbered instruction is spotted just when nothing is said between its headings" (
  roles: List<Role>,
) {
  order =
    roles.map(role => "{role.mark else ""} {if role is :instruction { "Psalm 23" } else { "w" }}")
  var expected = List<Text>(), line = 1
  for section in roles.split_where(role => role is :heading) {
    if section.all(role => role is :instruction) {
      for at in 0..section.size {
        expected.push("order:{line + at}: this may leave the reader to look something up: Psalm 23")
      }
    }

    line += section.size + 1
  }

  expect warned(order.join("\n")) == expected
}

// A skip prints nothing on a Thursday that has no special day.
table Skip  | written: Str {
  optional  | "@optional Missing"
  show      | `@show {day}`
  skipped   | "@if weekday is Sunday\nwords\n@end"
  empty     | "@if weekday is Thursday\n@end"
  otherwise | "@if weekday is Sunday\n# Title\n@else\n@if weekday is Monday\nwords\n@end\n@end"
}

table Printed | written: Str {
  hymn        | "# Hymn 345"
  creed       | "# The Creed, BCP 358"
  psalm       | "! Psalm 23"
  words       | "words"
}

// A line may be inside a condition that holds.
type Piece = printed(Printed, is_conditional: Bool) | skip(Skip)

// Each skip is either typed or left blank, and what isn't used is a comment, so that the lines keep
// their numbers.
fn typed(pieces: [Piece], is_plain: Bool) -> Text {
  pieces
    .map(piece => match piece {
      :printed(line, false) => "{line.written}\n"
      :printed(line, true) if is_plain => "//\n{line.written}\n//\n"
      :printed(line, true) => "@if weekday is Thursday\n{line.written}\n@end\n"
      :skip(skip) if is_plain => "\n".repeat(skip.written.lines().size)
      :skip(skip) => "{skip.written}\n"
    })
    .join("")
}

fn check_against_blank_lines(pieces: [Piece]) {
  books = Books.read(File { name: "books", contents: "BCP" })
  for order in ["@use A", "@refrain A\nverse\n@end"] {
    [drawn, plain] = [false, true].map(is_plain => {
      texts = "@text A\n{typed(pieces, is_plain)}# Title\nwords"
      warnings(service(order, texts, "2027-07-01").paragraphs, books)
    }) else panic("there are two")

    expect drawn == plain
  }
}

test "whatever prints nothing gives the warnings that a blank line would" (pieces: List<Piece>) {
  check_against_blank_lines(pieces)
}

test "that holds for a title and its subtitle on either side of it" {
  heading = Piece.printed(each(:hymn, :creed), is_conditional: each(false, true))
  check_against_blank_lines([heading, heading, :skip(each(Skip.all)), heading])
}

test "a title that's directly above its subtitle has the subtitle's words" {
  subtitle = each("# Laudate", "// A comment\n# Laudate", "@if season is Lent\n# Laudate\n@end")
  expect warned("{each("# Psalm 117", "# The Psalm, BCP 760")}\n{subtitle}\nwords").is_empty()
}

test "a heading that gets a warning is on the same page, in the same rows, as if it hadn't" {
  (above, below) = ("# Hymn 345, with a title that's too long for one row", "# The Collect\nwords")
  skip = each(Skip.all.filter(each => each is not :optional)).written
  format = Format { paper: :a4, size: 36 }
  expect layout.lay_out(service("{above}\n{skip}\n{below}", day: "2027-07-01").paragraphs, format)
    == layout.lay_out(service("{above}\n{below}").paragraphs, format)
}

test "a book's page is spotted in any role, except in a heading that has its words under it" {
  expect warned("{each("", "> ", "! ")}The Creed, BCP 358\n\nwords").size == 1
  expect warned("# The Creed, BCP 358\n! All stand.{each("", "\n# The Sermon\nwords")}").size == 1
  expect warned("# The Creed, BCP 358\n! All stand.\n{each("", "> ")}words").is_empty()
  expect warned("# The Creed, BCP p. 358\nwords").size == 1
}

test "hymns and prayers that only sound like references aren't" {
  line = each(
    "Repeat, repeat the sounding joy.",
    "O taste and see that the Lord is good.",
    "Turn to the Lord your God.",
    "O sing unto the Lord a new song. (Psalm 98)",
    "And the angel chorus",
    "This hymn I raise, and hymns no tongue can tell",
    "Refrain: Alleluia!",
    "(Refrain) Alleluia!",
    "V. Let us pray. R. Amen.",
    "Write to office@example.org",
    "(",
  )
  expect warned(line).is_empty()
}

test "no line causes a panic" (line: Text, role: Role, has_words: Bool) {
  _ = seems_a_reference(line, role, has_words)
}

test "ordinary words aren't" {
  line = each("Refrain from anger.", "# Refrain", "Fetch the page", "Psalm 23", "The", "* * *")
  expect warned(line).is_empty()
}

test "a line that's printed twice is reported once" {
  expect warned("@use A\n@use A", "@text A\nSee p. 4")
    == ["texts:2: this may leave the reader to look something up: See p. 4"]
}
