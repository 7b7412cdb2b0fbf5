import ./fixtures { read_calendar, service }
import ./script { Library }
import ./source { File }

// Returns each line that's in a verse, after the verse's label, or else the mistake.
fn numbered(body: Str) -> Text {
  file = File { name: "a", contents: "@text A\n{body}" }
  library = Library.read([file], read_calendar()) catch e { return "{e}" }
  verses = library.texts["a"].numbering.verses
  file.lines().filter_map(line => "{try verses.get(line.place.line)}:{line.text}").join(" ")
}

test "a verse runs to the next mark, or to the text's end" {
  expect numbered("# T\n@verse 1\na\n\nb\n@VERSE 3A\nc\n@always\nd\n@verse 3b\ne\n@verse 10\nf")
    == "1:a 1:b 3a:c 3b:e 10:f"
}

test "a verse ends with a refrain that it's inside, but not with one that's inside it" {
  expect numbered("@refrain R\n@verse 1\na\n@end\nb") == "1:a"
  expect numbered("@verse 1\n@refrain R\na\n@end\nb") == "1:@refrain R 1:a 1:@end 1:b"
  expect numbered("@verse 1\n@refrain R\na\n@verse 2\nb\n@end\nc") == "1:@refrain R 1:a 2:b"
  expect numbered("@refrain R\n@verse 1\n@if season is Lent\n@end\na\n@end\nb")
    == "1:@if season is Lent 1:@end 1:a"
}

test "numbers go upward, and parts go from a without a gap" {
  (first, second) =
    each(("2", "2"), ("2", "1"), ("2", "2a"), ("2a", "2"), ("2a", "2a"), ("2a", "2c"), ("2a", "3b"))
  expect numbered("@verse {first}\na\n@always\n@verse {second}\nb")
    .starts_with("a:5: verse {second} can't come after {first}:")
  expect numbered("@verse 2b\na").starts_with("a:2: verse 2b can't come first:")
}

test "a mark has one positive number, and nothing after it" {
  label = each("", "0", "0a", "-1", "+1", "a", "1ab", "1 a", "1-2", "1 Words", "1é", "9".repeat(20))
  expect numbered("@verse {label}\na").starts_with("a:2: write a mark such as")
  expect numbered("@always Amen\na") == "a:2: write @always alone on its line"
}

test "a verse can't be empty" {
  nothing = each("", "\n", "// a\n", ">\n", "\u{200b}\n")
  end = each("", "@verse 2\nb", "@always\nb", "@refrain R\n@verse 2\nb\n@end")
  expect numbered("@verse 1\n{nothing}{end}") == "a:2: verse 1 has no words"
  expect numbered("@refrain R\n@verse 1\n{nothing}@end\nb") == "a:3: verse 1 has no words"
}

test "marks aren't a text's words" {
  expect numbered("@always\n\n@always") == `a:1: "A" has no words`
}

test "a mark can't be in an order, or inside an @if on any date" {
  (word, rest) = each(("@verse", " 1"), ("@always", ""))
  expect numbered("@if day is Dedication\n@else\n{word}{rest}\na\n@end")
    == "a:4: {word} can't be inside an @if"
  expect numbered("@if day is Dedication\n@refrain R\n{word}{rest}\na\n@end\n@end")
    == "a:4: {word} can't be inside an @if"
  expect service("a\n{word}{rest}\nb") fails source.Mistake {
    place: source.Place { line: 2, .. },
    ..,
  }
}

test "marks print nothing, and don't end a paragraph" {
  paragraphs = service("@use A", "@text A\n@verse 1\na\n@verse 2\nb\n@always\nc").paragraphs
  expect paragraphs.map(paragraph => paragraph.lines.map(line => line.text).join(" ")) == ["a b c"]
}
