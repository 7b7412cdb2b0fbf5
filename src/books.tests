const ours = "\u{feff}BCP\n// Psalm\n\n  Hymnal  1982\r\nA. & M.\nGod's Praise\nLa La\nCafe"

fn is_cited(line: Str) -> Bool {
  Books.read(File { name: "books.txt", contents: ours }).are_cited_in(line)
}

test "a book's name is matched as names are, with any spaces or punctuation before its number" {
  before = each("", "The Creed, ", "(", "Creed—")
  book = each("BCP", "bcp", "B\u{ad}CP", "HYMNAL\u{a0}1982", "God’s  praise", "a. & m.")
  between = each(" ", ", #", ":", " – ", "\u{a0}§ ", " (")
  expect is_cited("{before}{book}{between}{each("358", "7a)")}")
}

test "spaces beside the punctuation in a book's name don't count" {
  expect is_cited(each("A.&M. 3", "A . & M . 3", "God ´ s Praise 3"))
}

test "a citation is found after a false start, or straight after a name's own punctuation" {
  expect is_cited(each("The BCP, at BCP 3", "La la la 3", "A. & M.3", "BCP ٣"))
}

test "a name that's only part of a word, or that no number follows, isn't a citation" {
  line = each(
    "ABCP 358",
    "ÉBCP 358",
    "BCPs 358",
    "BCP358",
    "Hymnal 19825",
    "Cafe\u{301} 3",
    "358 BCP",
    "BCP and 358",
    "BCP xii",
    "From the BCP and the Hymnal 1982.",
    "// Psalm 23",
  )
  expect not is_cited(line)
}

table Word | text: Str {
  book     | "Book"
  song     | "song"
  songbook | "Songbook"
  number   | "12"
}

table Separator | text: Str {
  space         | " "
  comma         | ", "
  dash          | "—"
}

type Name = List<Word> where 1 <= it.size <= 2

test "a line is a citation just when it has a book's words and then a number" (
  name: Name,
  words: List<(Word, Separator)>,
) {
  books = Books.read(File { name: "books.txt", contents: name.map(word => word.text).join(" ") })
  line = words.map(((word, separator)) => "{word.text}{separator.text}").join("")
  expect books.are_cited_in(line) == any end in name.size..words.size {
    cited = words[end - name.size..end]
    words[end].0 is :number
      and cited.map(each => each.0) == name
      and cited[..name.size - 1].all(each => each.1 is :space)
  }
}
