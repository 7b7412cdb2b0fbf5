// The books that the congregation cites, such as "BCP".
import unicode
import ./names { key }
import ./source { File }

pub type Books { keys: List<Text> }

pub fn Books.read(file: File) -> Books {
  Books { keys: file.lines().map(line => key(line.text)).filter(name => not name.is_empty()) }
}

fn is_separator(character: Char) -> Bool {
  character.is_space() or unicode.is_punctuation_or_symbol(character)
}

fn splits_a_word(before: Str, after: Str) -> Bool {
  before.chars.last() is some(left)
    and after.chars.first() is some(right)
    and not (is_separator(left) or is_separator(right))
}

fn begins_with_citation(text: Str, book: Str) -> Bool {
  rest = text.strip_prefix(book) else return false
  not splits_a_word(book, rest)
    and rest.chars.first_where(character => not is_separator(character)) is some(next)
    and unicode.is_digit(next)
}

// The line has a book's name and then a number, as in "The Creed, BCP 358".
pub fn Books.are_cited_in(self, line: Str) -> Bool {
  if @keys.is_empty() or not line.chars.any(unicode.is_digit) { return false }
  text = key(line)
  for (at, _) in unicode.char_indices(text) {
    if splits_a_word(text[..at], text[at..]) { continue }
    if @keys.any(book => begins_with_citation(text[at..], book)) { return true }
  }

  false
}
