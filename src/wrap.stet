// Breaks a line of text into rows that fit the page.
import unicode
import ./metrics { Weight, exact_width }

// Text that's never split. `space_before` is the width of any space ahead of it.
data Piece { text: Text, width: Size, space_before: Size }

// The words of one row. It continues a word if the row above ended in the middle of one.
pub data Run { text: Text, continues_word: Bool }

// Claims compare text in this form, which has one space before each word. So it shows where words
// begin and end, as well as their letters.
pub spec fn spelling(line: [u8]) -> [u8] { line.word_list().flat_map(word => " " + word) }

pub spec fn Run.spelling(self) -> [u8] {
  if @continues_word { @text.bytes } else { " " + @text.bytes }
}

spec fn Piece.spelling(self) -> [u8] {
  if @space_before == 0 { @text.bytes } else { " " + @text.bytes }
}

// Keeps each letter with its accents, unless so many are stacked up that no row could hold them.
fn characters(word: Str, weight: Weight, room: Int) -> List<Str> {
  claim result.flat_map(part => part.bytes) == word.bytes
  claim if room >= metrics.widest {
    every part in result { exact_width(part, weight) <= room }
  }

  var parts = List<Str>(), start = 0, stack_end = 0
  while start < word.size {
    rest = word[start..]
    var part = if start < stack_end {
      metrics.first_char(rest)
    } else {
      unicode.first_graphemes(rest, 1)
    }

    if metrics.width(part, weight) > room {
      stack_end = max(stack_end, start + part.size)
      part = metrics.first_char(rest)
    }

    parts.push(part)
    start += part.size
  }

  parts
}

fn is_dash(character: Char) -> Bool { unicode.category(character) is :dash_punctuation }

fn is_space(character: Char) -> Bool { character.is_space() or character is '\u{200b}' }

// What's between two plain spaces may be several words to a reader. Each keeps the dash that ends
// it, and any other kind of space stands alone.
fn joined_words(word: Str) -> List<Str> {
  claim result.flat_map(part => part.bytes) == word.bytes

  var parts = List<Str>(), start = 0
  while start < word.size {
    (letters, rest) =
      unicode.split_prefix_where(word[start..], next => not is_space(next) and not is_dash(next))
    takes_next = letters.is_empty() or rest.chars.first() is some(next) and is_dash(next)
    end = start + letters.size + if takes_next { metrics.first_char(rest).size } else { 0 }
    parts.push(word[start..end])
    start = end
  }

  parts
}

// Splits between characters only where that's all that will do.
fn split_to_fit(word: Str, weight: Weight, room: Int) -> List<Str> {
  claim result.flat_map(part => part.bytes) == word.bytes
  claim if room >= metrics.widest {
    every part in result { exact_width(part, weight) <= room }
  }

  var parts = List<Str>()
  for part in joined_words(word) {
    if metrics.width(part, weight) <= room {
      parts.push(part)
    } else {
      parts.append(characters(part, weight, room))
    }
  }

  parts
}

// Returns true if a word that's whole in `room` would have to be split in `less`.
pub fn needs_room(line: Str, weight: Weight, room: Int, less: Int) -> Bool {
  line.words()
    .any(word => joined_words(word).any(part => less < metrics.width(part, weight) <= room))
}

spec fn Piece.is_measured(self, weight: Weight) -> Bool {
  @width == exact_width(@text, weight)
    and (@space_before == 0 or @space_before == exact_width(" ", weight))
}

// A word that's too wide for any row may be split. No hyphen is added.
fn pieces(line: Str, weight: Weight, room: Int) -> List<Piece> {
  claim result.flat_map(piece => piece.spelling()) == spelling(line)
  claim if every word in line.words().list() { metrics.width(word, weight) <= room } {
    every piece in result { piece.space_before > 0 }
  }

  claim every piece in result { piece.is_measured(weight) }
  claim if room >= metrics.widest {
    every piece in result { piece.width <= room }
  }

  space = metrics.width(" ", weight)
  var found = List<Piece>()
  words = line.words().list()
  for done, word in words {
    invariant found.flat_map(piece => piece.spelling())
      == line.word_list()[..done].flat_map(each => " " + each)

    parts: List<Str> = if metrics.width(word, weight) <= room {
      [word]
    } else {
      split_to_fit(word, weight, room)
    }

    spec before = found.flat_map(piece => piece.spelling())
    for at, text in parts {
      invariant found.flat_map(piece => piece.spelling())
        == before + if at == 0 { [] } else { " " + parts[..at].flat_map(part => part.bytes) }

      found.push(Piece {
        text,
        width: metrics.width(text, weight),
        space_before: if at == 0 { space } else { 0 },
      })
    }
  }

  found
}

spec fn row_width(row: [Piece]) -> Int {
  if row.is_empty() {
    0
  } else {
    row.sum(piece => piece.space_before + piece.width) - row[0].space_before
  }
}

fn fill_rows(all: [Piece], room: Int) -> List<List<Piece>> {
  // Every piece is printed once, in order.
  claim result.flat_map(row => row) == all

  // A row is only too wide if it has a single piece.
  claim every row in result { row.size == 1 or (row.size > 1 and row_width(row) <= room) }

  var rows = List<List<Piece>>(), start = 0
  while start < all.size {
    end = start + row_length(all[start..], room)
    rows.push(all[start..end])
    start = end
  }

  rows
}

fn row_length(rest: [Piece], room: Int) -> Int {
  require not rest.is_empty()
  claim 1 <= result <= rest.size
  claim result == 1 or row_width(rest[..result]) <= room

  var length = 1, used: Int = rest[0].width
  while length < rest.size and used + rest[length].space_before + rest[length].width <= room {
    used += rest[length].space_before + rest[length].width
    length += 1
  }

  length
}

fn join(row: [Piece]) -> Run {
  require not row.is_empty()
  claim result.spelling() == row.flat_map(piece => piece.spelling())
  claim result.continues_word == (row[0].space_before == 0)
  claim every weight: Weight {
    if every piece in row { piece.is_measured(weight) } {
      exact_width(result.text, weight) == row_width(row)
    }
  }

  var text = ""
  for at, piece in row {
    invariant (if at == 0 or row[0].space_before == 0 { text.bytes } else { " " + text.bytes })
      == row[..at].flat_map(each => each.spelling())

    invariant every weight: Weight {
      if every each in row { each.is_measured(weight) } {
        exact_width(text, weight) == row_width(row[..at])
      }
    }

    if at > 0 and piece.space_before > 0 { text.push(' ') }

    text.add(piece.text)
  }

  Run { text, continues_word: row[0].space_before == 0 }
}

// `room` is in thousandths of the type size.
pub fn wrap(line: Str, weight: Weight, room: Int) -> List<Run> {
  // The rows have the line's words, letter for letter and in order.
  claim result.flat_map(run => run.spelling()) == spelling(line)

  // No word is split unless one is too wide for any row.
  claim if every word in line.words().list() { metrics.width(word, weight) <= room } {
    every run in result { not run.continues_word }
  }

  claim if room >= metrics.widest {
    every run in result { exact_width(run.text, weight) <= room }
  }

  all = pieces(line, weight, room)
  rows = fill_rows(all, room)
  var runs = List<Run>()
  for done, row in rows {
    invariant runs.flat_map(run => run.spelling())
      == rows[..done].flat_map(each => each).flat_map(piece => piece.spelling())

    runs.push(join(row))
  }

  runs
}
