// Breaks a line of text into rows that fit the page.
import unicode
import ./metrics { Weight }

// Text that's never split. `gap` is the width of the space before it, if there is one.
data Piece { text: Text, width: Size, gap: Size }

// A word that's too wide for any row may be split between characters. No hyphen is added.
fn pieces(line: Str, weight: Weight, room: Int) -> List<Piece> {
  var found = List<Piece>()
  for word in line.words() {
    parts: List<Str> = if metrics.width(word, weight) <= room {
      [word]
    } else {
      unicode.graphemes(word).list()
    }

    for at, text in parts {
      gap = if at == 0 { metrics.width(" ", weight) } else { 0 }
      found.push(Piece { text, width: metrics.width(text, weight), gap })
    }
  }

  found
}

spec fn row_width(row: [Piece]) -> Int {
  if row.is_empty() { 0 } else { row.sum(piece => piece.gap + piece.width) - row[0].gap }
}

fn fill_rows(all: [Piece], room: Int) -> List<List<Piece>> {
  // Every piece is printed once, in order.
  claim result.flat_map(row => row) == all

  // A row is only too wide if it has a single piece.
  claim every row in result { row.size == 1 or (row.size > 1 and row_width(row) <= room) }

  var rows = List<List<Piece>>(), start = 0
  while start < all.size {
    end = start + row_length(all[start..], room)
    rows.push(all[start..end])
    start = end
  }

  rows
}

fn row_length(rest: [Piece], room: Int) -> Int {
  require not rest.is_empty()
  claim 1 <= result <= rest.size
  claim result == 1 or row_width(rest[..result]) <= room

  var length = 1, used: Int = rest[0].width
  while length < rest.size and used + rest[length].gap + rest[length].width <= room {
    used += rest[length].gap + rest[length].width
    length += 1
  }

  length
}

// `room` is in thousandths of the type size.
pub fn wrap(line: Str, weight: Weight, room: Int) -> List<Text> {
  fill_rows(pieces(line, weight, room), room).map(row => {
    var text = ""
    for at, piece in row {
      if at > 0 and piece.gap > 0 { text.push(' ') }
      text.add(piece.text)
    }

    text
  })
}
