// Which way a line is read. All of its rows have to agree, or its words would be out of order.
import unicode

// The names are those that HTML uses.
pub type Direction = ltr | rtl

// A line runs the way of its first letter or direction mark, as it does in a text editor.
pub fn Direction.of(line: Str) -> Direction {
  for character in line.chars {
    if own_direction(character) is some(direction) { return direction }
  }

  :ltr
}

fn own_direction(character: Char) -> Direction? {
  if character is '\u{200e}' { return :ltr }
  if character is '\u{200f}' | '\u{61c}' { return :rtl }
  if not unicode.is_letter(character) { return none }

  // Unicode keeps these blocks for Hebrew, Arabic and the other scripts that run from the right.
  match Int(character) {
    0x590..=0x8ff | 0xfb1d..=0xfdff | 0xfe70..=0xfeff | 0x10800..=0x10fff | 0x1e800..=0x1efff =>
      :rtl
    else => :ltr
  }
}
