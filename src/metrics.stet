// How wide text is, in thousandths of the type size. Arial, Helvetica and Liberation Sans all have
// these widths. Any other width is an estimate. Most are high, which only makes a row end early,
// but a very wide character is counted as too narrow, so a row of them can run past the margin.
import unicode

pub type Weight = regular | bold

// These run from the space to the tilde.
const regular_widths: [Int; 95] = [
  278, 278, 355, 556, 556, 889, 667, 191, 333, 333, 389, 584, 278, 333, 278, 278,
  556, 556, 556, 556, 556, 556, 556, 556, 556, 556, 278, 278, 584, 584, 584, 556,
  1015, 667, 667, 722, 722, 667, 611, 778, 722, 278, 500, 667, 556, 833, 722, 778,
  667, 778, 722, 667, 611, 722, 667, 944, 667, 667, 611, 278, 278, 278, 469, 556,
  333, 556, 556, 500, 556, 556, 278, 556, 556, 222, 222, 500, 222, 833, 556, 556,
  556, 556, 333, 500, 278, 556, 500, 722, 500, 500, 500, 334, 260, 334, 584,
]

const bold_widths: [Int; 95] = [
  278, 333, 474, 556, 556, 889, 722, 238, 333, 333, 389, 584, 278, 333, 278, 278,
  556, 556, 556, 556, 556, 556, 556, 556, 556, 556, 333, 333, 584, 584, 584, 611,
  975, 722, 722, 722, 722, 667, 611, 778, 722, 278, 556, 722, 611, 833, 722, 778,
  667, 778, 722, 667, 611, 722, 667, 944, 667, 667, 611, 333, 278, 333, 584, 556,
  333, 556, 611, 556, 611, 556, 333, 611, 611, 278, 278, 556, 278, 889, 611, 611,
  611, 611, 389, 556, 333, 611, 556, 778, 556, 556, 500, 389, 280, 389, 584,
]

// No character is taken to be wider than this.
pub const widest = 1100

fn character_width(character: Char, weight: Weight) -> Int {
  claim result <= widest

  match character {
    ' '..='~' => match weight {
      :regular => regular_widths[Int(character) - 32]
      :bold => bold_widths[Int(character) - 32]
    }
    '‘' | '’' | '\u{a0}' => 278
    '“' | '”' => 500
    else => match unicode.category(character) {
      :nonspacing_mark | :format => 0
      :lowercase_letter => 950
      else => widest
    }
  }
}

pub spec fn exact_width(text: [u8], weight: Weight) -> Int {
  utf8_chars(text).sum(code => if Char.of(u32.wrap(code)) is some(character) {
    character_width(character, weight)
  } else {
    0
  })
}

pub fn width(text: Str, weight: Weight) -> Int {
  claim result == exact_width(text, weight)
  claim if text == " " { result > 0 }

  var total = 0
  for character in text.chars {
    invariant total + exact_width(_rest, weight) == exact_width(text, weight)

    total += character_width(character, weight)
  }

  total
}

pub fn first_char(text: Str) -> Str {
  claim every weight: Weight { exact_width(result, weight) <= widest }
  claim text.starts_with(result)

  first = text.chars.first() else return ""
  text[..first.utf8_size()]
}

expect width("Amen.", :regular) == 667 + 833 + 556 + 556 + 278
expect width("Amen.", :bold) == 722 + 889 + 556 + 611 + 278
expect width("e\u{301}", :regular) == width("e", :regular)
expect width("“é”—’", :regular) == 500 + 950 + 500 + 1100 + 278

test "no character of the tables is out of proportion" {
  for code in 0..95 {
    expect 190 < regular_widths[code] <= 1015 and 230 < bold_widths[code] <= 1015
    expect -40 <= bold_widths[code] - regular_widths[code] <= 119
  }
}
