// The size of the page and of its type. Lengths are in points unless they say otherwise.
import ./metrics { Weight }
import ./script { Role }

pub table Paper | width: Int | height: Int {
  letter        | 612        | 792
  a4            | 595        | 841
}

// Large print begins at 16 points. Above 72, a page has too few rows for a prompt and a response.
pub type TypeSize = Int where 16 <= it <= 72

pub const margin = 54

// These are in thousandths of the type size.
pub const row_pitch = 1400
pub const indent = 1000

// The page number and the space above it.
const footer_rows = 2

// No role is in italics or underlined, which are hard to read with low vision.
pub table Style | weight: Weight | percent_size: Int | is_indented: Bool {
  large         | :bold          | 120               | false
  aside         | :regular       | 100               | true
  strong        | :bold          | 100               | false
  plain         | :regular       | 100               | false
}

pub table style_of(role: Role) -> Style {
  :heading     => :large
  :instruction => :aside
  :response    => :strong
  :spoken      => :plain
}

pub data Format { paper: Paper, size: TypeSize }

pub fn Format.rows_per_page(self) -> Size {
  claim result >= 4
  claim (result + footer_rows) * @size * row_pitch <= (@paper.height - 2 * margin) * 1000

  (@paper.height - 2 * margin) * 1000 / (@size * row_pitch) - footer_rows
}

// Returns the width of a row, in thousandths of the style's own type size.
pub fn Format.room(self, style: Style) -> Int {
  claim result - indent >= metrics.widest

  // In the units of the page, a full row and its indent are within the margins.
  claim result * @size * style.percent_size / 100
      + (if style.is_indented { indent * @size } else { 0 })
    <= (@paper.width - 2 * margin) * 1000

  full = (@paper.width - 2 * margin) * 1000 * 100 / (@size * style.percent_size)
  if style.is_indented { full - indent } else { full }
}

expect Format { paper: :letter, size: 20 }.rows_per_page() == 22
expect Format { paper: :letter, size: 20 }.room(:large) == 21_000
expect Format { paper: :a4, size: 16 }.room(:plain) == 30_437
