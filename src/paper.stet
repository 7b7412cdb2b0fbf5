// The size of the page and of its type. Lengths are in points unless they say otherwise.
import ./metrics { Weight }
import ./script { Role }

pub table Paper | width: Int | height: Int {
  letter        | 612        | 792
  a4            | 595        | 841
}

// Large print begins at 16 points. Above 72, a page has too few rows for a prompt and a response.
pub type TypeSize = Int where 16 <= it <= 72

pub const margin = 54

// These are in thousandths of the type size.
pub const row_pitch = 1400
pub const indent = 1000

// A page has to hold a row of a prompt and a row of its response.
const fewest_rows = 2

// No role is in italics or underlined, which are hard to read with low vision.
pub table Style | weight: Weight | percent_size: Int | is_indented: Bool {
  large         | :bold          | 120               | false
  aside         | :regular       | 100               | true
  strong        | :bold          | 100               | false
  plain         | :regular       | 100               | false
}

pub table style_of(role: Role) -> Style {
  :heading     => :large
  :instruction => :aside
  :response    => :strong
  :spoken      => :plain
}

// Returns the height between the margins, in thousandths of the type size.
fn depth(paper: Paper, size: TypeSize) -> Int { (paper.height - 2 * margin) * 1000 / size }

fn has_room_for_foot(paper: Paper, size: TypeSize, rows: Int) -> Bool {
  1 <= rows <= depth(paper, size) / row_pitch - fewest_rows
}

// `foot_rows` are kept at the bottom of each page, for its number and any date.
pub data Format { paper: Paper, size: TypeSize, foot_rows: Int = 1 }
  where has_room_for_foot(paper, size, foot_rows)

// Returns none if a foot that tall would crowd out the service.
pub fn Format.with_foot(self, rows: Int) -> Format? {
  if not has_room_for_foot(@paper, @size, rows) { return none }
  Format { ..self, foot_rows: rows }
}

// One row is left blank above the foot, if it can be spared.
pub fn Format.rows_per_page(self) -> Size {
  claim result >= if @foot_rows == 1 { 4 } else { 2 }

  max(depth(@paper, @size) / row_pitch - @foot_rows - 1, fewest_rows)
}

// Returns how far below the top margin the foot begins, in thousandths of the type size.
pub fn Format.foot_top(self) -> Int {
  // The foot is below a full page's rows, and above the bottom margin.
  claim result >= @rows_per_page() * row_pitch
  claim (result + @foot_rows * row_pitch) * @size <= (@paper.height - 2 * margin) * 1000

  // If it can, the foot leaves a whole row blank.
  claim if @foot_rows == 1 or @rows_per_page() > 2 { result == (@rows_per_page() + 1) * row_pitch }

  rows_end = @rows_per_page() * row_pitch
  spare = depth(@paper, @size) - rows_end - @foot_rows * row_pitch

  // Taking all of a smaller space would leave a browser nothing for its rounding.
  rows_end + if spare >= row_pitch { row_pitch } else { spare / 2 }
}

// Returns the width of a row, in thousandths of the style's own type size.
pub fn Format.room(self, style: Style) -> Int {
  claim result - indent >= metrics.widest

  // In the units of the page, a full row and its indent are within the margins.
  claim result * @size * style.percent_size / 100
      + (if style.is_indented { indent * @size } else { 0 })
    <= (@paper.width - 2 * margin) * 1000

  full = (@paper.width - 2 * margin) * 1000 * 100 / (@size * style.percent_size)
  if style.is_indented { full - indent } else { full }
}

expect Format { paper: :letter, size: 20 }.rows_per_page() == 22
expect Format { paper: :letter, size: 20 }.room(:large) == 21_000
expect Format { paper: :a4, size: 16 }.room(:plain) == 30_437

test "a taller foot takes rows from the page, and then the space above it" {
  expect Format { paper: :letter, size: 36, foot_rows: 2 }.rows_per_page() == 10

  largest = Format { paper: :letter, size: 72 }
  formats = [1, 2, 3, 4, 5].filter_map(rows => largest.with_foot(rows))
  expect formats.map(format => (format.rows_per_page(), format.foot_top()))
    == [(4, 7000), (3, 5600), (2, 4200), (2, 3350)]
}
