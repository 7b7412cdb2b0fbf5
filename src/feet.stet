// Dates the foot of each page, and lays the service out in the rows that are left.
import time { Date }
import ./expand { Paragraph }
import ./facts
import ./layout
import ./pages { Page }
import ./paper { Format }
import ./wrap { Run }

// In large type, a foot has several rows.
pub data Foot { rows: List<Run> }

// There's a foot for each page, and `format` has room for the tallest.
pub data Dated { format: Format, pages: List<Page>, feet: List<Foot> }

// The foot would leave no room for a prompt and a response.
pub data NoRoom {}

pub fn lay_out(paragraphs: [Paragraph], date: Date, usual: Format) -> Dated {
  // A taller foot makes more pages, and their longer numbers can make the foot taller again.
  var format = usual
  loop {
    laid_out = layout.lay_out(paragraphs, format)
    feet = List.filled_by(laid_out.size, at => write(date, at + 1, laid_out.size, format))
    tallest = feet.map(foot => foot.rows.size).max() else 0
    if tallest <= format.foot_rows { return Dated { format, pages: laid_out, feet } }
    format = format.with_foot(tallest) else fail NoRoom {}
  }
}

// Where it can, a foot wraps before "page", since a count that's alone on a row looks like the
// page's own number.
fn write(date: Date, number: Int, count: Int, format: Format) -> Foot {
  day = "{facts.in_words(date)},"
  page = "page {number} of {count}"
  filled = wrap_plain("{day} {page}", format)
  parted = wrap_plain(day, format) + wrap_plain(page, format)
  Foot { rows: if parted.size <= filled.size { parted } else { filled } }
}

fn wrap_plain(line: Str, format: Format) -> List<Run> {
  wrap.wrap(line, :regular, format.room(:plain))
}
