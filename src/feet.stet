// Numbers or dates the foot of each page, and lays the service out in the rows that are left.
import time { Date }
import ./expand { Paragraph }
import ./facts
import ./layout
import ./metrics
import ./pages { Page }
import ./paper { Format }
import ./wrap { Run }

// In large type, a dated foot has several rows.
pub data Foot { rows: List<Run> }

// This is in the form that `wrap.spelling` gives a line.
pub spec fn Foot.spelled(self) -> [u8] { @rows.flat_map(run => run.spelling()) }

pub spec fn Foot.is_within_margins(self, format: Format) -> Bool {
  every run in @rows {
    metrics.exact_width(run.text, :regular) <= format.room(:plain)
  }
}

// There's a foot for each page, and `format` has room for the tallest.
pub data Sheets { format: Format, pages: List<Page>, feet: List<Foot> }

// Each foot is one row, such as "2 / 5".
pub fn numbered(paragraphs: [Paragraph], format: Format) -> Sheets {
  laid_out = layout.lay_out(paragraphs, format)
  feet = List.filled_by(laid_out.size, at => {
    Foot { rows: [Run { text: "{at + 1} / {laid_out.size}", continues_word: false }] }
  })

  Sheets { format, pages: laid_out, feet }
}

// The foot would leave no room for a prompt and a response.
pub data NoRoom {}

pub fn dated(paragraphs: [Paragraph], date: Date, usual: Format) -> Sheets {
  // The pages are laid out as any booklet's are, on the same paper and in the same type.
  claim if succeeds {
    result.pages == layout.lay_out(paragraphs, result.format)
      and result.format.paper == usual.paper
      and result.format.size == usual.size
  }

  // The pages have the paragraphs' words, letter for letter and in order.
  claim if succeeds {
    result.pages.flat_map(page => page.spelled())
      == paragraphs.flat_map(each => layout.spelled(each))
  }

  // Every page has the date, its own number and the true count.
  claim if succeeds {
    result.feet.size == result.pages.size and every at, foot in result.feet {
      foot.spelled()
        == wrap.spelling("{facts.in_words(date)}, page {at + 1} of {result.pages.size}")
    }
  }

  // No foot runs off the bottom or the side.
  claim if succeeds {
    every foot in result.feet {
      foot.rows.size <= result.format.foot_rows and foot.is_within_margins(result.format)
    }
  }

  // A taller foot makes more pages, and their longer numbers can make the foot taller again.
  var format = usual
  loop {
    laid_out = layout.lay_out(paragraphs, format)
    feet = List.filled_by(laid_out.size, at => write_dated(date, at + 1, laid_out.size, format))
    tallest = feet.map(foot => foot.rows.size).max() else 0
    if tallest <= format.foot_rows { return Sheets { format, pages: laid_out, feet } }
    format = format.with_foot(tallest) else fail NoRoom {}
  }
}

// Where it can, a foot wraps before "page", since a count that's alone on a row looks like the
// page's own number.
fn write_dated(date: Date, number: Int, count: Int, format: Format) -> Foot {
  claim result.spelled() == wrap.spelling("{facts.in_words(date)}, page {number} of {count}")
  claim result.is_within_margins(format)

  day = "{facts.in_words(date)},"
  page = "page {number} of {count}"
  filled = wrap_plain("{day} {page}", format)
  parted = wrap_plain(day, format) + wrap_plain(page, format)
  Foot { rows: if parted.size <= filled.size { parted } else { filled } }
}

fn wrap_plain(line: Str, format: Format) -> List<Run> {
  wrap.wrap(line, :regular, format.room(:plain))
}
