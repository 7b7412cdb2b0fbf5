// Makes a booklet from the contents of the congregation's files.
import time { Date }
import ./books { Books }
import ./calendar { Calendar }
import ./expand
import ./facts
import ./feet { Sheets }
import ./leftovers
import ./misnamed
import ./note
import ./observance
import ./paper { Format }
import ./script { Library }
import ./source { File, Mistake, Place }
import ./wrap

// `unread` names whatever else is among the texts, since the volunteer may think that it's
// supplied. `other_orders` has those that could be read, and is only for warnings.
pub data Sources {
  calendar: File,
  ranking: File,
  books: File = File { name: "books.txt", contents: "" },
  order: File,
  other_orders: List<File> = [],
  texts: List<File>,
  unread: List<Text>,
}

pub data Request {
  order_name: Text,
  date: Date,
  preferred: Text?,
  format: Format,
  is_dated: Bool = false,
}

pub data Booklet {
  title: Text,
  sheets: Sheets,
  is_dated: Bool = false,
  note: Text,
  warnings: List<Text> = [],
}

pub fn make(sources: Sources, request: Request) -> Booklet {
  calendar = Calendar.read(sources.calendar, sources.ranking)
  library = Library.read(sources.texts, calendar)
  order = script.read_order(sources.order, calendar)
  books = Books.read(sources.books)

  occasion = observance.decide(calendar, request.date, request.preferred)
  service = expand.write_out(order, library, occasion)
  if service.paragraphs.is_empty() {
    place = Place { file: sources.order.name, line: 1 }
    fail Mistake { place, problem: "this order has nothing to print on {request.date}" }
  }

  title = "{request.order_name}, {facts.in_words(request.date)}"
  warnings = calendar.warnings(request.date.year)
    + sources.unread.map(name => "{name} wasn't read, as it isn't a .txt file")
    + service.warnings
    + leftovers.warnings(service.paragraphs, books)
    + misnamed.warnings(service.reasons, order, sources.other_orders, library, calendar)
  why = note.write(title, occasion, service.reasons, warnings)
  sheets = if request.is_dated {
    feet.dated(service.paragraphs, request.date, request.format)
  } else {
    feet.numbered(service.paragraphs, request.format)
  }

  Booklet { title, sheets, is_dated: request.is_dated, note: why, warnings }
}

// The list of books and the other orders only bear on warnings, so they never change a page.
pub proof fn warnings_change_no_page(
  sources: Sources,
  request: Request,
  books: File,
  other_orders: List<File>,
) {
  claim if make(sources, request) returns first
      and make(Sources { ..sources, books, other_orders }, request) returns second {
    first.sheets == second.sheets and first.is_dated == second.is_dated
  }
}

pub proof fn every_page_is_dated(sources: Sources, request: Request) {
  claim if make(sources, request) returns made { made.is_dated == request.is_dated }

  // Each page has the date that was asked for, its own number and the true count.
  claim if request.is_dated and make(sources, request) returns made {
    made.sheets.feet.size == made.sheets.pages.size and every at, foot in made.sheets.feet {
      foot.spelled() == wrap.spelling(
        "{facts.in_words(request.date)}, page {at + 1} of {made.sheets.pages.size}"
      )
    }
  }

  // The format that it's printed in has room for each page's rows and its foot.
  claim if request.is_dated and make(sources, request) returns made {
    (every page in made.sheets.pages { page.rows.size <= made.sheets.format.rows_per_page() })
      and every foot in made.sheets.feet {
        foot.rows.size <= made.sheets.format.foot_rows
          and foot.is_within_margins(made.sheets.format)
      }
  }
}

// Dating a booklet never changes the words of the service, their order, or the note.
pub proof fn dating_changes_no_words(sources: Sources, request: Request) {
  claim if make(sources, Request { ..request, is_dated: false }) returns plain
      and make(sources, Request { ..request, is_dated: true }) returns dated {
    dated.sheets.pages.flat_map(page => page.spelled())
        == plain.sheets.pages.flat_map(page => page.spelled())
      and dated.note == plain.note
      and dated.warnings == plain.warnings
  }
}

// Shows the rows of each page as plain text, with each role's mark in the margin. The rule
// above a page has its number, so a foot is only shown if it's dated.
pub fn Booklet.preview(self) -> Text {
  var text = ""
  for index, page in @sheets.pages {
    text.add("---------- page {index + 1} of {@sheets.pages.size} ----------\n")
    for row in page.rows {
      if row is some(words) {
        text.add(
          "{words.role.mark else " "} {if words.is_run_over { "  " } else { "" }}{words.text}"
        )
      }

      text.push('\n')
    }

    if @is_dated {
      for row in @sheets.feet[index].rows { text.add("= {row.text}\n") }
    }
  }

  text
}
