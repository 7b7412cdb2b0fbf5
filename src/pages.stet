// Chooses where the pages break.
import ./direction { Direction }
import ./script { Role }

// How firmly a row holds to the one above it, from weakest to strongest.
pub type Bond = loose | paragraph | lead_in | exchange

pub data Words {
  role: Role,
  text: Text,
  direction: Direction,
  is_run_over: Bool = false,
  continues_word: Bool = false,
}

// A row that has no words is the space between two paragraphs.
pub data Row { words: Words?, bond: Bond }

// This is in the form that `wrap.spelling` gives a line.
pub spec fn spelling(row: Words?) -> [u8] {
  words = row else return []
  if words.continues_word { words.text.bytes } else { " " + words.text.bytes }
}

pub spec fn spelled(rows: [Row]) -> [u8] { rows.flat_map(row => spelling(row.words)) }

// Rows from..to are a prompt with its response, bound to each other and to nothing else.
pub spec fn is_exchange(rows: [Row], from: Int, to: Int) -> Bool {
  0 <= from < to <= rows.size
    and rows[from].bond != :exchange
    and (to == rows.size or rows[to].bond != :exchange)
    and every at in from + 1..to { rows[at].bond == :exchange }
}

spec fn splits_no_exchange(rows: [Row], height: Int, cut: Int) -> Bool {
  every from in 0..cut {
    every to in cut + 1..=rows.size {
      if is_exchange(rows, from, to) { to - from > height }
    }
  }
}

// Space isn't printed at the top of a page.
fn top_row(rows: [Row], start: Int) -> Int {
  require 0 <= start < rows.size
  claim result == start or (result == start + 1 and rows[start].words is none)

  if rows[start].words is none { start + 1 } else { start }
}

// Ends the page at the weakest bond within reach, and of those the last.
fn page_end(rows: [Row], top: Size, height: Size) -> Int {
  require top <= rows.size and height > 0
  claim result <= rows.size and result <= top + height and (result > top or result == rows.size)
  claim splits_no_exchange(rows, height, result)

  if top + height >= rows.size { return rows.size }
  var end = top + 1
  for at in top + 1..top + height + 1 {
    invariant every seen in top + 1..at { Int(rows[end].bond) <= Int(rows[seen].bond) }

    if Int(rows[at].bond) <= Int(rows[end].bond) { end = at }
  }

  end
}

// A page has the rows top..end. The one before it ended at `start`.
data Extent { start: Int, top: Int, end: Int }

fn extents(rows: [Row], height: Size) -> List<Extent> {
  require height > 0

  // Each row is on one page, in order, apart from space that would be at the top of one.
  claim every at, page in result {
    page.start == if at == 0 { 0 } else { result[at - 1].end }
  }

  claim rows.size == (result.last()?.end else 0)
  claim every page in result {
    0 <= page.start <= page.top <= page.end <= rows.size
      and every at in page.start..page.top { rows[at].words is none }
  }

  // No page overflows.
  claim every page in result { page.end - page.top <= height }

  // No page ends inside a prompt and response that would fit on one.
  claim every page in result { splits_no_exchange(rows, height, page.end) }

  var found = List<Extent>(), start = 0
  while start < rows.size {
    top = top_row(rows, start)
    end = page_end(rows, top, height)
    found.push(Extent { start, top, end })
    start = end
  }

  found
}

// `end` is the position, among all the rows, of the first that comes after this page.
pub data Page { rows: List<Words?>, end: Int }

// The page has just the rows that lead up to its end.
pub spec fn Page.is_cut_from(self, all: [Row]) -> Bool {
  @rows.size <= @end <= all.size
    and every at, words in @rows { words == all[@end - @rows.size + at].words }
}

pub spec fn Page.spelled(self) -> [u8] { @rows.flat_map(row => spelling(row)) }

pub fn paginate(rows: [Row], height: Size) -> List<Page> {
  require height > 0
  claim result.flat_map(page => page.spelled()) == spelled(rows)
  claim every page in result { page.rows.size <= height }
  claim every page in result { page.is_cut_from(rows) }
  claim every page in result { splits_no_exchange(rows, height, page.end) }

  all = extents(rows, height)
  var found = List<Page>()
  for done, extent in all {
    invariant found.flat_map(page => page.spelled())
      == spelled(rows[..if done == 0 { 0 } else { all[done - 1].end }])

    page = Page { rows: rows[extent.top..extent.end].map(row => row.words), end: extent.end }

    // The page has the same words as the rows that it was made from.
    prove page.spelled() == spelled(rows[extent.top..extent.end]) by {
      flat_map_same(
        page.rows,
        row => spelling(row),
        rows[extent.top..extent.end],
        row => spelling(row.words),
      )
    }

    prove spelled(rows[..extent.end])
      == spelled(rows[..extent.top]) + spelled(rows[extent.top..extent.end])
    found.push(page)
  }

  found
}
