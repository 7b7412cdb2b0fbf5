// Chooses where the pages break.
import ./direction { Direction }
import ./script { Role }

// How firmly a row holds to the one above it, from weakest to strongest. A page always ends at a
// `page_turn`. Rows that are `same_page` are said to be bound: they're a prompt and its response,
// or a verse and its refrain.
pub type Bond = page_turn | loose | paragraph | lead_in | same_page

pub data Words {
  role: Role,
  text: Text,
  direction: Direction,
  is_run_over: Bool = false,
  continues_word: Bool = false,
}

// A row that has no words is the space between two paragraphs.
pub data Row { words: Words?, bond: Bond }

// This is in the form that `wrap.spelling` gives a line.
pub spec fn spelling(row: Words?) -> [u8] {
  words = row else return []
  if words.continues_word { words.text.bytes } else { " " + words.text.bytes }
}

pub spec fn spelled(rows: [Row]) -> [u8] { rows.flat_map(row => spelling(row.words)) }

// Rows from..to have to share a page.
pub spec fn is_bound(rows: [Row], from: Int, to: Int) -> Bool {
  0 <= from and to <= rows.size and every at in from + 1..to { rows[at].bond == :same_page }
}

// A page could end just above this row without parting any that are bound.
pub spec fn is_free(rows: [Row], at: Int) -> Bool {
  not (0 <= at < rows.size and rows[at].bond == :same_page)
}

pub spec fn all_fit(rows: [Row], height: Int) -> Bool {
  every at in 0..rows.size { not is_bound(rows, at - height, at + 1) }
}

// Rows that are bound are only parted if there's more than a page of them.
spec fn parts_no_bound_rows(rows: [Row], height: Int, cut: Int) -> Bool {
  is_free(rows, cut) or is_bound(rows, cut - height, cut + 1)
}

// The rows have the same words, and those that were bound still are.
pub spec fn keeps_bonds(before: [Row], after: [Row]) -> Bool {
  after.size == before.size and every at, row in after {
    row.words == before[at].words and if before[at].bond == :same_page { row.bond == :same_page }
  }
}

// Binds the rows from..to, unless they'd be too long for a page with what they're bound to already.
pub fn bind_if_it_fits(edit rows: List<Row>, from: Int, to: Int, height: Size) {
  proved require 0 <= from < to <= rows.size and all_fit(rows, height)
  claim all_fit(rows, height) and keeps_bonds(old rows, rows)
  claim spelled(rows) == spelled(old rows)
  claim every at in to..rows.size { rows[at].bond == (old rows)[at].bond }
  claim if is_free(old rows, from) and is_free(old rows, to) and to - from <= height {
    is_bound(rows, from, to)
  }

  var start = from, end = to
  while start > 0 and rows[start].bond == :same_page { start -= 1 }
  while end < rows.size and rows[end].bond == :same_page { end += 1 }
  if end - start > height { return }
  for at in from + 1..to { rows[at].bond = :same_page }
}

// Has a page end just above this row. As between any paragraphs, the space there stays on that page
// if there's room.
pub fn turn_unless_bound(edit rows: List<Row>, at: Int) {
  proved require 0 < at < rows.size
  claim keeps_bonds(old rows, rows) and keeps_bonds(rows, old rows)
  claim spelled(rows) == spelled(old rows)

  from = if rows[at - 1].words is none { at - 1 } else { at }
  for edit row in rows[from..=at] {
    if row.bond != :same_page { row.bond = :page_turn }
  }
}

// Space isn't printed at the top of a page.
fn top_row(rows: [Row], start: Int) -> Int {
  require 0 <= start < rows.size
  claim result == start or (result == start + 1 and rows[start].words is none)

  if rows[start].words is none { start + 1 } else { start }
}

// Ends the page at the first turn, or else at the weakest bond within reach, and of those the last.
fn page_end(rows: [Row], top: Size, height: Size) -> Int {
  require top <= rows.size and height > 0
  claim result <= rows.size and result <= top + height and (result > top or result == rows.size)
  claim parts_no_bound_rows(rows, height, result)

  for at in top + 1..min(top + height + 1, rows.size) {
    if rows[at].bond == :page_turn and rows[at].words is not none { return at }
  }

  if top + height >= rows.size { return rows.size }
  var end = top + 1
  for at in top + 1..top + height + 1 {
    if Int(rows[at].bond) <= Int(rows[end].bond) { end = at }
  }

  end
}

// A page has the rows top..end. The one before it ended at `start`.
data Extent { start: Int, top: Int, end: Int }

fn extents(rows: [Row], height: Size) -> List<Extent> {
  require height > 0

  // Each row is on one page, in order, apart from space that would be at the top of one.
  claim every at, page in result {
    page.start == if at == 0 { 0 } else { result[at - 1].end }
  }

  claim rows.size == (result.last()?.end else 0)
  claim every page in result {
    0 <= page.start <= page.top <= page.end <= rows.size
      and every at in page.start..page.top { rows[at].words is none }
  }

  // No page overflows.
  claim every page in result { page.end - page.top <= height }

  // No page ends among bound rows that would fit on one.
  claim every page in result { parts_no_bound_rows(rows, height, page.end) }

  var found = List<Extent>(), start = 0
  while start < rows.size {
    top = top_row(rows, start)
    end = page_end(rows, top, height)
    found.push(Extent { start, top, end })
    start = end
  }

  found
}

// `end` is the position, among all the rows, of the first that comes after this page.
pub data Page { rows: List<Words?>, end: Int }

// The page has just the rows that lead up to its end.
pub spec fn Page.is_cut_from(self, all: [Row]) -> Bool {
  @rows.size <= @end <= all.size
    and every at, words in @rows { words == all[@end - @rows.size + at].words }
}

pub spec fn Page.spelled(self) -> [u8] { @rows.flat_map(row => spelling(row)) }

pub fn paginate(rows: [Row], height: Size) -> List<Page> {
  require height > 0
  claim result.flat_map(page => page.spelled()) == spelled(rows)
  claim every page in result { page.rows.size <= height }
  claim every page in result { page.is_cut_from(rows) }
  claim every page in result { parts_no_bound_rows(rows, height, page.end) }

  all = extents(rows, height)
  var found = List<Page>()
  for done, extent in all {
    invariant found.flat_map(page => page.spelled())
      == spelled(rows[..if done == 0 { 0 } else { all[done - 1].end }])

    page = Page { rows: rows[extent.top..extent.end].map(row => row.words), end: extent.end }

    // The page has the same words as the rows that it was made from.
    prove page.spelled() == spelled(rows[extent.top..extent.end]) by {
      flat_map_same(
        page.rows,
        row => spelling(row),
        rows[extent.top..extent.end],
        row => spelling(row.words),
      )
    }

    prove spelled(rows[..extent.end])
      == spelled(rows[..extent.top]) + spelled(rows[extent.top..extent.end])
    found.push(page)
  }

  found
}
