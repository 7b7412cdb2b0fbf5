import zone
import ./fixtures { date, service }
import ./metrics
import ./paper { Paper, TypeSize }

fn written(day: Str, number: Int, count: Int, size: TypeSize) -> List<Text> {
  write_dated(date(day), number, count, Format { paper: :letter, size }).rows.map(run => run.text)
}

test "a foot has one row if it fits on one" {
  expect written("2027-01-10", 2, 5, each(16, 29)) == ["Sunday, January 10, 2027, page 2 of 5"]
  expect written("2027-09-29", 100, 100, 20) == ["Wednesday, September 29, 2027, page 100 of 100"]
}

test "a foot wraps before its page number, unless that takes an extra row" {
  expect written("2027-01-10", 2, 5, 30) == ["Sunday, January 10, 2027,", "page 2 of 5"]
  expect written("2027-01-10", 2, 5, 48) == ["Sunday, January 10,", "2027, page 2 of 5"]
  expect written("2027-01-10", 2, 5, 72) == ["Sunday,", "January 10,", "2027,", "page 2 of 5"]
}

test "pages are laid out again if their count makes the foot taller" {
  // Both take 8 pages undated. In a foot of two rows, "9 of 9" fits and "10 of 10" doesn't.
  shapes = [45, 46].map(count => {
    paragraphs = service("# h\n\n".repeat(count)).paragraphs
    sheets = dated(paragraphs, date("2027-05-02"), Format { paper: :letter, size: 60 })
    (sheets.format.foot_rows, sheets.pages.size)
  })

  expect shapes == [(2, 9), (3, 12)]
}

test "the largest type has room for any date, short of 100,000 pages" {
  format = Format { paper: each(Paper.all), size: each(70, 71, 72) }
  longest = date("2027-09-29")
  expect format.with_foot(write_dated(longest, 99_999, 99_999, format).rows.size) is not none
}

type Rows = Int where 1 <= it <= 250

test "every page has its own foot, within the margins and below the same words" (
  day: Date,
  paper: Paper,
  size: TypeSize,
  length: Rows,
) {
  lines = List.filled_by(length, at => "{at}")
  paragraphs = service(lines.join("\n")).paragraphs
  usual = Format { paper, size }
  sheets = dated(paragraphs, day, usual)
  expect sheets.pages.flat_map(page => page.rows.filter_map(row => row?.text)) == lines
  expect sheets.feet.size == sheets.pages.size

  in_words = zone.format("%A, %B %-d, {day.year}", day.start_of_day())
  for at, foot in sheets.feet {
    rows = foot.rows.map(run => run.text)
    expect rows.join(" ") == "{in_words}, page {at + 1} of {sheets.pages.size}"
    expect rows.all(row => metrics.width(row, :regular) * size <= (paper.width - 108) * 1000)
    expect (sheets.pages[at].rows.size + rows.size) * size * 14 <= (paper.height - 108) * 10
  }

  // Room is only taken from the pages for a foot that needs it.
  expect sheets.feet.any(foot => foot.rows.size == sheets.format.foot_rows)
  if sheets.format.foot_rows == 1 { expect sheets.pages == layout.lay_out(paragraphs, usual) }
}
