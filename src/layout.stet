// Turns paragraphs into rows, and says which rows belong together.
import ./expand { Paragraph }
import ./metrics
import ./pages { Bond, Page, Row, Words }
import ./paper { Format }
import ./script { Role }
import ./wrap

spec fn spelled(paragraph: Paragraph) -> [u8] {
  paragraph.lines.flat_map(line => wrap.spelling(line.text))
}

// No one character is too wide for a row, even one that's indented.
spec fn can_fit(paragraph: Paragraph, format: Format) -> Bool {
  style = paper.style_of(paragraph.role)
  every line in paragraph.lines {
    wrap.can_fit(line.text, style.weight, format.room(style) - paper.indent)
  }
}

spec fn fits(row: Words?, format: Format) -> Bool {
  words = row else return true
  style = paper.style_of(words.role)
  margin = if words.is_run_over { paper.indent } else { 0 }
  margin + metrics.exact_width(words.text, style.weight) <= format.room(style)
}

pub fn lay_out(paragraphs: [Paragraph], format: Format) -> List<Page> {
  // The pages have the paragraphs' words, letter for letter and in order.
  claim result.flat_map(page => page.spelled()) == paragraphs.flat_map(each => spelled(each))

  // Nothing runs off the bottom or the side.
  claim every page in result { page.rows.size <= format.rows_per_page() }
  claim if every paragraph in paragraphs { can_fit(paragraph, format) } {
    every page in result {
      every row in page.rows { fits(row, format) }
    }
  }

  height = format.rows_per_page()
  Column { rows, positions } = take stack(paragraphs, format)
  pages.paginate(bound(rows, find_exchanges(paragraphs, positions, height)), height)
}

// In a paragraph of several lines, such as a stanza, the rest of a long line is indented so that it
// isn't taken for a new one.
fn wrap_line(line: Str, role: Role, is_in_stanza: Bool, format: Format) -> List<Words> {
  claim result.flat_map(words => pages.spelling(words)) == wrap.spelling(line)
  claim if wrap.can_fit(
    line,
    paper.style_of(role).weight,
    format.room(paper.style_of(role)) - paper.indent,
  ) {
    every words in result { fits(words, format) }
  }

  style = paper.style_of(role)
  room = format.room(style)
  var runs = wrap.wrap(line, style.weight, room)
  hangs = runs.size > 1 and is_in_stanza
  if hangs { runs = wrap.wrap(line, style.weight, room - paper.indent) }
  var rows = List<Words>()
  for at, run in runs {
    invariant rows.flat_map(words => pages.spelling(words))
      == runs[..at].flat_map(each => each.spelling())

    rows.push(Words {
      role,
      text: run.text,
      is_run_over: hangs and at > 0,
      continues_word: run.continues_word,
    })
  }

  rows
}

fn wrap_paragraph(paragraph: Paragraph, format: Format) -> List<Words> {
  claim result.flat_map(words => pages.spelling(words)) == spelled(paragraph)
  claim if can_fit(paragraph, format) {
    every words in result { fits(words, format) }
  }

  var rows = List<Words>()
  for done, line in paragraph.lines {
    invariant rows.flat_map(words => pages.spelling(words))
      == paragraph.lines[..done].flat_map(each => wrap.spelling(each.text))

    rows.append(
      wrap_line(line.text, paragraph.role, is_in_stanza: paragraph.lines.size > 1, format)
    )
  }

  rows
}

// Where a paragraph's rows are among all the rows.
data Position { start: Int, end: Int }

// All the rows, as if on one endless page, and the position of each paragraph.
data Column { rows: List<Row>, positions: List<Position> }

fn stack(paragraphs: [Paragraph], format: Format) -> Column {
  claim pages.spelled(result.rows) == paragraphs.flat_map(each => spelled(each))
  claim if every paragraph in paragraphs { can_fit(paragraph, format) } {
    every row in result.rows { fits(row.words, format) }
  }

  var rows = List<Row>(), positions = List<Position>()
  for at, paragraph in paragraphs {
    invariant pages.spelled(rows) == paragraphs[..at].flat_map(each => spelled(each))

    bond: Bond = if at > 0 and leads_into(paragraphs[at - 1], paragraph) {
      :lead_in
    } else {
      :loose
    }

    if at > 0 and has_space_between(paragraphs[at - 1], paragraph) {
      rows.push(Row { words: none, bond })
    }

    is_prompt = paragraph.role is :spoken and paragraphs.get(at + 1)?.role is some(:response)
    start = rows.size
    rows.append(rows_of(paragraph, bond, is_prompt, format))
    positions.push(Position { start, end: rows.size })
  }

  Column { rows, positions }
}

// `bond` is to the paragraph above.
fn rows_of(paragraph: Paragraph, bond: Bond, is_prompt: Bool, format: Format) -> List<Row> {
  claim pages.spelled(result) == spelled(paragraph)
  claim if can_fit(paragraph, format) {
    every row in result { fits(row.words, format) }
  }

  wrapped = wrap_paragraph(paragraph, format)
  may_split = is_prompt or wrapped.size > format.rows_per_page()
  var rows = List<Row>()
  for index, words in wrapped {
    invariant pages.spelled(rows) == wrapped[..index].flat_map(each => pages.spelling(each))

    rows.push(Row {
      words,
      bond: if index == 0 { bond } else { inner_bond(index, wrapped.size, may_split) },
    })
  }

  rows
}

fn has_space_between(above: Paragraph, below: Paragraph) -> Bool {
  not (above.role is :heading or (above.role is :spoken and below.role is :response))
}

fn leads_into(above: Paragraph, below: Paragraph) -> Bool {
  match above.role {
    :heading => true
    :instruction => below.role is not :heading
    :spoken => below.role is :response or below.is_refrain
    :response => below.is_refrain
  }
}

// A paragraph is kept whole if it can be, and otherwise doesn't leave one row alone on a page.
// A prompt that can't share a page with all of its response is split, so that its last rows do.
fn inner_bond(index: Int, size: Int, may_split: Bool) -> Bond {
  if index == 1 or index == size - 1 { :lead_in } else if may_split { :loose } else { :paragraph }
}

// Rows that are to share a page. `last` is the paragraph that they end in.
data Exchange { start: Int, end: Int, last: Int }

fn bound(take rows: List<Row>, exchanges: [Exchange]) -> List<Row> {
  claim result.size == (old rows).size
    and every at, row in result { row.words == (old rows)[at].words }
  claim pages.spelled(result) == pages.spelled(old rows)

  for exchange in exchanges {
    for at in exchange.start + 1..exchange.end { rows[at].bond = :exchange }
  }

  rows
}

// A heading or an instruction counts as a prompt if a response follows it.
fn find_exchanges(paragraphs: [Paragraph], positions: [Position], height: Size) -> List<Exchange> {
  var found = List<Exchange>(), prompt = 0
  while prompt < paragraphs.size {
    if exchange_at(prompt, paragraphs, positions, height) is some(exchange) {
      found.push(exchange)
      prompt = exchange.last
    }

    prompt += 1
  }

  found
}

// Takes as many paragraphs of the response as will fit on a page with the prompt. If none will, a
// spoken prompt's last rows go with it, so that the page isn't turned just as it's time to answer.
fn exchange_at(
  prompt: Int,
  paragraphs: [Paragraph],
  positions: [Position],
  height: Size,
) -> Exchange? {
  Position { start, end } = positions[prompt]
  if fit_response(prompt, start, paragraphs, positions, height) is some(whole) { return whole }
  if paragraphs[prompt].role is not :spoken { return none }
  last_rows = max(start, end - 2)
  if fit_response(prompt, last_rows, paragraphs, positions, height) is some(part) { return part }
  if paragraphs.get(prompt + 1)?.role is not some(:response) { return none }

  Exchange { start: end - 1, end: end + 1, last: prompt + 1 }
}

// `start` is the row of the prompt that the page would begin with.
fn fit_response(
  prompt: Int,
  start: Int,
  paragraphs: [Paragraph],
  positions: [Position],
  height: Size,
) -> Exchange? {
  var last = prompt
  for next in prompt + 1..paragraphs.size {
    if positions[next].end - start > height { break }
    if not continues_exchange(paragraphs[last], paragraphs[next]) { break }
    if paragraphs[next].role is :response { last = next }
  }

  if last > prompt { Exchange { start, end: positions[last].end, last } } else { none }
}

fn continues_exchange(latest: Paragraph, next: Paragraph) -> Bool {
  match next.role {
    :spoken => false
    :heading => next.is_refrain
    :instruction => true
    // A verse isn't more of the response above it, even if the people say that too.
    :response => next.is_refrain
      or latest.role is not :response
      or not (latest.is_refrain or next.is_first_verse)
  }
}
