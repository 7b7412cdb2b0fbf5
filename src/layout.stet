// Turns paragraphs into rows, and says which rows belong together.
import ./expand { Paragraph }
import ./pages { Bond, Page, Row, Words }
import ./paper { Format }
import ./wrap { wrap }

pub fn lay_out(paragraphs: [Paragraph], format: Format) -> List<Page> {
  height = format.rows_per_page()
  pages.paginate(rows_of(paragraphs, format, height), height)
}

// In a paragraph of several lines, such as a stanza, the rest of a long line is indented so that it
// isn't taken for a new one.
fn wrap_paragraph(paragraph: Paragraph, format: Format) -> List<Words> {
  style = paper.style_of(paragraph.role)
  room = format.room(style)
  var rows = List<Words>()
  for line in paragraph.lines {
    var runs = wrap(line.text, style.weight, room)
    hangs = runs.size > 1 and paragraph.lines.size > 1
    if hangs { runs = wrap(line.text, style.weight, room - paper.indent) }
    for at, run in runs {
      rows.push(Words { role: paragraph.role, text: run.text, is_run_over: hangs and at > 0 })
    }
  }

  rows
}

// Where a paragraph's rows are among all the rows.
data Position { start: Int, end: Int }

fn rows_of(paragraphs: [Paragraph], format: Format, height: Size) -> List<Row> {
  var rows = List<Row>(), positions = List<Position>()
  for at, paragraph in paragraphs {
    bond: Bond = if at > 0 and leads_into(paragraphs[at - 1], paragraph) {
      :lead_in
    } else {
      :loose
    }

    if at > 0 and has_space_between(paragraphs[at - 1], paragraph) {
      rows.push(Row { words: none, bond })
    }

    wrapped = wrap_paragraph(paragraph, format)
    is_prompt = paragraph.role is :spoken and paragraphs.get(at + 1)?.role is some(:response)
    positions.push(Position { start: rows.size, end: rows.size + wrapped.size })
    for index, words in wrapped {
      inner = inner_bond(index, wrapped.size, may_split: is_prompt or wrapped.size > height)
      rows.push(Row { words, bond: if index == 0 { bond } else { inner } })
    }
  }

  for exchange in exchanges(paragraphs, positions, height) {
    for at in exchange.start + 1..exchange.end { rows[at].bond = :exchange }
  }

  rows
}

fn has_space_between(above: Paragraph, below: Paragraph) -> Bool {
  not (above.role is :heading or (above.role is :spoken and below.role is :response))
}

fn leads_into(above: Paragraph, below: Paragraph) -> Bool {
  match above.role {
    :heading => true
    :instruction => below.role is not :heading
    :spoken => below.role is :response or below.is_refrain
    :response => below.is_refrain
  }
}

// A paragraph is kept whole if it can be, and otherwise doesn't leave one row alone on a page.
// A prompt that can't share a page with all of its response is split, so that its last rows do.
fn inner_bond(index: Int, size: Int, may_split: Bool) -> Bond {
  if index == 1 or index == size - 1 { :lead_in } else if may_split { :loose } else { :paragraph }
}

// Rows that are to share a page. `last` is the paragraph that they end in.
data Exchange { start: Int, end: Int, last: Int }

// A heading or an instruction counts as a prompt if a response follows it.
fn exchanges(paragraphs: [Paragraph], positions: [Position], height: Size) -> List<Exchange> {
  var found = List<Exchange>(), prompt = 0
  while prompt < paragraphs.size {
    if exchange_at(prompt, paragraphs, positions, height) is some(exchange) {
      found.push(exchange)
      prompt = exchange.last
    }

    prompt += 1
  }

  found
}

// Takes as many paragraphs of the response as will fit on a page with the prompt. If none will, a
// spoken prompt's last rows go with it, so that the page isn't turned just as it's time to answer.
fn exchange_at(
  prompt: Int,
  paragraphs: [Paragraph],
  positions: [Position],
  height: Size,
) -> Exchange? {
  Position { start, end } = positions[prompt]
  if fit_response(prompt, start, paragraphs, positions, height) is some(whole) { return whole }
  if paragraphs[prompt].role is not :spoken { return none }
  last_rows = max(start, end - 2)
  if fit_response(prompt, last_rows, paragraphs, positions, height) is some(part) { return part }
  if paragraphs.get(prompt + 1)?.role is not some(:response) { return none }

  Exchange { start: end - 1, end: end + 1, last: prompt + 1 }
}

// `start` is the row of the prompt that the page would begin with.
fn fit_response(
  prompt: Int,
  start: Int,
  paragraphs: [Paragraph],
  positions: [Position],
  height: Size,
) -> Exchange? {
  var last = prompt
  for next in prompt + 1..paragraphs.size {
    if positions[next].end - start > height { break }
    if not continues_exchange(paragraphs[last], paragraphs[next]) { break }
    if paragraphs[next].role is :response { last = next }
  }

  if last > prompt { Exchange { start, end: positions[last].end, last } } else { none }
}

fn continues_exchange(latest: Paragraph, next: Paragraph) -> Bool {
  match next.role {
    :spoken => false
    :heading => next.is_refrain
    :instruction => true
    // A verse isn't more of the response above it, even if the people say that too.
    :response => next.is_refrain
      or latest.role is not :response
      or not (latest.is_refrain or next.is_first_verse)
  }
}
