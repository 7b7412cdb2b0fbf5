// Turns paragraphs into rows, and rows into pages.
import ./direction { Direction }
import ./expand { Paragraph }
import ./exchanges { Position, answers }
import ./metrics
import ./pages { Bond, Page, Row, Words }
import ./paper { Format }
import ./script { Role }
import ./refrain_turns
import ./wrap

pub spec fn spelled(paragraph: Paragraph) -> [u8] {
  paragraph.lines.flat_map(line => wrap.spelling(line.text))
}

spec fn fits(row: Words?, format: Format) -> Bool {
  words = row else return true
  style = paper.style_of(words.role)
  margin = if words.is_run_over { paper.indent } else { 0 }
  margin + metrics.exact_width(words.text, style.weight) <= format.room(style)
}

// No page ends with some of the rows from..to on it, and some still to come.
spec fn share_a_page(all: [Page], from: Int, to: Int) -> Bool {
  every page in all { page.end <= from or to <= page.end }
}

pub fn lay_out(paragraphs: [Paragraph], format: Format) -> List<Page> {
  // The pages have the paragraphs' words, letter for letter and in order.
  claim result.flat_map(page => page.spelled()) == paragraphs.flat_map(each => spelled(each))

  // Nothing runs off the bottom or the side.
  claim every page in result { page.rows.size <= format.rows_per_page() }
  claim every page in result {
    every row in page.rows { fits(row, format) }
  }

  // A prompt and its response are on one page if they fit on one, unless the prompt is a heading or
  // an instruction that has to make room for a refrain.
  claim if stack(paragraphs, format) returns column {
    every prompt, first in column.positions {
      every response, last in column.positions {
        if answers(paragraphs, prompt, response)
            and last.end - first.start <= format.rows_per_page()
            and not refrain_turns.gives_way(
              paragraphs,
              column.positions,
              format.rows_per_page(),
              prompt,
            ) {
          share_a_page(result, first.start, last.end)
        }
      }
    }
  }

  // A verse and its refrain are on one page if they fit on one, and so is each heading or
  // instruction just above a verse in bold that fits with them.
  claim if stack(paragraphs, format) returns column {
    every first in 0..paragraphs.size {
      every last in 0..paragraphs.size {
        every top in 0..paragraphs.size {
          if refrain_turns.has_refrain(paragraphs, first, last)
              and refrain_turns.goes_with(paragraphs, top, first)
              and refrain_turns.fit(column.positions, top, last, format.rows_per_page())
              and not refrain_turns.has_spoken_prompt(paragraphs, first)
              and not refrain_turns.runs_on(paragraphs, last) {
            share_a_page(result, column.positions[top].start, column.positions[last].end)
          }
        }
      }
    }
  }

  // Whether or not they fit, a page is never turned just as the people have to answer the leader.
  claim if stack(paragraphs, format) returns column {
    every at in 1..paragraphs.size {
      if exchanges.is_answered_at_once(paragraphs, at - 1) {
        share_a_page(result, column.positions[at - 1].end - 1, column.positions[at].start + 1)
      }
    }
  }

  // The ends that those claims speak of are where the pages really end.
  claim if stack(paragraphs, format) returns column {
    every page in result { page.is_cut_from(column.rows) }
  }

  height = format.rows_per_page()
  Column { rows, positions } = take stack(paragraphs, format)
  sung = refrain_turns.find(paragraphs, positions, height)
  found = exchanges.find(paragraphs, positions, height, refrain_turns.giving_way(sung))
  marked = exchanges.mark(rows, found)
  prove every verse in sung {
    every at in verse.preamble..verse.top {
      paragraphs[at].role is not :spoken
        and refrain_turns.gives_way(paragraphs, positions, height, at)
    }
  }

  prove every verse in sung {
    every exchange in found { verse.is_clear_of(exchange, paragraphs, positions) }
  } by {
    refrain_turns.stays_clear(verse, exchange, paragraphs, positions, height)
  }

  laid_out = pages.paginate(refrain_turns.mark(marked, sung, positions, height), height)
  prove every exchange in found { share_a_page(laid_out, exchange.start, exchange.end) }

  // A verse was bound to its refrain, unless either already had to stay with an exchange.
  prove every verse in sung {
    refrain_turns.has_spoken_prompt(paragraphs, verse.first)
      or refrain_turns.runs_on(paragraphs, verse.last)
      or share_a_page(laid_out, positions[verse.top].start, positions[verse.last].end)
  }

  prove every verse in sung { verse.is_whole(paragraphs, positions, height) } by {
    refrain_turns.takes_all(verse, paragraphs, positions, height)
  }

  laid_out
}

// In a paragraph of several lines, such as a stanza, the rest of a long line is indented so that it
// isn't taken for a new one. That's given up if it would split a word.
fn wrap_line(line: Str, role: Role, is_in_stanza: Bool, format: Format) -> List<Words> {
  claim result.flat_map(words => pages.spelling(words)) == wrap.spelling(line)
  claim every words in result { fits(words, format) }

  style = paper.style_of(role)
  room = format.room(style)
  var runs = wrap.wrap(line, style.weight, room)
  less = room - paper.indent
  hangs = runs.size > 1 and is_in_stanza and not wrap.needs_room(line, style.weight, room, less)
  if hangs { runs = wrap.wrap(line, style.weight, less) }
  direction = Direction.of(line)
  var rows = List<Words>()
  for at, run in runs {
    invariant rows.flat_map(words => pages.spelling(words))
      == runs[..at].flat_map(each => each.spelling())

    rows.push(Words {
      role,
      text: run.text,
      direction,
      is_run_over: hangs and at > 0,
      continues_word: run.continues_word,
    })
  }

  rows
}

fn wrap_paragraph(paragraph: Paragraph, format: Format) -> List<Words> {
  claim result.flat_map(words => pages.spelling(words)) == spelled(paragraph)
  claim every words in result { fits(words, format) }

  var rows = List<Words>()
  for line in paragraph.lines {
    rows.append(
      wrap_line(line.text, paragraph.role, is_in_stanza: paragraph.lines.size > 1, format)
    )
  }

  rows
}

// All the rows, as if on one endless page, and the position of each paragraph.
data Column { rows: List<Row>, positions: List<Position> }

fn stack(paragraphs: [Paragraph], format: Format) -> Column {
  claim pages.spelled(result.rows) == paragraphs.flat_map(each => spelled(each))
  claim every row in result.rows { fits(row.words, format) }

  claim result.positions.size == paragraphs.size and exchanges.is_in_order(result.positions)
  claim every row in result.rows { row.bond != :same_page }

  // Each position has just its paragraph's rows, and there's at most one row of space above it.
  claim every at, position in result.positions {
    position.end <= result.rows.size
      and pages.spelled(result.rows[position.start..position.end]) == spelled(paragraphs[at])
      and (every row in position.start..position.end { result.rows[row].words is not none })
      and (at == 0 or position.start <= result.positions[at - 1].end + 1)
  }

  // There's no space between a spoken prompt and its response, so two rows can hold one of each.
  claim every at in 1..paragraphs.size {
    if exchanges.is_answered_at_once(paragraphs, at - 1) {
      result.positions[at].start == result.positions[at - 1].end
    }
  }

  var rows = List<Row>(), positions = List<Position>()
  for at, paragraph in paragraphs {
    invariant rows.size == (positions.last()?.end else 0)

    bond: Bond = if at > 0 and leads_into(paragraphs[at - 1], paragraph) {
      :lead_in
    } else {
      :loose
    }

    if at > 0 and has_space_between(paragraphs[at - 1], paragraph) {
      rows.push(Row { words: none, bond })
    }

    has_response = paragraph.role is :spoken and paragraphs.get(at + 1)?.role is some(:response)
    start = rows.size
    rows.append(rows_of(paragraph, bond, has_response, format))
    positions.push(Position { start, end: rows.size })
  }

  Column { rows, positions }
}

// `bond` is to the paragraph above.
fn rows_of(paragraph: Paragraph, bond: Bond, has_response: Bool, format: Format) -> List<Row> {
  claim pages.spelled(result) == spelled(paragraph)
  claim every row in result {
    row.words is not none and (row.bond == bond or row.bond != :same_page)
  }

  claim every row in result { fits(row.words, format) }

  wrapped = wrap_paragraph(paragraph, format)
  may_split = has_response or wrapped.size > format.rows_per_page()
  var rows = List<Row>()
  for index, words in wrapped {
    invariant pages.spelled(rows) == wrapped[..index].flat_map(each => pages.spelling(each))

    rows.push(Row {
      words,
      bond: if index == 0 { bond } else { inner_bond(index, wrapped.size, may_split) },
    })
  }

  rows
}

fn has_space_between(above: Paragraph, below: Paragraph) -> Bool {
  not (above.role is :heading or (above.role is :spoken and below.role is :response))
}

fn leads_into(above: Paragraph, below: Paragraph) -> Bool {
  match above.role {
    :heading => true
    :instruction => below.role is not :heading
    :spoken => below.role is :response or below.is_refrain
    :response => below.is_refrain
  }
}

// A paragraph is kept whole if it can be, and otherwise doesn't leave one row alone on a page.
// A prompt that can't share a page with all of its response is split, so that its last rows do.
fn inner_bond(index: Int, size: Int, may_split: Bool) -> Bond {
  if index == 1 or index == size - 1 { :lead_in } else if may_split { :loose } else { :paragraph }
}
