// Finds each prompt with its response, and marks their rows as belonging on one page.
import ./expand { Paragraph }
import ./pages { Row }

// A verse that the people say isn't more of the response above it.
spec fn is_new_verse(above: Paragraph, below: Paragraph) -> Bool {
  above.role is :response
    and below.role is :response
    and not below.is_refrain
    and (above.is_refrain or below.is_first_verse)
}

// This paragraph isn't an answer to anything above it.
spec fn is_prompt(paragraphs: [Paragraph], at: Int) -> Bool {
  0 <= at < paragraphs.size
    and (at == 0
      or paragraphs[at].role is :spoken
      or is_own_heading(paragraphs[at])
      or is_new_verse(paragraphs[at - 1], paragraphs[at]))
}

spec fn is_own_heading(paragraph: Paragraph) -> Bool {
  paragraph.role is :heading and not paragraph.is_refrain
}

// Nothing from `prompt` to `last` begins something else.
spec fn is_unbroken(paragraphs: [Paragraph], prompt: Int, last: Int) -> Bool {
  0 <= prompt and last < paragraphs.size and every at in prompt + 1..last + 1 {
    paragraphs[at].role is not :spoken
      and not is_own_heading(paragraphs[at])
      and every above in prompt..at { not is_new_verse(paragraphs[above], paragraphs[at]) }
  }
}

// A response answers the paragraph just above it, unless that's a response too. It also answers the
// nearest prompt, across any instructions and earlier paragraphs of the response. A refrain that's
// in bold is a response like any other.
pub spec fn answers(paragraphs: [Paragraph], prompt: Int, response: Int) -> Bool {
  0 <= prompt < response < paragraphs.size
    and paragraphs[response].role is :response
    and ((response == prompt + 1 and paragraphs[prompt].role is not :response)
      or (is_prompt(paragraphs, prompt) and is_unbroken(paragraphs, prompt, response)))
}

pub spec fn is_answered_at_once(paragraphs: [Paragraph], at: Int) -> Bool {
  0 <= at < paragraphs.size - 1
    and paragraphs[at].role is :spoken
    and paragraphs[at + 1].role is :response
}

// Where a paragraph's rows are among all the rows.
pub data Position { start: Int, end: Int } where 0 <= start < end

pub spec fn is_in_order(positions: [Position]) -> Bool {
  every at, position in positions {
    every above in 0..at { positions[above].end <= position.start }
  }
}

spec fn are_placed(paragraphs: [Paragraph], positions: [Position]) -> Bool {
  positions.size == paragraphs.size
    and is_in_order(positions)
    and every at in 1..positions.size { positions[at].start <= positions[at - 1].end + 1 }
    and every at in 1..positions.size {
      if is_answered_at_once(paragraphs, at - 1) { positions[at].start == positions[at - 1].end }
    }
}

// Rows that are to share a page. They begin in the paragraph `prompt`, and end in `last`.
pub data Exchange { start: Int, end: Int, prompt: Int, last: Int }

pub spec fn Exchange.is_in(self, paragraphs: [Paragraph], positions: [Position]) -> Bool {
  0 <= @prompt < @last < positions.size
    and positions[@prompt].start <= @start < positions[@prompt].end
    and positions[@last].start < @end <= positions[@last].end
    and is_unbroken(paragraphs, @prompt, @last)
    and paragraphs[@last].role is :response
}

spec fn are_apart(exchanges: [Exchange]) -> Bool {
  every at, exchange in exchanges {
    every above in 0..at { exchanges[above].end <= exchange.start }
  }
}

spec fn covers(exchanges: [Exchange], from: Int, to: Int) -> Bool {
  any exchange in exchanges { exchange.start <= from and to <= exchange.end }
}

// The exchanges keep each of the first `count` paragraphs with whatever answers it.
spec fn keep_together(
  exchanges: [Exchange],
  count: Int,
  paragraphs: [Paragraph],
  positions: [Position],
  height: Int,
  giving_way: Set<Int>,
) -> Bool {
  positions.size == paragraphs.size and count <= paragraphs.size and every prompt in 0..count {
    (every response in prompt + 1..paragraphs.size {
      if answers(paragraphs, prompt, response)
          and not giving_way.has(prompt)
          and positions[response].end - positions[prompt].start <= height {
        covers(exchanges, positions[prompt].start, positions[response].end)
      }
    })
      and if is_answered_at_once(paragraphs, prompt) and not giving_way.has(prompt) {
        covers(exchanges, positions[prompt].end - 1, positions[prompt + 1].start + 1)
      }
  }
}

// A heading or an instruction counts as a prompt if a response follows it, unless it's one of
// those that are `giving_way`.
pub fn find(
  paragraphs: [Paragraph],
  positions: [Position],
  height: Size,
  giving_way: Set<Int>,
) -> List<Exchange> {
  proved require are_placed(paragraphs, positions) and height >= 2
  claim are_apart(result)
  claim every exchange in result {
    exchange.is_in(paragraphs, positions)
      and not giving_way.has(exchange.prompt)
      and exchange.end - exchange.start <= height
  }

  claim keep_together(result, paragraphs.size, paragraphs, positions, height, giving_way)

  var found = List<Exchange>(), prompt = 0
  while prompt < paragraphs.size {
    invariant every exchange in found {
      exchange.last < prompt
        and exchange.is_in(paragraphs, positions)
        and not giving_way.has(exchange.prompt)
        and exchange.end - exchange.start <= height
    }

    // A paragraph that an exchange takes in is either no prompt, or has its response in there too.
    invariant keep_together(found, prompt, paragraphs, positions, height, giving_way)

    if not giving_way.has(prompt)
        and exchange_at(prompt, paragraphs, positions, height) is some(exchange) {
      found.push(exchange)
      prompt = exchange.last
    }

    prompt += 1
  }

  found
}

// Takes as many paragraphs of the response as will fit on a page with the prompt. If none will, a
// spoken prompt's last rows go with it, so that the page isn't turned just as it's time to answer.
fn exchange_at(
  prompt: Int,
  paragraphs: [Paragraph],
  positions: [Position],
  height: Size,
) -> Exchange? {
  proved require are_placed(paragraphs, positions) and height >= 2 and 0 <= prompt < paragraphs.size
  claim if result is some(exchange) {
    exchange.prompt == prompt
      and exchange.is_in(paragraphs, positions)
      and exchange.end - exchange.start <= height
      and (exchange.end == positions[exchange.last].end or exchange.last == prompt + 1)
      and every at in prompt + 1..exchange.last + 1 { not is_prompt(paragraphs, at) }
  }

  claim every response in prompt + 1..paragraphs.size {
    if answers(paragraphs, prompt, response)
        and positions[response].end - positions[prompt].start <= height {
      result is some(exchange)
        and exchange.start == positions[prompt].start
        and positions[response].end <= exchange.end
    }
  }

  claim if is_answered_at_once(paragraphs, prompt) { result is not none }

  Position { start, end } = positions[prompt]
  if fit_response(prompt, start, paragraphs, positions, height) is some(whole) { return whole }
  if paragraphs[prompt].role is not :spoken { return none }
  last_rows = max(start, end - 2)
  if fit_response(prompt, last_rows, paragraphs, positions, height) is some(part) { return part }
  if paragraphs.get(prompt + 1)?.role is not some(:response) { return none }

  Exchange { start: end - 1, end: positions[prompt + 1].start + 1, prompt, last: prompt + 1 }
}

// `start` is the row of the prompt that the page would begin with.
fn fit_response(
  prompt: Int,
  start: Int,
  paragraphs: [Paragraph],
  positions: [Position],
  height: Size,
) -> Exchange? {
  proved require are_placed(paragraphs, positions) and 0 <= prompt < paragraphs.size
  claim if result is some(exchange) {
    prompt < exchange.last < paragraphs.size
      and exchange.prompt == prompt
      and is_unbroken(paragraphs, prompt, exchange.last)
      and exchange.start == start
      and exchange.end == positions[exchange.last].end
      and exchange.end - start <= height
      and paragraphs[exchange.last].role is :response
      and every at in prompt + 1..exchange.last + 1 { not is_prompt(paragraphs, at) }
  }

  claim every response in prompt + 1..paragraphs.size {
    if answers(paragraphs, prompt, response) and positions[response].end - start <= height {
      result is some(exchange) and response <= exchange.last
    }
  }

  var last = prompt
  for next in prompt + 1..paragraphs.size {
    invariant prompt <= last < next
      and (last == prompt
        or (paragraphs[last].role is :response and positions[last].end - start <= height))
    invariant every at in last + 1..next { paragraphs[at].role is not :response }

    if positions[next].end - start > height { break }
    if not continues_exchange(paragraphs[last], paragraphs[next]) { break }
    if paragraphs[next].role is :response { last = next }
  }

  if last > prompt { Exchange { start, end: positions[last].end, prompt, last } } else { none }
}

fn continues_exchange(latest: Paragraph, next: Paragraph) -> Bool {
  match next.role {
    :spoken => false
    :heading => next.is_refrain
    :instruction => true
    // A verse isn't more of the response above it, even if the people say that too.
    :response => next.is_refrain
      or latest.role is not :response
      or not (latest.is_refrain or next.is_first_verse)
  }
}

pub fn mark(take rows: List<Row>, exchanges: [Exchange]) -> List<Row> {
  proved require are_apart(exchanges)
  proved require every exchange in exchanges { 0 <= exchange.start < exchange.end <= rows.size }
  proved require every row in rows { row.bond != :same_page }
  claim every exchange in exchanges {
    pages.is_bound(result, exchange.start, exchange.end)
      and pages.is_free(result, exchange.start)
      and pages.is_free(result, exchange.end)
  }

  claim every at in 0..result.size {
    pages.is_free(result, at) or any exchange in exchanges { exchange.start < at < exchange.end }
  }

  claim result.size == (old rows).size
    and every at, row in result { row.words == (old rows)[at].words }
  claim pages.spelled(result) == pages.spelled(old rows)

  for exchange in exchanges {
    for at in exchange.start + 1..exchange.end { rows[at].bond = :same_page }
  }

  rows
}
