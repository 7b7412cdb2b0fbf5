// Keeps a page from being turned between a verse and its refrain. A verse here is whatever a
// refrain follows, as in refrains.stet. The verses that @verse marks are in numbering.stet.
import ./exchanges { Exchange, Position, is_in_order }
import ./expand { Paragraph }
import ./pages { Row }
import ./refrains { is_said, is_silent }

spec fn follows_refrain(paragraphs: [Paragraph], at: Int) -> Bool {
  any above in 0..min(at, paragraphs.size) {
    is_said(paragraphs[above])
      and paragraphs[above].is_refrain
      and is_silent(paragraphs, above + 1, at)
  }
}

spec fn opens_verse(paragraphs: [Paragraph], at: Int) -> Bool {
  0 <= at < paragraphs.size
    and is_said(paragraphs[at])
    and not paragraphs[at].is_refrain
    and (paragraphs[at].role is :spoken
      or paragraphs[at].is_first_verse
      or follows_refrain(paragraphs, at))
}

// The paragraphs from `first` to `last` are one verse and its refrain.
pub spec fn has_refrain(paragraphs: [Paragraph], first: Int, last: Int) -> Bool {
  0 <= first < last < paragraphs.size
    and opens_verse(paragraphs, first)
    and is_said(paragraphs[last])
    and paragraphs[last].is_refrain
    and paragraphs[last].ends_refrain
    and every at in first + 1..last + 1 { not opens_verse(paragraphs, at) }
}

// `top` is the verse itself, or one of the headings and instructions just above a verse in bold.
pub spec fn goes_with(paragraphs: [Paragraph], top: Int, first: Int) -> Bool {
  0 <= top <= first < paragraphs.size
    and (top == first
      or (paragraphs[first].role is :response and is_silent(paragraphs, top, first)))
}

pub spec fn fit(positions: [Position], first: Int, last: Int, height: Int) -> Bool {
  0 <= first <= last < positions.size and positions[last].end - positions[first].start <= height
}

// This is just above a verse in bold that fits on a page with its refrain, but not with this too.
pub spec fn gives_way(
  paragraphs: [Paragraph],
  positions: [Position],
  height: Int,
  at: Int,
) -> Bool {
  any first in 0..paragraphs.size {
    any last in 0..paragraphs.size {
      has_refrain(paragraphs, first, last)
        and goes_with(paragraphs, at, first)
        and fit(positions, first, last, height)
        and not fit(positions, at, last, height)
    }
  }
}

pub spec fn has_spoken_prompt(paragraphs: [Paragraph], first: Int) -> Bool {
  any prompt, paragraph in paragraphs {
    paragraph.role is :spoken and exchanges.answers(paragraphs, prompt, first)
  }
}

// The next thing that's said is another refrain, or the people's answer to the leader's last words.
pub spec fn runs_on(paragraphs: [Paragraph], last: Int) -> Bool {
  0 <= last and any next in last + 1..paragraphs.size {
    is_said(paragraphs[next])
      and is_silent(paragraphs, last + 1, next)
      and (paragraphs[next].is_refrain
        or (paragraphs[last].role is :spoken and paragraphs[next].role is :response))
  }
}

// A verse and its refrain that fit on a page, as the paragraphs from `first` to `last`. A verse in
// bold may have a preamble, which is the headings and instructions just above it. Those from `top`
// on fit on its page too, and those from `preamble` up to `top` give way.
pub data Verse { preamble: Int, top: Int, first: Int, last: Int }

spec fn Verse.is_in(self, paragraphs: [Paragraph], positions: [Position], height: Int) -> Bool {
  0 <= @preamble <= @top <= @first
    and has_refrain(paragraphs, @first, @last)
    and goes_with(paragraphs, @preamble, @first)
    and (@preamble == 0 or paragraphs[@first].role is :spoken or is_said(paragraphs[@preamble - 1]))
    and fit(positions, @top, @last, height)
    and every at in @preamble..@top { not fit(positions, at, @last, height) }
}

spec fn are_apart(verses: [Verse]) -> Bool {
  every at, verse in verses {
    every above in 0..at { verses[above].last < verse.preamble }
  }
}

// A verse that has one refrain inside another takes as many of them as fit.
pub fn find(paragraphs: [Paragraph], positions: [Position], height: Size) -> List<Verse> {
  proved require positions.size == paragraphs.size and is_in_order(positions)
  claim are_apart(result)
  claim every verse in result { verse.is_in(paragraphs, positions, height) }
  claim every last in 0..paragraphs.size {
    every first in 0..last {
      if has_refrain(paragraphs, first, last) and fit(positions, first, last, height) {
        any verse in result { verse.first == first and last <= verse.last }
      }
    }
  }

  var found = List<Verse>(), latest: Int? = none, is_after_refrain = false
  for at, paragraph in paragraphs {
    invariant is_after_refrain == follows_refrain(paragraphs, at)
    invariant if latest is some(first) { first < at and opens_verse(paragraphs, first) }
    invariant every above in (latest else -1) + 1..at { not opens_verse(paragraphs, above) }
    invariant every verse in found {
      verse.last < at and verse.is_in(paragraphs, positions, height)
    }

    if not paragraph.role.is_said { continue }
    if not paragraph.is_refrain {
      if paragraph.role is :spoken or paragraph.is_first_verse or is_after_refrain { latest = at }
    } else if paragraph.ends_refrain
        and latest is some(first)
        and positions[at].end - positions[first].start <= height {
      if found.last()?.first == first { _ = found.pop() }
      found.push(with_preamble(first, at, paragraphs, positions, height))
    }

    is_after_refrain = paragraph.is_refrain
  }

  found
}

fn with_preamble(
  first: Int,
  last: Int,
  paragraphs: [Paragraph],
  positions: [Position],
  height: Size,
) -> Verse {
  proved require positions.size == paragraphs.size and is_in_order(positions)
  proved require has_refrain(paragraphs, first, last) and fit(positions, first, last, height)
  claim result.first == first and result.last == last
  claim result.is_in(paragraphs, positions, height)

  is_in_bold = paragraphs[first].role is :response
  var preamble = first, top = first
  while is_in_bold and preamble > 0 and not paragraphs[preamble - 1].role.is_said {
    preamble -= 1
    if positions[last].end - positions[preamble].start <= height { top = preamble }
  }

  Verse { preamble, top, first, last }
}

pub fn giving_way(verses: [Verse]) -> Set<Int> {
  claim every at: Int {
    result.has(at) == any verse in verses { verse.preamble <= at < verse.top }
  }

  var found = Set<Int>()
  for verse in verses {
    for at in verse.preamble..verse.top { found.add(at) }
  }

  found
}

// The exchanges have been marked already, and a verse is only joined to one if they fit together.
pub fn mark(
  take rows: List<Row>,
  verses: [Verse],
  positions: [Position],
  height: Size,
) -> List<Row> {
  proved require are_apart(verses) and is_in_order(positions) and pages.all_fit(rows, height)
  proved require every position in positions { position.end <= rows.size }
  proved require every verse in verses {
    0 <= verse.preamble <= verse.top and fit(positions, verse.top, verse.last, height)
  }

  claim pages.all_fit(result, height)
  claim pages.keeps_bonds(old rows, result)
  claim pages.spelled(result) == pages.spelled(old rows)
  claim every verse in verses {
    if pages.is_free(old rows, positions[verse.top].start)
        and pages.is_free(old rows, positions[verse.last].end) {
      pages.is_bound(result, positions[verse.top].start, positions[verse.last].end)
    }
  }

  for done, verse in verses {
    invariant every at in 0..rows.size {
      if (done == 0 or positions[verses[done - 1].last].end <= at) and pages.is_free(old rows, at) {
        pages.is_free(rows, at)
      }
    }

    pages.bind_if_it_fits(edit rows, positions[verse.top].start, positions[verse.last].end, height)
    if verse.preamble < verse.top {
      pages.turn_unless_bound(edit rows, positions[verse.top].start)
    }
  }

  rows
}

// The exchange doesn't cross either end of the verse, except in the two ways that are allowed.
pub spec fn Verse.is_clear_of(
  self,
  exchange: Exchange,
  paragraphs: [Paragraph],
  positions: [Position],
) -> Bool {
  0 <= @top <= @last < positions.size
    and (has_spoken_prompt(paragraphs, @first)
      or not (exchange.start < positions[@top].start < exchange.end))
    and (runs_on(paragraphs, @last) or not (exchange.start < positions[@last].end < exchange.end))
}

pub proof fn stays_clear(
  verse: Verse,
  exchange: Exchange,
  paragraphs: [Paragraph],
  positions: [Position],
  height: Int,
) {
  require positions.size == paragraphs.size and is_in_order(positions)
  require verse.is_in(paragraphs, positions, height) and exchange.is_in(paragraphs, positions)
  require not (verse.preamble <= exchange.prompt < verse.top)
  claim verse.is_clear_of(exchange, paragraphs, positions)
}

// The verse takes in as much of its preamble as fits, and stops where its refrain does.
pub spec fn Verse.is_whole(
  self,
  paragraphs: [Paragraph],
  positions: [Position],
  height: Int,
) -> Bool {
  every last in 0..=@last {
    every top in 0..paragraphs.size {
      if has_refrain(paragraphs, @first, last)
          and goes_with(paragraphs, top, @first)
          and fit(positions, top, last, height)
          and not runs_on(paragraphs, last) {
        @top <= top and @last == last
      }
    }
  }
}

pub proof fn takes_all(verse: Verse, paragraphs: [Paragraph], positions: [Position], height: Int) {
  require verse.is_in(paragraphs, positions, height)
  claim verse.is_whole(paragraphs, positions, height)
}
