// Writes a refrain out after every verse.
import ./expand { Paragraph }
import ./script { Role }

pub spec fn is_said(paragraph: Paragraph) -> Bool { paragraph.role is :spoken | :response }

spec fn is_own(paragraph: Paragraph, role: Role) -> Bool {
  paragraph.role == role and not paragraph.is_refrain
}

// Something has been spoken above this position, since the last heading.
spec fn is_prompted(paragraphs: [Paragraph], at: Int) -> Bool {
  paragraphs.first_items(at)
      .last_where(above => is_own(above, :spoken) or is_own(above, :heading))?.role
    is some(:spoken)
}

// A verse is a spoken paragraph with its responses, or else a response that has no prompt. Either
// takes in any refrain that it already has.
spec fn starts_verse(paragraphs: [Paragraph], at: Int) -> Bool {
  paragraphs.get(at) is some(paragraph)
    and (is_own(paragraph, :spoken)
      or (is_own(paragraph, :response) and not is_prompted(paragraphs, at)))
}

pub spec fn is_silent(paragraphs: [Paragraph], from: Int, to: Int) -> Bool {
  0 <= from and to <= paragraphs.size and every at in from..to { not is_said(paragraphs[at]) }
}

// This is said, and the next thing that's said, if anything is, starts a verse.
spec fn ends_verse(paragraphs: [Paragraph], at: Int) -> Bool {
  0 <= at < paragraphs.size and is_said(paragraphs[at]) and every next in at + 1..paragraphs.size {
    if is_said(paragraphs[next]) and is_silent(paragraphs, at + 1, next) {
      starts_verse(paragraphs, next)
    }
  }
}

fn verse_ends(paragraphs: [Paragraph]) -> Set<Int> {
  claim every at: Int { result.has(at) == ends_verse(paragraphs, at) }

  var ends = Set<Int>(), latest: Int? = none, has_prompt = false
  for at, paragraph in paragraphs {
    invariant has_prompt == is_prompted(paragraphs, at)
    invariant if latest is some(end) { 0 <= end < at and is_said(paragraphs[end]) }
    invariant is_silent(paragraphs, (latest else -1) + 1, at)
    invariant every end: Int {
      ends.has(end) == (end < (latest else -1) and ends_verse(paragraphs, end))
    }

    if paragraph.role is :heading and not paragraph.is_refrain { has_prompt = false }
    if not paragraph.role.is_said { continue }
    continues_verse = paragraph.is_refrain or (paragraph.role is :response and has_prompt)
    if not continues_verse {
      if latest is some(end) { ends.add(end) }
      has_prompt = paragraph.role is :spoken
    }

    latest = at
  }

  if latest is some(end) { ends.add(end) }
  ends
}

// A refrain is the people's, so all of it is a response unless the congregation marked which part
// is.
fn as_refrain(paragraphs: [Paragraph]) -> List<Paragraph> {
  claim result.size == paragraphs.size
  claim every at, paragraph in result {
    paragraph.is_refrain and paragraph.lines == paragraphs[at].lines
  }

  claim if any paragraph in paragraphs { is_said(paragraph) } {
    any paragraph in result { paragraph.role is :response }
  }

  has_response = paragraphs.any(paragraph => paragraph.role is :response)
  var refrain = paragraphs.map(paragraph => Paragraph {
    ..paragraph,
    role: if paragraph.role is :spoken and not has_response { :response } else { paragraph.role },
    is_refrain: true,
    is_first_verse: false,
    ends_refrain: false,
  })

  if refrain.find_last_where(each => each.role.is_said) is some(last) {
    refrain[last].ends_refrain = true
  }

  refrain
}

spec fn interleaved(verses: [Paragraph], refrain: [Paragraph], count: Int) -> [Paragraph] {
  if count <= 0 or count > verses.size { return [] }
  interleaved(verses, refrain, count - 1)
    + [verses[count - 1]]
    + if ends_verse(verses, count - 1) { refrain } else { [] }
}

// The last thing that's said always ends a verse.
proof fn speech_ends_a_verse(verses: [Paragraph]) {
  claim if any paragraph in verses { is_said(paragraph) } {
    any at in 0..verses.size { ends_verse(verses, at) }
  }
}

// `times` is the number of times that the refrain is written out.
pub data Repeated { paragraphs: List<Paragraph>, times: Size }

pub fn repeat(text: [Paragraph], verses: [Paragraph]) -> Repeated {
  // The whole refrain comes after the end of each verse, and nowhere else.
  claim result.paragraphs == interleaved(verses, as_refrain(text), verses.size)
  claim result.times == range_list(0, verses.size).count(at => ends_verse(verses, at))

  // Take the refrains away, and the verses are as they were.
  claim result.paragraphs.filter(each => not each.is_refrain)
    == verses.filter(each => not each.is_refrain)

  // If anything is said, the refrain isn't lost.
  claim (result.times > 0) == any paragraph in verses { is_said(paragraph) }

  proof speech_ends_a_verse(verses)
  refrain = as_refrain(text)
  ends = verse_ends(verses)
  var paragraphs = List<Paragraph>(), times = 0
  for done, paragraph in verses {
    invariant paragraphs == interleaved(verses, refrain, done)
    invariant (times > 0) == any at in 0..done { ends_verse(verses, at) }
    invariant times == range_list(0, done).count(at => ends_verse(verses, at))
    invariant paragraphs.filter(each => not each.is_refrain)
      == verses[..done].filter(each => not each.is_refrain)

    paragraphs.push(paragraph)
    if ends.has(done) {
      paragraphs.extend(refrain)
      times += 1
    }
  }

  Repeated { paragraphs, times }
}
