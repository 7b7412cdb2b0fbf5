// Writes a refrain out after every verse.
import ./expand { Paragraph }

// Returns the positions of the paragraphs that end a verse. A verse is a spoken paragraph with its
// responses, or else a response that has no prompt. Either takes in any refrain that it already
// has.
pub fn verse_ends(paragraphs: [Paragraph]) -> Set<Int> {
  var ends = Set<Int>(), latest: Int? = none, has_prompt = false
  for at, paragraph in paragraphs {
    if paragraph.role is :heading and not paragraph.is_refrain { has_prompt = false }
    if paragraph.role is :heading | :instruction { continue }
    continues_verse = paragraph.is_refrain or (paragraph.role is :response and has_prompt)
    if not continues_verse {
      if latest is some(end) { ends.add(end) }
      has_prompt = paragraph.role is :spoken
    }

    latest = at
  }

  if latest is some(end) { ends.add(end) }
  ends
}

// A refrain is the people's, so all of it is a response unless the congregation marked which part
// is.
pub fn as_refrain(paragraphs: [Paragraph]) -> List<Paragraph> {
  has_response = paragraphs.any(paragraph => paragraph.role is :response)
  paragraphs.map(paragraph => Paragraph {
    role: if paragraph.role is :spoken and not has_response { :response } else { paragraph.role },
    lines: paragraph.lines,
    is_refrain: true,
  })
}

pub fn interleave(verses: [Paragraph], ends: Set<Int>, refrain: [Paragraph]) -> List<Paragraph> {
  var paragraphs = List<Paragraph>()
  for at, paragraph in verses {
    paragraphs.push(paragraph)
    if ends.has(at) { paragraphs.extend(refrain) }
  }

  paragraphs
}
