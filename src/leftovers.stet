// Spots printed lines that seem to send the reader elsewhere, such as "see page 12". They have to
// be printed as supplied, so all that can be done is to tell the volunteer. This only knows
// English.
import unicode
import ./expand { Paragraph }

const numbered: [Str; 4] = ["page", "pages", "p", "pp"]
const cues: [Str; 4] = ["refrain", "chorus", "antiphon", "repeat"]

fn is_word_part(character: Char) -> Bool {
  unicode.is_letter(character) or character.is_digit() or character == '&'
}

fn seems_a_reference(text: Str, is_heading: Bool) -> Bool {
  lowered = text.lower_ascii()
  words = unicode
    .split_where(lowered, character => not is_word_part(character))
    .filter(word => not word.is_empty())
  for at, word in words {
    if word == "etc" or word == "&c" { return true }
    next = words.get(at + 1) else continue
    if numbered.has(word) and next[0].is_digit() { return true }
    if (word == "see" or word == "as") and (next == "above" or next == "below") { return true }
  }

  // A heading may well be the one word "Refrain".
  not is_heading
    and not words.is_empty()
    and words.all(word => cues.has(word) or word == "the")
    and words.any(word => cues.has(word))
}

// Returns one warning for each such line, however often it's printed.
pub fn warnings(paragraphs: [Paragraph]) -> List<Text> {
  var found = Set<Text>()
  for paragraph in paragraphs {
    for line in paragraph.lines {
      if seems_a_reference(line.text, is_heading: paragraph.role is :heading) {
        found.add("{line.place}: this may leave the reader to look something up: {line.text}")
      }
    }
  }

  found.keys()
}
