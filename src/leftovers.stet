// Spots printed lines that seem to send the reader elsewhere, such as "see page 12". They have to
// be printed as supplied, so all that can be done is to tell the volunteer. This only knows
// English.
import unicode
import ./books { Books }
import ./expand { Paragraph }
import ./facts { Fact }
import ./script { Role }

fn is_one_of(word: Str, list: Str) -> Bool { list.words().has(word) }

fn is_word_part(character: Char) -> Bool {
  unicode.is_letter(character) or character.is_digit() or character is '&' | '℟'
}

fn words_of(text: Str) -> List<Str> {
  unicode
    .split_where(text, character => not is_word_part(character))
    .filter(word => not word.is_empty())
}

fn is_number(word: Str?) -> Bool { word is some(found) and found[0].is_digit() }

// One letter doesn't count, or "this hymn I raise" would.
fn is_roman_number(word: Str) -> Bool {
  word.size > 1 and word.chars.all(letter => letter is 'i' | 'v' | 'x')
}

const digits = ascii_set("0123456789")

// As in "page 12", "p12", "page xii" and "Hymn No. 345".
fn has_numbered(words: [Str], nouns: Str) -> Bool {
  for at, word in words {
    if word.find_in(digits) is some(end) and is_one_of(word[..end], nouns) { return true }
    has_number_word = words.get(at + 1) is some("no" | "nos" | "number" | "numbers")
    number = words.get(at + if has_number_word { 2 } else { 1 }) else continue
    if (is_number(number) or is_roman_number(number)) and is_one_of(word, nouns) { return true }
  }

  false
}

fn is_pointer(word: Str) -> Bool {
  word is "see" | "repeat" | "sing" | "turn" | "go" | "refer" | "return" | "cf"
}

const fillers = "the to also back from first second third last final previous opening"

const targets = "verse verses stanza line refrain chorus antiphon above below overleaf "
  + "hymnal hymnbook bulletin insert leaflet sheet"

// As in "see Hymn 345", "repeat the first verse" and "continue as above".
fn points_elsewhere(words: [Str]) -> Bool {
  for at, word in words {
    rest = words[at + 1..]
    if word == "as" and rest.first() is some("above" | "below") { return true }
    if not is_pointer(word) { continue }
    object = rest[rest.find_where(next => not is_one_of(next, fillers)) else continue..]
    if is_one_of(object[0], targets) or is_number(object[0]) or is_number(object.get(1)) {
      return true
    }
  }

  false
}

fn is_cue_word(word: Str) -> Bool {
  word is "refrain" | "chorus" | "antiphon" | "r" | "℟" | "repeat" | "twice" | "x2" | "x3" | "2x"
    | "3x"
}

const opening = ascii_set("([")
const closing = ascii_set(")]")

fn is_cue(text: Str) -> Bool {
  words = words_of(text).filter(word => word != "the")
  not words.is_empty() and words.all(is_cue_word)
}

// A cue counts at the end of a line or in brackets. At the start it only labels what follows.
fn has_cue(text: Str) -> Bool {
  phrases = unicode.split_where(text, character => ".:;!?()[]*–—".chars.has(character))
  if phrases.last_where(phrase => not words_of(phrase).is_empty()) is some(last) and is_cue(last) {
    return true
  }

  text.trim_chars(opening).split_in(opening)[1..].any(part => is_cue(part.split_in(closing)[0]))
}

// A directive only works at the start of a line, so "> @use Amen" is printed as it stands.
fn has_directive(text: Str) -> Bool {
  text.split('@')
    .list()[1..]
    .any(
      rest => is_one_of(rest.cut(' ').0, "use optional refrain show text if else end verse always")
    )
}

// A blank is only filled in a name, so "# {day}" is printed as it stands too.
fn has_blank(text: Str) -> Bool {
  text.split('{').list()[1..].any(rest => Fact.named(rest.cut('}').0) is not none)
}

const psalms = "song songs psalm psalms canticle canticles"

// `has_words` is true if there's something to say under the line's heading, which it may be in.
fn seems_a_reference(line: Str, role: Role, has_words: Bool) -> Bool {
  text = line.lower_ascii()
  words = words_of(text)
  if words.has("etc") or words.has("&c") or has_numbered(words, "page pages p pp pg") {
    return true
  }

  if points_elsewhere(words) or has_directive(text) or has_blank(text) { return true }
  match role {
    // A heading may well be "Refrain" or "Hymn 345", so long as its words are there.
    :heading => not has_words and has_numbered(words, "hymn hymns {psalms}")
    :instruction if not has_words and has_numbered(words, psalms) => true
    :response if text.ends_with("...") or text.ends_with("…") => true
    else => (words.any(is_cue_word) and has_cue(text)) or has_numbered(words, "hymn hymns")
  }
}

// Whether anything is said from `start` up to the next heading.
fn says_something(paragraphs: [Paragraph], start: Int) -> Bool {
  paragraphs[start..].first_where(below => below.role is not :instruction)?.role.is_said else false
}

// Returns how many of the heading's lines, from the top, have no words under them. A title shares
// its subtitle's words, unless something between the two printed nothing.
fn bare_lines(paragraphs: [Paragraph], at: Int) -> Size {
  heading = paragraphs[at]
  if not says_something(paragraphs, at + 1) { return heading.lines.size }
  heading.skips.last_where(above => above < heading.lines.size) else 0
}

// Returns one warning for each such line, however often it's printed.
pub fn warnings(paragraphs: [Paragraph], books: Books) -> List<Text> {
  var found = Set<Text>(), has_words = says_something(paragraphs, 0)
  for at, paragraph in paragraphs {
    is_heading = paragraph.role is :heading
    bare = if is_heading { bare_lines(paragraphs, at) } else { 0 }
    for index, line in paragraph.lines {
      if is_heading { has_words = index >= bare }

      // A heading that has its words under it only credits a book.
      is_credit = is_heading and has_words
      if seems_a_reference(line.seen(), paragraph.role, has_words)
          or (not is_credit and books.are_cited_in(line.text)) {
        found.add("{line.place}: this may leave the reader to look something up: {line.text}")
      }
    }
  }

  found.keys()
}
