// Which names count as the same, be they of texts, days, seasons or books.
import unicode
import ./source

// The one character that stands in a key for all the ways of typing it.
fn plain_form(character: Char) -> Char {
  match character {
    '’' | '‘' | 'ʼ' | '´' | '`' | '′' => '\''
    '“' | '”' | '„' | '«' | '»' => '"'
    '\u{2212}' => '-'  // This is the minus sign.
    'ı' => 'i'
    else => if unicode.category(character) is :dash_punctuation { '-' } else { character }
  }
}

// Greek capitals are written without their accents, and İ is an I with a dot above.
fn is_idle_accent(character: Char, letter: Char) -> Bool {
  unicode.category(character) is :nonspacing_mark
    and (unicode.script(letter) is :greek or (letter == 'i' and character == '\u{307}'))
}

fn is_punctuation(character: Char) -> Bool {
  unicode.category(character) is :connector_punctuation | :dash_punctuation | :open_punctuation
    | :close_punctuation | :initial_punctuation | :final_punctuation | :other_punctuation
}

// Whether a key keeps a space between two characters. A side is none at the end of a name.
fn space_counts(left: Char?, right: Char?) -> Bool {
  not [left, right].any(side => side is some(character) and is_punctuation(character))
}

// Two names are the same if their keys are. A word processor's punctuation and spaces don't count,
// or a text that was supplied would be passed over for a difference that nobody notices. A key has
// no space beside punctuation, so the keys of a name's parts don't always add up to its own.
pub fn key(name: Str) -> Text {
  var plain = "", last: Char? = none, is_spaced = false
  for typed in unicode.nfd(unicode.name_key(name)).chars {
    if typed.is_space() { is_spaced = true }
    if source.is_unseen(typed) { continue }
    character = plain_form(typed)
    if last is some(previous) {
      if not is_spaced and is_idle_accent(character, previous) { continue }
      if is_spaced and space_counts(previous, character) { plain.push(' ') }
    }

    plain.push_char(character)
    last = character
    is_spaced = false
  }

  unicode.nfc(plain)
}

// Returns where a space that's typed at `at` ends in `name`, which is a key and may have dropped
// it.
fn end_of_space(name: Str, at: Int) -> Int? {
  if name[at..].starts_with(" ") { return at + 1 }
  if space_counts(name[..at].chars.last(), name[at..].chars.first()) { none } else { at }
}

// Returns where `words` end in `name`, if it has them from `start` on. `name` is a key, and `words`
// are cut from another, so they may have a space at either end.
pub fn end_of_words(words: Str, name: Str, start: Int) -> Int? {
  at = if words.starts_with(" ") { try end_of_space(name, start) } else { start }
  inner = words.trim()
  if not name[at..].starts_with(inner) { return none }
  if words.ends_with(" ") and not inner.is_empty() { return end_of_space(name, at + inner.size) }
  at + inner.size
}
