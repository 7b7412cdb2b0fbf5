// Which names count as the same, be they of texts, days, seasons or books.
import unicode
import ./source

// The one character that stands in a key for all the ways of typing it.
fn plain_form(character: Char) -> Char {
  match character {
    '’' | '‘' | 'ʼ' | '´' | '`' | '′' => '\''
    '“' | '”' | '„' | '«' | '»' => '"'
    '\u{2212}' => '-'  // This is the minus sign.
    'ı' => 'i'
    else => if unicode.category(character) is :dash_punctuation { '-' } else { character }
  }
}

// Greek capitals are written without their accents, and İ is an I with a dot above.
fn is_idle_accent(character: Char, letter: Char) -> Bool {
  unicode.category(character) is :nonspacing_mark
    and (unicode.script(letter) is :greek or (letter == 'i' and character == '\u{307}'))
}

pub fn is_punctuation(character: Char) -> Bool {
  unicode.category(character) is :connector_punctuation | :dash_punctuation | :open_punctuation
    | :close_punctuation | :initial_punctuation | :final_punctuation | :other_punctuation
}

// Two names are the same if their keys are. A word processor's punctuation and spaces don't count,
// or a text that was supplied would be passed over for a difference that nobody notices. A key has
// no space beside punctuation, so the keys of a name's parts don't always add up to its own.
pub fn key(name: Str) -> Text {
  var plain = "", last: Char? = none, is_spaced = false
  for typed in unicode.nfd(unicode.name_key(name)).chars {
    if typed.is_space() { is_spaced = true }
    if source.is_unseen(typed) { continue }
    character = plain_form(typed)
    if last is some(previous) {
      if not is_spaced and is_idle_accent(character, previous) { continue }
      if is_spaced and not is_punctuation(previous) and not is_punctuation(character) {
        plain.push(' ')
      }
    }

    plain.push_char(character)
    last = character
    is_spaced = false
  }

  unicode.nfc(plain)
}
