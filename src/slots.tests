// Draws names, types each in different ways, and sees whether a slot finds the text.
import ./fixtures { service }

// All of one sign's spellings are the same in a name, and no two signs are.
table Sign    | spellings: Str                             | is_punctuation: Bool {
  a           | "a A"                                      | false
  a_acute     | "á Á a\u{301}"                             | false
  i           | "i I İ ı I\u{307} i\u{307}"                | false
  i_acute     | "í Í ı\u{301}"                             | false
  z           | "z Z"                                      | false
  z_dot       | "ż Ż z\u{307}"                             | false
  alpha       | "α Α ά Ά ὰ ᾶ ἄ Ἁ α\u{301}"                 | false
  iota        | "ι Ι ί ϊ ΐ Ϊ"                              | false
  sigma       | "σ ς Σ"                                    | false
  cyrillic_i  | "и И"                                      | false
  short_i     | "й Й и\u{306}"                             | false
  digit       | "1"                                        | false
  plus        | "+"                                        | false
  apostrophe  | "' ‘ ’ ʼ \u{b4} \u{60} \u{2032}"           | true
  quotation   | "\" “ ” „ « »"                             | true
  dash        | "- \u{2011} – — \u{2212} \u{5be} \u{ff0d}" | true
  stop        | "."                                        | true
  comma       | ","                                        | true
  bracket     | "("                                        | true
  ideographic | "、"                                       | true
}

const spaces: [Str; 4] = [" ", "  ", "\u{a0}", "\t\u{200b} "]

// One sign of a name, and whether there's a space before it.
data Stroke { sign: Sign, is_spaced: Bool, style: u8 }

fn typed(name: [Stroke]) -> Text {
  name
    .map(stroke => {
      spellings = stroke.sign.spellings.words().list()
      space = if stroke.is_spaced { spaces[Int(stroke.style) % spaces.size] } else { "" }
      "{space}{spellings[Int(stroke.style) % spellings.size]}"
    })
    .join("")
}

// The signs, with each space that counts.
fn meaning(name: [Stroke]) -> List<(Sign, Bool)> {
  List.filled_by(name.size, at => {
    is_between_words = at > 0 and not name[at - 1..at + 1].any(each => each.sign.is_punctuation)
    (name[at].sign, name[at].is_spaced and is_between_words)
  })
}

fn finds(wanted: Str, supplied: Str) -> Bool {
  texts = "@text {supplied}\nsupplied\n@text Other\nother"
  service("@use {wanted} | Other", texts).paragraphs[0].lines[0].text == "supplied"
}

test "a slot finds a text just when their names differ in nothing that counts" (
  first: (Stroke, Stroke),
  rest: List<(Stroke, Stroke)>,
) {
  pairs = [first] + rest
  supplied = pairs.map(pair => pair.0)

  // The name is typed again in other styles, then with other spaces, and then with other signs.
  for wanted in [
    pairs.map(((one, other)) => Stroke { ..one, style: other.style }),
    pairs.map(((one, other)) => Stroke { ..other, sign: one.sign }),
    pairs.map(pair => pair.1),
  ] {
    expect finds(typed(wanted), typed(supplied)) == (meaning(wanted) == meaning(supplied))
  }
}

test "every spelling of a sign finds that sign and no other" {
  sign = each(Sign.all)
  for spelling in sign.spellings.words() {
    for other in Sign.all {
      expect finds("x{spelling}x", "x{other.spellings.cut(' ').0}x") == (other == sign)
    }

    expect finds("x {spelling} x", "x{spelling}x") == sign.is_punctuation
  }
}
