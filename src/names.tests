// The matching of names: in keys, in slots, on drawn names, and in runs of the command.
import server/scenarios { CommandResult, run_command }
import ./booklet { made_from, plain_files }
import ./fixtures { Church, service }
import ./main { previewed, with_church }

expect key("All  Saints’\u{a0}DAY ") == key("all saints' day")

test "a name is the same with any apostrophe, and with characters that can't be seen" {
  expect key("All Saints{each("‘", "ʼ", "'\u{200b}")} Day") == key("All Saints' Day")
  expect key("Annun\u{ad}ciation \u{feff}") == key("Annunciation")
}

fn finds(wanted: Str, supplied: Str) -> Bool {
  texts = "@text {supplied}\nsupplied\n@text Other\nother"
  service("@use {wanted} | Other", texts).paragraphs[0].lines[0].text == "supplied"
}

test "a name is the same with any hyphen, dash or quotation marks" {
  expect finds("Mid-Lent", "Mid\u{2011}Lent")
  expect finds("Psalm 9:1-8", "Psalm 9:1–8")
  expect finds(`"Stir up"`, "“Stir up”")
}

test "a word processor's punctuation never changes which text is chosen" {
  var files = copy plain_files, at = each(2, 3)
  files[at] = files[at]
    .replace("-", each("\u{2010}", "\u{2011}", "\u{2012}", "–", "—"))
    .replace("'", each("‘", "’", "ʼ"))
    .replace(`"`, each("“", "”", "„"))
  expect made_from(files) == made_from(plain_files)
}

// All of one sign's spellings are the same in a name, and no two signs are.
table Sign    | spellings: Str                             | is_punctuation: Bool {
  a           | "a A"                                      | false
  a_acute     | "á Á a\u{301}"                             | false
  i           | "i I İ ı I\u{307} i\u{307}"                | false
  i_acute     | "í Í ı\u{301}"                             | false
  z           | "z Z"                                      | false
  z_dot       | "ż Ż z\u{307}"                             | false
  alpha       | "α Α ά Ά ὰ ᾶ ἄ Ἁ α\u{301}"                 | false
  iota        | "ι Ι ί ϊ ΐ Ϊ"                              | false
  sigma       | "σ ς Σ"                                    | false
  cyrillic_i  | "и И"                                      | false
  short_i     | "й Й и\u{306}"                             | false
  digit       | "1"                                        | false
  plus        | "+"                                        | false
  apostrophe  | "' ‘ ’ ʼ \u{b4} \u{60} \u{2032}"           | true
  quotation   | "\" “ ” „ « »"                             | true
  dash        | "- \u{2011} – — \u{2212} \u{5be} \u{ff0d}" | true
  stop        | "."                                        | true
  comma       | ","                                        | true
  bracket     | "("                                        | true
  ideographic | "、"                                       | true
}

const spaces: [Str; 4] = [" ", "  ", "\u{a0}", "\t\u{200b} "]

// One sign of a name, and whether there's a space before it.
data Stroke { sign: Sign, is_spaced: Bool, style: u8 }

fn typed(name: [Stroke]) -> Text {
  name
    .map(stroke => {
      spellings = stroke.sign.spellings.words().list()
      space = if stroke.is_spaced { spaces[Int(stroke.style) % spaces.size] } else { "" }
      "{space}{spellings[Int(stroke.style) % spellings.size]}"
    })
    .join("")
}

// The signs, with each space that counts.
fn meaning(name: [Stroke]) -> List<(Sign, Bool)> {
  List.filled_by(name.size, at => {
    is_between_words = at > 0 and not name[at - 1..at + 1].any(each => each.sign.is_punctuation)
    (name[at].sign, name[at].is_spaced and is_between_words)
  })
}

test "a slot finds a text just when their names differ in nothing that counts" (
  first: (Stroke, Stroke),
  rest: List<(Stroke, Stroke)>,
) {
  pairs = [first] + rest
  supplied = pairs.map(pair => pair.0)

  // The name is typed again in other styles, then with other spaces, and then with other signs.
  for wanted in [
    pairs.map(((one, other)) => Stroke { ..one, style: other.style }),
    pairs.map(((one, other)) => Stroke { ..other, sign: one.sign }),
    pairs.map(pair => pair.1),
  ] {
    expect finds(typed(wanted), typed(supplied)) == (meaning(wanted) == meaning(supplied))
  }
}

test "every spelling of a sign finds that sign and no other" {
  sign = each(Sign.all)
  for spelling in sign.spellings.words() {
    for other in Sign.all {
      expect finds("x{spelling}x", "x{other.spellings.cut(' ').0}x") == (other == sign)
    }

    expect finds("x {spelling} x", "x{spelling}x") == sign.is_punctuation
  }
}

test "a text is found whatever the spaces beside its punctuation, or that punctuation's style"
    with scenarios {
  church = Church {
    order: """
      @use Isaiah 40:1 – 11 | Reading
      @use Isaiah 40:1−11 | Reading
      @use Lord´s Prayer | Reading
      @use Hymn « Gloria » | Reading
      @use John 3: 16 | Reading
      """,
    texts: """
      @text Isaiah 40:1-11
      Comfort ye.
      @text Lord's Prayer
      Our Father.
      @text Hymn "Gloria"
      Glory be to God on high.
      @text John 3
      @verse 16
      The marked verse.
      @text John 3:16
      The whole text.
      @text Reading
      Another reading.
      """,
  }

  with_church(church, () => {
    expect run_command("c morning 2027-01-10")
      == previewed(
        pages: """
          ---------- page 1 of 1 ----------
            Comfort ye.

            Comfort ye.

            Our Father.

            Glory be to God on high.

            The whole text.
          """,
        reasons: """
          orders/morning.txt:1: @use Isaiah 40:1 – 11 | Reading
            Used "Isaiah 40:1-11", from texts/a.txt:1.

          orders/morning.txt:2: @use Isaiah 40:1−11 | Reading
            Used "Isaiah 40:1-11", from texts/a.txt:1.

          orders/morning.txt:3: @use Lord´s Prayer | Reading
            Used "Lord's Prayer", from texts/a.txt:3.

          orders/morning.txt:4: @use Hymn « Gloria » | Reading
            Used "Hymn "Gloria"", from texts/a.txt:5.

          orders/morning.txt:5: @use John 3: 16 | Reading
            Used "John 3:16", from texts/a.txt:10.
          """,
      )
  })
}

test "a text is found in Turkish or Greek capitals, but other accents and spaces count"
    with scenarios {
  church = Church {
    order: """
      @use İLAHİ | Other
      @use ΨΑΛΜΟΣ | Other
      @use Cantico | Psalm23 | Other
      """,
    texts: """
      @text İlahi
      One.
      @text Ψαλμός
      Two.
      @text Cántico
      Three.
      @text Psalm 23
      Four.
      @text Other
      Another text.
      """,
  }

  with_church(church, () => {
    expect run_command("c morning 2027-01-10")
      == previewed(
        pages: """
          ---------- page 1 of 1 ----------
            One.

            Two.

            Another text.
          """,
        reasons: """
          orders/morning.txt:1: @use İLAHİ | Other
            Used "İlahi", from texts/a.txt:1.

          orders/morning.txt:2: @use ΨΑΛΜΟΣ | Other
            Used "Ψαλμός", from texts/a.txt:3.

          orders/morning.txt:3: @use Cantico | Psalm23 | Other
            "Cantico" isn't supplied.
            "Psalm23" isn't supplied.
            Used "Other", from texts/a.txt:9.
          """,
      )
  })
}

test "the ranking, a condition and a blank match names as a slot does" with scenarios {
  church = Church {
    calendar: "[Apostles]\nSt. Paul: January 10\n",
    ranking: "[Holy days]\nSt.Paul\n",
    order: "@if day is St.Paul\n@use Collect for \{day} | Collect\n@end\n",
    texts: """
      @text Collect for St.Paul
      Keep us in the faith.
      @text Collect
      Another collect.
      """,
  }

  with_church(church, () => {
    expect run_command("c morning 2027-01-10")
      == previewed(
        pages: """
          ---------- page 1 of 1 ----------
            Keep us in the faith.
          """,
        day: "St. Paul (rank 1, Holy days)",
        reasons: """
          orders/morning.txt:1: @if day is St.Paul
            Followed, as the day is St. Paul.

          orders/morning.txt:2: @use Collect for \{day} | Collect
            Used "Collect for St.Paul", from texts/a.txt:1.
          """,
      )
  })
}

test "two texts whose names match are a mistake" with scenarios {
  church = Church {
    order: "@use St. Andrew\n",
    texts: "@text St. Andrew\nOne.\n@text St.Andrew\nTwo.\n",
  }

  with_church(church, () => {
    expect run_command("c morning 2027-01-10") == CommandResult {
      exit_code: 1,
      stderr: "booklet: texts/a.txt:3: \"St.Andrew\" is already supplied at texts/a.txt:1\n",
    }
  })
}
