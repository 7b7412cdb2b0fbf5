// These tests run the real main on a simulated machine.
import server/scenarios { CommandResult, check_concurrent, read_file, run_command, write_file }
import ./fixtures { Church, parish }

// Puts the church's files in the folder c, along with two that an editor left there.
fn with_church(church: Church, scene: fn()) {
  scenarios.run(
    main,
    autostart: false,
    files: [
      ("c/calendar.txt", church.calendar),
      ("c/ranking.txt", church.ranking),
      ("c/orders/morning.txt", church.order),
      ("c/texts/a.txt", church.texts),
      ("c/texts/._a.txt", "not ours"),
      ("c/texts/~$a.txt", "not ours"),
    ],
    scene,
  )
}

// What a run gives if it previews these pages, and a note that has the rest.
fn previewed(
  pages: Str,
  date: Str = "Sunday, January 10, 2027",
  season: Str = "none",
  day: Str = "none",
  warnings: [Str] = [],
  reasons: Str? = none,
) -> CommandResult {
  var note = "Why each text was chosen\nmorning, {date}\n\nSeason: {season}\nSpecial day: {day}\n"
  for warning in warnings { note.add("\nWarning: {warning}\n") }
  if reasons is some(given) { note.add("\n{given}\n") }
  CommandResult {
    stdout: "{pages}\n\n{note}",
    stderr: warnings.map(warning => "booklet: warning: {warning}\n").join(""),
  }
}

test "the pages and the note are previewed" with scenarios {
  with_church(Church { ..parish, texts: "" }, () => {
    write_file("c/texts/common.TXT", parish.texts)
    expect run_command("c morning 2027-03-25 --size 60") == CommandResult {
      stdout: """
        ---------- page 1 of 1 ----------
        # Maundy
        # Thursday
          The Lord be with
          you.
        > And also with
        > you.

        Why each text was chosen
        morning, Thursday, March 25, 2027

        Season: Holy Week, Lent
        Special day: Maundy Thursday (rank 1, Great days)
          It outranks Annunciation (rank 2, Holy days).

        orders/morning.txt:2: @use Greeting
          Used "Greeting", from texts/common.TXT:1.

        """,
    }
  })
}

test "a tie is reported, and can be settled" with scenarios {
  with_church(parish, () => {
    expect run_command("c morning 2027-11-30") == CommandResult {
      exit_code: 4,
      stderr: `booklet: a tie on 2027-11-30: "Dedication" and "Saint Andrew" share the rank `
        + "\"Holy days\". Choose one with --prefer, or rank them apart in ranking.txt.\n",
    }

    settled = run_command("c morning 2027-11-30 --prefer 'Saint Andrew'")
    expect settled.exit_code == 0 and settled.stdout.contains("# Saint Andrew\n")
    expect run_command("c morning 2027-03-25 --prefer Annunciation").exit_code == 2
  })
}

test "a mistake in the files is pointed out, and nothing is printed" with scenarios {
  with_church(Church { ..parish, order: "Welcome\n@use Creed" }, () => {
    expect run_command("c morning 2027-03-25") == CommandResult {
      exit_code: 1,
      stderr: "booklet: orders/morning.txt:2: nothing fills this slot: \"Creed\" isn't supplied\n",
    }

    write_file("c/orders/morning.txt", "@optional Creed")
    expect run_command("c morning 2027-03-25").stderr.contains("has nothing to print")
  })
}

test "no booklet has a heading whose required text came out empty" with scenarios {
  church = Church { ..parish, order: "# The Collect\n@use Collect for \{day} | Greeting" }
  with_church(church, () => {
    write_file("c/texts/saints.txt", "@text Collect for Saint Andrew\n@optional Nothing")
    expect run_command("c morning 2026-11-30") == CommandResult {
      exit_code: 1,
      stderr: `booklet: orders/morning.txt:2: nothing fills this slot: "Collect for Saint Andrew", `
        + "at texts/saints.txt:1, prints nothing on this date\n",
    }
  })
}

test "a required text that's down to its title gets a warning" with scenarios {
  with_church(parish, () => {
    write_file("c/orders/morning.txt", each("@use A", "@refrain A\nverse\n@end"))
    title = each("# Antiphon", "! All kneel.")
    write_file("c/texts/a.txt", "@text A\n{title}\n@if weekday is Sunday\nwords\n@end")
    warning =
      "orders/morning.txt:1: this has no words to say on this date, only headings or instructions\n"
    made = run_command("c morning 2027-03-25")
    expect made.exit_code == 0 and made.stderr == "booklet: warning: {warning}"
    expect made.stdout.contains("Warning: {warning}")
    expect run_command("c morning 2027-03-28").stderr == ""
  })
}

test "a command that can't be carried out exits with 2" with scenarios {
  with_church(parish, () => {
    write_file("c/orders/latin1.txt", [0xe9, '\n'])
    for arguments in [
      "c morning 2027-02-30",
      "c morning 2027-03-25 --size 15",
      "c evening 2027-03-25",
      "c latin1 2027-03-25",
      "c ../calendar 2027-03-25",
      "c morning 2027-03-25 --out c/texts",
      "chapel morning 2027-03-25",
    ] {
      refused = run_command(arguments)
      expect refused.exit_code == 2 and refused.stdout.is_empty()
    }
  })
}

const keep_andrew = "c morning 2027-11-30 --out out --prefer 'Saint Andrew'"
const keep_dedication = "c morning 2027-11-30 --out out --prefer Dedication"
const saved_booklet = "out/2027-11-30-morning.html"
const saved_note = "out/2027-11-30-morning-note.txt"

test "the booklet and its note are saved, but only once a tie is settled" with scenarios {
  with_church(parish, () => {
    expect run_command("c morning 2027-11-30 --out out").exit_code == 4
    expect read_file(saved_booklet) is none and read_file(saved_note) is none

    expect run_command(keep_andrew)
      == CommandResult { stdout: "Booklet: {saved_booklet}, 1 page\nNote: {saved_note}\n" }
    expect read_file(saved_booklet) is some(html) and html.contains("And also with you.")
    expect read_file(saved_note) is some(note) and note.contains("Special day: Saint Andrew")
  })
}

test "type is 20 points on letter paper, unless the command says otherwise" with scenarios {
  with_church(parish, () => {
    for (options, paper, size) in [("", "letter", 20), (" --paper a4 --size 28", "a4", 28)] {
      expect run_command(keep_andrew + options).exit_code == 0
      expect read_file(saved_booklet) is some(html)
        and html.contains("size: {paper};")
        and html.contains("font: {size}pt/")
    }
  })
}

test "a folder that can't be written exits with 3" with scenarios {
  with_church(parish, () => {
    write_file("out", "a file is in the way")
    expect run_command(keep_andrew).exit_code == 3
  })
}

test "two runs at once act as if one ran after the other" with scenarios {
  with_church(parish, () => check_concurrent(keep_andrew, keep_dedication))
}

test "whatever fails, a booklet is whole and is beside its own note" with scenarios {
  with_church(parish, () => {
    expect run_command(keep_andrew).exit_code == 0
    exit_code = simulate(() => run_command(keep_dedication).exit_code)

    html = read_file(saved_booklet) else {
      expect exit_code != 0
      return
    }

    is_new = html.contains("Dedication")
    expect html.trim().ends_with("</section>") and (is_new or exit_code != 0)
    expect read_file(saved_note) is some(note) and note.contains("day: Dedication") == is_new
  })
}

test "a reference in a supplied text is printed as it is, with a warning" with scenarios {
  with_church(Church { ..parish, order: "See page 12." }, () => {
    warning = "orders/morning.txt:1: this may leave the reader to look something up: See page 12.\n"
    made = run_command("c morning 2027-03-25")
    expect made.exit_code == 0 and made.stderr == "booklet: warning: {warning}"
    expect made.stdout.contains("\n  See page 12.\n") and made.stdout.contains("Warning: {warning}")
  })
}

test "a file of texts that can't be read as one gets a warning" with scenarios {
  with_church(parish, () => {
    write_file("c/texts/lent.docx", "not ours")
    made = run_command("c morning 2027-03-25")
    expect made.exit_code == 0
    expect made.stderr == "booklet: warning: texts/lent.docx wasn't read, as it isn't a .txt file\n"
  })
}

test "a hymn's title ends the page before, if it doesn't fit with the verse and refrain"
    with scenarios {
  church = Church {
    order: """
      The Lord be with you.
      > And with thy spirit.
      # We Plough the Fields
      @refrain All good gifts
      > We plough the fields, and scatter
      > The good seed on the land,
      > But it is fed and watered
      > By God's almighty hand;
      > He sends the snow in winter,
      > The warmth to swell the grain,
      > The breezes and the sunshine,
      > And soft refreshing rain.
      @end
      """,
    texts: """
      @text All good gifts
      All good gifts around us
      Are sent from heaven above;
      Then thank the Lord, O thank the Lord,
      For all his love.
      """,
  }

  with_church(church, () => {
    expect run_command("c morning 2027-01-10 --size 30")
      == previewed(
        pages: """
          ---------- page 1 of 2 ----------
            The Lord be with you.
          > And with thy spirit.

          # We Plough the Fields
          ---------- page 2 of 2 ----------
          > We plough the fields, and scatter
          > The good seed on the land,
          > But it is fed and watered
          > By God's almighty hand;
          > He sends the snow in winter,
          > The warmth to swell the grain,
          > The breezes and the sunshine,
          > And soft refreshing rain.

          > All good gifts around us
          > Are sent from heaven above;
          > Then thank the Lord, O thank the
          >   Lord,
          > For all his love.
          """,
        reasons: """
          orders/morning.txt:4: @refrain All good gifts
            Used "All good gifts", from texts/a.txt:1.

          orders/morning.txt:4: @refrain All good gifts
            The refrain is written out after 1 verse.
          """,
      )
  })
}

test "an instruction that fits goes with the verse and refrain" with scenarios {
  church = Church {
    order: """
      # The Hymn
      ! All sing.
      @refrain Alleluia
      > The strife is o'er,
      > The battle done,
      > The victory won.
      @end
      """,
    texts: "@text Alleluia\nAlleluia,\nAlleluia!\n",
  }

  with_church(church, () => {
    expect run_command("c morning 2027-01-10 --size 48")
      == previewed(
        pages: """
          ---------- page 1 of 2 ----------
          # The Hymn
          ---------- page 2 of 2 ----------
          ! All sing.

          > The strife is o'er,
          > The battle done,
          > The victory won.

          > Alleluia,
          > Alleluia!
          """,
        reasons: """
          orders/morning.txt:3: @refrain Alleluia
            Used "Alleluia", from texts/a.txt:1.

          orders/morning.txt:3: @refrain Alleluia
            The refrain is written out after 1 verse.
          """,
      )
  })
}

test "a verse stays with its spoken prompt, if the refrain doesn't fit too" with scenarios {
  church = Church {
    order: """
      Christ is risen.
      Let us sing.
      @refrain Alleluia
      > The strife is o'er,
      > The battle done,
      > The victory won.
      @end
      """,
    texts: "@text Alleluia\nAlleluia,\nAlleluia,\nAlleluia!\n",
  }

  with_church(church, () => {
    expect run_command("c morning 2027-01-10 --size 48")
      == previewed(
        pages: """
          ---------- page 1 of 2 ----------
            Christ is risen.
            Let us sing.
          > The strife is o'er,
          > The battle done,
          > The victory won.

          > Alleluia,
          > Alleluia,
          ---------- page 2 of 2 ----------
          > Alleluia!
          """,
        reasons: """
          orders/morning.txt:3: @refrain Alleluia
            Used "Alleluia", from texts/a.txt:1.

          orders/morning.txt:3: @refrain Alleluia
            The refrain is written out after 1 verse.
          """,
      )
  })
}

test "a reference to one of the congregation's books gets a warning" with scenarios {
  church = Church {
    order: """
      # The Grace (BCP 102)
      The grace of our Lord be with us all.

      The Creed, bcp 358

      ! Hymnal 1982, #390

      Our words are from the BCP and the Hymnal 1982.
      """,
    texts: "@text Spare\nAmen.\n",
  }

  with_church(church, () => {
    write_file("c/books.txt", "// Ours\nBCP\n\nHymnal 1982\n")
    expect run_command("c morning 2027-01-10")
      == previewed(
        pages: """
          ---------- page 1 of 1 ----------
          # The Grace (BCP 102)
            The grace of our Lord be with us all.

            The Creed, bcp 358

          ! Hymnal 1982, #390

            Our words are from the BCP and the Hymnal 1982.
          """,
        warnings: [
          "orders/morning.txt:4: this may leave the reader to look something up: The Creed, bcp 358",
          "orders/morning.txt:6: this may leave the reader to look something up: Hymnal 1982, #390",
        ],
      )
  })
}

test "a list of books that's there and can't be read exits with 2" with scenarios {
  with_church(parish, () => {
    write_file(each("c/books.txt", "c/books.txt/inside"), [0xe9, '\n'])
    refused = run_command("c morning 2027-03-25")
    expect refused.exit_code == 2 and refused.stdout.is_empty()
    expect refused.stderr.contains("books.txt")
  })
}

test "an instruction that stands in for a psalm gets a warning" with scenarios {
  church = Church {
    order: """
      # The Sentence
      The Lord is in his holy temple.
      ! Psalm 11:4
      # The Psalm
      ! Psalm 23
      # The Creed
      BCP 358
      """,
    texts: "@text Spare\nAmen.\n",
  }

  with_church(church, () => {
    expect run_command("c morning 2027-01-10")
      == previewed(
        pages: """
          ---------- page 1 of 1 ----------
          # The Sentence
            The Lord is in his holy temple.

          ! Psalm 11:4

          # The Psalm
          ! Psalm 23

          # The Creed
            BCP 358
          """,
        warnings: [
          "orders/morning.txt:5: this may leave the reader to look something up: Psalm 23",
        ],
      )
  })
}

const misnamed_collect = Church {
  calendar: "[Apostles]\nSaint Andrew: November 30\n",
  ranking: "[Holy days]\nSaint Andrew\n",
  order: `@use Collect for {day} | Collect for {kind}`,
  texts: """
    @text Collect for St Andrew
    Give us grace to follow.
    @text Collect for Apostles
    Join us together in unity.
    @text Collect for Peace
    Give us thy peace.
    @text Collect for Friday
    Keep us by thy cross.
    @text Harvest hymn
    Come, ye thankful people, come.
    """,
}

test "a misnamed text gets a warning" with scenarios {
  with_church(misnamed_collect, () => {
    write_file("c/orders/evening.txt", "@use Collect for \{weekday} | Collect for Peace\n")
    write_file("c/orders/draft.txt", "@if season is\n")
    expect run_command("c morning 2027-11-30")
      == previewed(
        pages: """
          ---------- page 1 of 1 ----------
            Join us together in unity.
          """,
        date: "Tuesday, November 30, 2027",
        day: "Saint Andrew (rank 1, Holy days)",
        warnings: ["texts/a.txt:1: no slot can name this text: Collect for St Andrew"],
        reasons: """
          orders/morning.txt:1: @use Collect for \{day} | Collect for \{kind}
            "Collect for Saint Andrew" isn't supplied.
            Used "Collect for Apostles", from texts/a.txt:3.
          """,
      )
  })
}

test "a misnamed text gets no warning if no name like it was passed over" with scenarios {
  church = Church { ..misnamed_collect, order: `@use Collect for {kind} | Collect for {day}` }
  with_church(church, () => {
    write_file("c/orders/evening.txt", "@use Collect for \{weekday} | Collect for Peace\n")
    expect run_command("c morning 2027-11-30")
      == previewed(
        pages: """
          ---------- page 1 of 1 ----------
            Join us together in unity.
          """,
        date: "Tuesday, November 30, 2027",
        day: "Saint Andrew (rank 1, Holy days)",
        reasons: """
          orders/morning.txt:1: @use Collect for \{kind} | Collect for \{day}
            Used "Collect for Apostles", from texts/a.txt:3.
          """,
      )
  })
}

const slot_for_peace = "@use Collect for Peace\n"

// Returns whether a text that only the given file names gets a warning.
fn is_peace_misnamed(path: Str, contents: [u8]) -> Bool {
  write_file("c/orders/morning.txt", "@use Collect for \{day} | Greeting")
  write_file("c/texts/b.txt", "@text Collect for Peace\nGive us thy peace.")
  write_file(path, contents)
  made = run_command("c morning 2027-03-25")
  expect made.exit_code == 0 and made.stdout.contains("The Lord be with you.")
  expect made.stderr is ""
    | "booklet: warning: texts/b.txt:1: no slot can name this text: Collect for Peace\n"
  not made.stderr.is_empty()
}

test "another order's slots count, unless it has a mistake or can't be read" with scenarios {
  with_church(parish, () => {
    path = "c/orders/evening.txt"
    expect not is_peace_misnamed(path, "{slot_for_peace}@use Unsupplied")
    for mistake in ["@end", "@if day is Unknown\n@end", "\u{1b}"] {
      expect is_peace_misnamed(path, "{slot_for_peace}{mistake}")
    }

    expect is_peace_misnamed(path, concat([slot_for_peace, [0xe9]]))
  })
}

test "only the orders among the files in orders/ count" with scenarios {
  with_church(parish, () => {
    name = each("evening.txt.bak", ".evening.txt", "~$evening.txt", "old.txt/evening.txt")
    expect is_peace_misnamed("c/orders/{name}", slot_for_peace)
  })
}

test "a hymn's cited verses are printed with its title and its refrain" with scenarios {
  church = Church {
    order: "@use We Plough: 1, 3",
    texts: """
      @text We Plough
      # We Plough the Fields
      @refrain Good gifts
      @verse 1
      We plough the fields, and scatter
      The good seed on the land.

      @verse 2
      He only is the Maker
      Of all things near and far.

      @verse 3
      We thank thee then, O Father,
      For all things bright and good.
      @end
      ! Please be seated.
      @text Good gifts
      All good gifts around us
      Are sent from heaven above.
      """,
  }

  with_church(church, () => {
    expect run_command("c morning 2027-01-10")
      == previewed(
        pages: """
          ---------- page 1 of 1 ----------
          # We Plough the Fields
            We plough the fields, and scatter
            The good seed on the land.
          > All good gifts around us
          > Are sent from heaven above.

            We thank thee then, O Father,
            For all things bright and good.
          > All good gifts around us
          > Are sent from heaven above.

          ! Please be seated.
          """,
        reasons: """
          orders/morning.txt:1: @use We Plough: 1, 3
            Used verses 1, 3 of "We Plough", from texts/a.txt:1.

              texts/a.txt:3: @refrain Good gifts
                Used "Good gifts", from texts/a.txt:17.

              texts/a.txt:3: @refrain Good gifts
                The refrain is written out after 2 verses.
          """,
      )
  })
}

test "cited verses keep the paragraphs that they have in the whole text" with scenarios {
  church = Church {
    order: "@use John 1:1, 3, 6",
    texts: """
      @text John 1
      @verse 1
      In the beginning was the Word.
      @verse 2
      The same was in the beginning with God.
      @verse 3
      All things were made by him.
      @verse 4
      In him was life.

      @verse 5
      And the light shineth in darkness.
      @verse 6
      There was a man sent from God.
      @always

      Here endeth the lesson.
      > Thanks be to God.
      """,
  }

  with_church(church, () => {
    expect run_command("c morning 2027-01-10")
      == previewed(
        pages: """
          ---------- page 1 of 1 ----------
            In the beginning was the Word.
            All things were made by him.

            There was a man sent from God.

            Here endeth the lesson.
          > Thanks be to God.
          """,
        reasons: """
          orders/morning.txt:1: @use John 1:1, 3, 6
            Used verses 1, 3, 6 of "John 1", from texts/a.txt:1.
          """,
      )
  })
}

test "parts of verses are cited from a fallback that has a blank" with scenarios {
  church = Church {
    calendar: "[Seasons]\nEpiphany: January 6 to February 2",
    order: "@use Psalm 72:1-7 | Psalm for \{season}:1–2a, 45b",
    texts: """
      @text Psalm for Epiphany
      @verse 1a
      O give thanks unto the Lord;
      @verse 1b
      > make known his deeds among the people.
      @verse 2a
      Sing unto him, sing psalms unto him:
      @verse 2b
      > talk ye of all his wondrous works.
      @verse 3
      @use A text that nobody supplied
      @verse 45a
      That they might observe his statutes.
      @verse 45b
      > Praise ye the Lord.
      """,
  }

  with_church(church, () => {
    expect run_command("c morning 2027-01-10")
      == previewed(
        pages: """
          ---------- page 1 of 1 ----------
            O give thanks unto the Lord;
          > make known his deeds among the people.

            Sing unto him, sing psalms unto him:
          > Praise ye the Lord.
          """,
        season: "Epiphany",
        reasons: """
          orders/morning.txt:1: @use Psalm 72:1-7 | Psalm for \{season}:1–2a, 45b
            "Psalm 72:1-7" isn't supplied.
            Used verses 1–2a, 45b of "Psalm for Epiphany", from texts/a.txt:1.
          """,
      )
  })
}

test "a text that's supplied under the whole name is used in place of a verse" with scenarios {
  church = Church {
    order: "@use John 3:16\n@use John 3:17\n@use John 3",
    texts: """
      @text John 3
      @verse 16
      For God so loved the world.
      @verse 17
      For God sent not his Son to condemn.
      @text John 3:16
      So God loved the world.
      """,
  }

  with_church(church, () => {
    expect run_command("c morning 2027-01-10")
      == previewed(
        pages: """
          ---------- page 1 of 1 ----------
            So God loved the world.

            For God sent not his Son to condemn.

            For God so loved the world.
            For God sent not his Son to condemn.
          """,
        reasons: """
          orders/morning.txt:1: @use John 3:16
            Used "John 3:16", from texts/a.txt:6.

          orders/morning.txt:2: @use John 3:17
            Used verse 17 of "John 3", from texts/a.txt:1.

          orders/morning.txt:3: @use John 3
            Used "John 3", from texts/a.txt:1.
          """,
      )
  })
}

const psalms = """
  @text Psalm 119
  @verse 105
  Thy word is a lamp unto my feet.
  @verse 107
  I am afflicted very much.
  @text Psalm 100
  O be joyful in the Lord.
  """

test "a verse that's missing from a range stops the booklet, even in an optional slot"
    with scenarios {
  church = Church {
    order: "Let us say the psalm.\n@optional Psalm 119:105-107 | Psalm 100",
    texts: psalms,
  }

  with_church(church, () => {
    expect run_command("c morning 2027-01-10") == CommandResult {
      exit_code: 1,
      stderr: "booklet: orders/morning.txt:2: the list 105-107 asks for verse 106, "
        + "which isn't marked in \"Psalm 119\", at texts/a.txt:1\n",
    }
  })
}

test "a list that goes backward is a mistake at its slot" with scenarios {
  church = Church { order: "Let us say the psalm.\n@use Psalm 119:107, 105", texts: psalms }

  with_church(church, () => {
    expect run_command("c morning 2027-01-10") == CommandResult {
      exit_code: 1,
      stderr: "booklet: orders/morning.txt:2: the list 107, 105 goes backward to verse 105\n",
    }
  })
}

test "a wrong mark is a mistake even in a text that isn't used" with scenarios {
  church = Church {
    order: "Let us pray.",
    texts: """
      @text Psalm 23
      @verse 1
      The Lord is my shepherd.
      @verse 2b
      He leadeth me beside the still waters.
      """,
  }

  with_church(church, () => {
    expect run_command("c morning 2027-01-10") == CommandResult {
      exit_code: 1,
      stderr: "booklet: texts/a.txt:4: verse 2b can't come after 1: "
        + "numbers go upward, and parts go from a without a gap\n",
    }
  })
}

test "an antiphon can come from its psalm" with scenarios {
  church = Church {
    order: "@refrain Psalm 8:1\n@use Psalm 8:3-4\n@end",
    texts: """
      @text Psalm 8
      # Psalm 8
      @verse 1
      O Lord, how excellent is thy name!

      @verse 3
      When I consider thy heavens,

      @verse 4
      What is man, that thou art mindful of him?
      """,
  }

  with_church(church, () => {
    expect run_command("c morning 2027-01-10")
      == previewed(
        pages: """
          ---------- page 1 of 1 ----------
          # Psalm 8
            When I consider thy heavens,
          > O Lord, how excellent is thy name!

            What is man, that thou art mindful of him?
          > O Lord, how excellent is thy name!
          """,
        reasons: """
          orders/morning.txt:1: @refrain Psalm 8:1
            Used verse 1 of "Psalm 8", from texts/a.txt:1.

          orders/morning.txt:2: @use Psalm 8:3-4
            Used verses 3-4 of "Psalm 8", from texts/a.txt:1.

          orders/morning.txt:1: @refrain Psalm 8:1
            The refrain is written out after 2 verses.
          """,
      )
  })
}

const greeting = "The Lord be with you.\n> And also with you.\n"

// These are typed just as they're previewed.
const petitions = [
  "the Church", "the world", "our town", "the sick", "the lonely", "the poor", "our homes",
  "the dying",
].map(whom => "  For {whom}, let us pray.\n> Lord, have mercy.")

const litany = petitions.join("\n\n")

test "a dated booklet of one page says so at its foot" with scenarios {
  with_church(Church { order: greeting }, () => {
    expect run_command("c morning 2027-01-10 --dated") == previewed(pages: """
      ---------- page 1 of 1 ----------
        The Lord be with you.
      > And also with you.
      = Sunday, January 10, 2027, page 1 of 1
      """)
  })
}

test "each dated foot comes straight after its page's last line, even a blank one" with scenarios {
  with_church(Church { order: litany }, () => {
    expect run_command("c morning 2027-01-10 --dated") == previewed(pages: """
      ---------- page 1 of 2 ----------
      {petitions[..7].join("\n\n")}

      = Sunday, January 10, 2027, page 1 of 2
      ---------- page 2 of 2 ----------
      {petitions[7]}
      = Sunday, January 10, 2027, page 2 of 2
      """)
  })
}

test "without --dated, the preview has no foot" with scenarios {
  with_church(Church { order: litany }, () => {
    expect run_command("c morning 2027-01-10") == previewed(pages: """
      ---------- page 1 of 2 ----------
      {petitions[..7].join("\n\n")}

      ---------- page 2 of 2 ----------
      {petitions[7]}
      """)
  })
}

test "the foot has the date as @show writes it" with scenarios {
  with_church(Church { order: "@show \{long date}\n{litany}" }, () => {
    expect run_command("c morning 2028-02-29 --dated --size 16 --paper a4") == previewed(
      pages: """
        ---------- page 1 of 1 ----------
        # Tuesday, February 29, 2028
        {petitions.join("\n\n")}
        = Tuesday, February 29, 2028, page 1 of 1
        """,
      date: "Tuesday, February 29, 2028",
    )
  })
}

test "the foot isn't in the note" with scenarios {
  church = Church {
    order: "@use Psalm 117:2\n",
    texts: """
      @text Psalm 117
      @verse 1
      O praise the Lord, all ye nations.
      @verse 2
      His merciful kindness is great toward us.
      """,
  }

  with_church(church, () => {
    expect run_command("c morning 2027-05-02 --dated")
      == previewed(
        pages: """
          ---------- page 1 of 1 ----------
            His merciful kindness is great toward us.
          = Sunday, May 2, 2027, page 1 of 1
          """,
        date: "Sunday, May 2, 2027",
        reasons: """
          orders/morning.txt:1: @use Psalm 117:2
            Used verse 2 of "Psalm 117", from texts/a.txt:1.
          """,
      )
  })
}

test "a dated booklet is saved under the same names, and only its feet differ" with scenarios {
  with_church(Church { order: litany }, () => {
    (html, note) = ("out/2027-01-10-morning.html", "out/2027-01-10-morning-note.txt")
    saved = CommandResult { stdout: "Booklet: {html}, 2 pages\nNote: {note}\n" }
    expect run_command("c morning 2027-01-10 --out out") == saved
    (some(plain_html), plain_note) = (read_file(html), read_file(note)) else panic("it was saved")

    expect run_command("c morning 2027-01-10 --dated --out out") == saved
    expect read_file(note) == plain_note
    expect read_file(html)
      == plain_html
        .replace("<footer>1 / 2<", "<footer>Sunday, January 10, 2027, page 1 of 2<")
        .replace("<footer>2 / 2<", "<footer>Sunday, January 10, 2027, page 2 of 2<")
    expect read_file(html) != plain_html
  })
}

test "a mistake stops a dated booklet, and --dated takes no value" with scenarios {
  with_church(Church { order: "@use Collect for Grace\n" }, () => {
    expect run_command("c morning 2027-01-10 --dated") == CommandResult {
      exit_code: 1,
      stderr: "booklet: orders/morning.txt:1: nothing fills this slot: "
        + "\"Collect for Grace\" isn't supplied\n",
    }

    expect run_command("c morning 2027-01-10 --dated 2027-01-17").exit_code == 2
  })
}

test "a foot that's wider than the page wraps, in the preview and the HTML" with scenarios {
  with_church(Church { order: greeting }, () => {
    command = "c morning 2027-01-10 --dated --size 36"
    expect run_command(command).stdout.starts_with("""
      ---------- page 1 of 1 ----------
        The Lord be with you.
      > And also with you.
      = Sunday, January 10, 2027,
      = page 1 of 1

      """)

    expect run_command("{command} --out out").exit_code == 0
    html = read_file("out/2027-01-10-morning.html") else panic("it was saved")
    expect html.contains("<footer>Sunday, January 10, 2027,\npage 1 of 1</footer>")
    expect html.contains(`.rows { height: 554.400pt; }`)
    expect html.contains(`footer { text-align: center; height: 100.800pt; }`)
  })
}

test "a text is found whatever the spaces beside its punctuation, or that punctuation's style"
    with scenarios {
  church = Church {
    order: """
      @use Isaiah 40:1 – 11 | Reading
      @use Isaiah 40:1−11 | Reading
      @use Lord´s Prayer | Reading
      @use Hymn « Gloria » | Reading
      @use John 3: 16 | Reading
      """,
    texts: """
      @text Isaiah 40:1-11
      Comfort ye.
      @text Lord's Prayer
      Our Father.
      @text Hymn "Gloria"
      Glory be to God on high.
      @text John 3
      @verse 16
      The marked verse.
      @text John 3:16
      The whole text.
      @text Reading
      Another reading.
      """,
  }

  with_church(church, () => {
    expect run_command("c morning 2027-01-10")
      == previewed(
        pages: """
          ---------- page 1 of 1 ----------
            Comfort ye.

            Comfort ye.

            Our Father.

            Glory be to God on high.

            The whole text.
          """,
        reasons: """
          orders/morning.txt:1: @use Isaiah 40:1 – 11 | Reading
            Used "Isaiah 40:1-11", from texts/a.txt:1.

          orders/morning.txt:2: @use Isaiah 40:1−11 | Reading
            Used "Isaiah 40:1-11", from texts/a.txt:1.

          orders/morning.txt:3: @use Lord´s Prayer | Reading
            Used "Lord's Prayer", from texts/a.txt:3.

          orders/morning.txt:4: @use Hymn « Gloria » | Reading
            Used "Hymn "Gloria"", from texts/a.txt:5.

          orders/morning.txt:5: @use John 3: 16 | Reading
            Used "John 3:16", from texts/a.txt:10.
          """,
      )
  })
}

test "a text is found in Turkish or Greek capitals, but other accents and spaces count"
    with scenarios {
  church = Church {
    order: """
      @use İLAHİ | Other
      @use ΨΑΛΜΟΣ | Other
      @use Cantico | Psalm23 | Other
      """,
    texts: """
      @text İlahi
      One.
      @text Ψαλμός
      Two.
      @text Cántico
      Three.
      @text Psalm 23
      Four.
      @text Other
      Another text.
      """,
  }

  with_church(church, () => {
    expect run_command("c morning 2027-01-10")
      == previewed(
        pages: """
          ---------- page 1 of 1 ----------
            One.

            Two.

            Another text.
          """,
        reasons: """
          orders/morning.txt:1: @use İLAHİ | Other
            Used "İlahi", from texts/a.txt:1.

          orders/morning.txt:2: @use ΨΑΛΜΟΣ | Other
            Used "Ψαλμός", from texts/a.txt:3.

          orders/morning.txt:3: @use Cantico | Psalm23 | Other
            "Cantico" isn't supplied.
            "Psalm23" isn't supplied.
            Used "Other", from texts/a.txt:9.
          """,
      )
  })
}

test "the ranking, a condition and a blank match names as a slot does" with scenarios {
  church = Church {
    calendar: "[Apostles]\nSt. Paul: January 10\n",
    ranking: "[Holy days]\nSt.Paul\n",
    order: "@if day is St.Paul\n@use Collect for \{day} | Collect\n@end\n",
    texts: """
      @text Collect for St.Paul
      Keep us in the faith.
      @text Collect
      Another collect.
      """,
  }

  with_church(church, () => {
    expect run_command("c morning 2027-01-10")
      == previewed(
        pages: """
          ---------- page 1 of 1 ----------
            Keep us in the faith.
          """,
        day: "St. Paul (rank 1, Holy days)",
        reasons: """
          orders/morning.txt:1: @if day is St.Paul
            Followed, as the day is St. Paul.

          orders/morning.txt:2: @use Collect for \{day} | Collect
            Used "Collect for St.Paul", from texts/a.txt:1.
          """,
      )
  })
}

test "two texts whose names match are a mistake" with scenarios {
  church = Church {
    order: "@use St. Andrew\n",
    texts: "@text St. Andrew\nOne.\n@text St.Andrew\nTwo.\n",
  }

  with_church(church, () => {
    expect run_command("c morning 2027-01-10") == CommandResult {
      exit_code: 1,
      stderr: "booklet: texts/a.txt:3: \"St.Andrew\" is already supplied at texts/a.txt:1\n",
    }
  })
}

test "the petitions around an optional one that isn't supplied each get their response"
    with scenarios {
  church = Church {
    order: """
      @refrain Mercy
      For the church,
      @optional Petition for \{weekday}
      For the sick,
      @end
      """,
    texts: """
      @text Mercy
      Lord, have mercy.
      @text Petition for Monday
      For all who work,
      """,
  }

  with_church(church, () => {
    expect run_command("c morning 2027-01-10")
      == previewed(
        pages: """
          ---------- page 1 of 1 ----------
            For the church,
          > Lord, have mercy.

            For the sick,
          > Lord, have mercy.
          """,
        reasons: """
          orders/morning.txt:1: @refrain Mercy
            Used "Mercy", from texts/a.txt:1.

          orders/morning.txt:3: @optional Petition for \{weekday}
            "Petition for Sunday" isn't supplied.
            Left out, as it's optional.

          orders/morning.txt:1: @refrain Mercy
            The refrain is written out after 2 verses.
          """,
      )
  })
}

test "a span that has no days this year gets a warning" with scenarios {
  church = Church {
    calendar: """
      [Seasons]
      School year: first Sunday in September to first Saturday in September
      Year B: January 1 to Sunday after December 25
      Epiphany: January 6 to February 2
      Lent: 46 days before Easter to 1 day before Easter
      Mission: 2026-03-01 to 2026-03-10
      New Year: every Sunday from January 4 to January 5
      """,
    order: "The Lord be with you.\n",
  }

  with_church(church, () => {
    expect run_command("c morning 2027-01-10")
      == previewed(
        pages: """
          ---------- page 1 of 1 ----------
            The Lord be with you.
          """,
        season: "Epiphany",
        warnings: [
          "calendar.txt:2: a span has no days in 2027: School year",
          "calendar.txt:3: a span has no days in 2027: Year B",
        ],
      )
  })
}

test "a heading gets its warning if the slot or condition under it prints nothing" with scenarios {
  church = Church {
    order: """
      # Hymn 345
      @optional Hymn 345
      # The Creed, BCP 358
      @if weekday is Monday
      I believe.
      @end
      # Psalm 117
      # Laudate Dominum
      O praise the Lord.
      """,
  }

  with_church(church, () => {
    write_file("c/books.txt", "BCP\n")
    expect run_command("c morning 2027-01-10")
      == previewed(
        pages: """
          ---------- page 1 of 1 ----------
          # Hymn 345
          # The Creed, BCP 358
          # Psalm 117
          # Laudate Dominum
            O praise the Lord.
          """,
        warnings: [
          "orders/morning.txt:1: this may leave the reader to look something up: Hymn 345",
          "orders/morning.txt:3: this may leave the reader to look something up: The Creed, BCP 358",
        ],
        reasons: """
          orders/morning.txt:2: @optional Hymn 345
            "Hymn 345" isn't supplied.
            Left out, as it's optional.

          orders/morning.txt:4: @if weekday is Monday
            Skipped, as the weekday is Sunday.
          """,
      )
  })
}

test "a direction mark is kept before a square bracket" with scenarios {
  church = Church { order: "\u{200e}[שמע] Hear, O Israel\n> \u{200f}[Cantor] ברכו את\n" }
  with_church(church, () => {
    expect run_command("c morning 2027-01-10") == previewed(pages: """
      ---------- page 1 of 1 ----------
        \u{200e}[שמע] Hear, O Israel
      > \u{200f}[Cantor] ברכו את
      """)

    expect run_command("c morning 2027-01-10 --out out").exit_code == 0
    html = read_file("out/2027-01-10-morning.html") else panic("it was saved")
    expect html.contains("dir=\"ltr\"><span>\u{200e}[שמע] Hear, O Israel<")
    expect html.contains("dir=\"rtl\"><span>\u{200f}[Cantor] ברכו את<")
  })
}
