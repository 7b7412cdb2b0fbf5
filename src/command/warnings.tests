// How the command gives warnings.
import server/scenarios { run_command, write_file }
import /src/fixtures { Church, parish }
import /src/main { previewed, with_church }

test "a span that has no days this year gets a warning" with scenarios {
  church = Church {
    calendar: """
      [Seasons]
      School year: first Sunday in September to first Saturday in September
      Year B: January 1 to Sunday after December 25
      Epiphany: January 6 to February 2
      Lent: 46 days before Easter to 1 day before Easter
      Mission: 2026-03-01 to 2026-03-10
      New Year: every Sunday from January 4 to January 5
      """,
    order: "The Lord be with you.\n",
  }

  with_church(church, () => {
    expect run_command("c morning 2027-01-10")
      == previewed(
        pages: """
          ---------- page 1 of 1 ----------
            The Lord be with you.
          """,
        season: "Epiphany",
        warnings: [
          "calendar.txt:2: a span has no days in 2027: School year",
          "calendar.txt:3: a span has no days in 2027: Year B",
        ],
      )
  })
}

test "a file of texts that can't be read as one gets a warning" with scenarios {
  with_church(parish, () => {
    write_file("c/texts/lent.docx", "not ours")
    made = run_command("c morning 2027-03-25")
    expect made.exit_code == 0
    expect made.stderr == "booklet: warning: texts/lent.docx wasn't read, as it isn't a .txt file\n"
  })
}

test "a required text that's down to its title gets a warning" with scenarios {
  with_church(parish, () => {
    write_file("c/orders/morning.txt", each("@use A", "@refrain A\nverse\n@end"))
    title = each("# Antiphon", "! All kneel.")
    write_file("c/texts/a.txt", "@text A\n{title}\n@if weekday is Sunday\nwords\n@end")
    warning =
      "orders/morning.txt:1: this has no words to say on this date, only headings or instructions\n"
    made = run_command("c morning 2027-03-25")
    expect made.exit_code == 0 and made.stderr == "booklet: warning: {warning}"
    expect made.stdout.contains("Warning: {warning}")
    expect run_command("c morning 2027-03-28").stderr == ""
  })
}

test "a reference in a supplied text is printed as it is, with a warning" with scenarios {
  with_church(Church { ..parish, order: "See page 12." }, () => {
    warning = "orders/morning.txt:1: this may leave the reader to look something up: See page 12.\n"
    made = run_command("c morning 2027-03-25")
    expect made.exit_code == 0 and made.stderr == "booklet: warning: {warning}"
    expect made.stdout.contains("\n  See page 12.\n") and made.stdout.contains("Warning: {warning}")
  })
}

test "a reference to one of the congregation's books gets a warning" with scenarios {
  church = Church {
    order: """
      # The Grace (BCP 102)
      The grace of our Lord be with us all.

      The Creed, bcp 358

      ! Hymnal 1982, #390

      Our words are from the BCP and the Hymnal 1982.
      """,
    texts: "@text Spare\nAmen.\n",
  }

  with_church(church, () => {
    write_file("c/books.txt", "// Ours\nBCP\n\nHymnal 1982\n")
    expect run_command("c morning 2027-01-10")
      == previewed(
        pages: """
          ---------- page 1 of 1 ----------
          # The Grace (BCP 102)
            The grace of our Lord be with us all.

            The Creed, bcp 358

          ! Hymnal 1982, #390

            Our words are from the BCP and the Hymnal 1982.
          """,
        warnings: [
          "orders/morning.txt:4: this may leave the reader to look something up: The Creed, bcp 358",
          "orders/morning.txt:6: this may leave the reader to look something up: Hymnal 1982, #390",
        ],
      )
  })
}

test "a list of books that's there and can't be read exits with 2" with scenarios {
  with_church(parish, () => {
    write_file(each("c/books.txt", "c/books.txt/inside"), [0xe9, '\n'])
    refused = run_command("c morning 2027-03-25")
    expect refused.exit_code == 2 and refused.stdout.is_empty()
    expect refused.stderr.contains("books.txt")
  })
}

test "a heading gets its warning if the slot or condition under it prints nothing" with scenarios {
  church = Church {
    order: """
      # Hymn 345
      @optional Hymn 345
      # The Creed, BCP 358
      @if weekday is Monday
      I believe.
      @end
      # Psalm 117
      # Laudate Dominum
      O praise the Lord.
      """,
  }

  with_church(church, () => {
    write_file("c/books.txt", "BCP\n")
    expect run_command("c morning 2027-01-10")
      == previewed(
        pages: """
          ---------- page 1 of 1 ----------
          # Hymn 345
          # The Creed, BCP 358
          # Psalm 117
          # Laudate Dominum
            O praise the Lord.
          """,
        warnings: [
          "orders/morning.txt:1: this may leave the reader to look something up: Hymn 345",
          "orders/morning.txt:3: this may leave the reader to look something up: The Creed, BCP 358",
        ],
        reasons: """
          orders/morning.txt:2: @optional Hymn 345
            "Hymn 345" isn't supplied.
            Left out, as it's optional.

          orders/morning.txt:4: @if weekday is Monday
            Skipped, as the weekday is Sunday.
          """,
      )
  })
}

test "an instruction that stands in for a psalm gets a warning" with scenarios {
  church = Church {
    order: """
      # The Sentence
      The Lord is in his holy temple.
      ! Psalm 11:4
      # The Psalm
      ! Psalm 23
      # The Creed
      BCP 358
      """,
    texts: "@text Spare\nAmen.\n",
  }

  with_church(church, () => {
    expect run_command("c morning 2027-01-10")
      == previewed(
        pages: """
          ---------- page 1 of 1 ----------
          # The Sentence
            The Lord is in his holy temple.

          ! Psalm 11:4

          # The Psalm
          ! Psalm 23

          # The Creed
            BCP 358
          """,
        warnings: [
          "orders/morning.txt:5: this may leave the reader to look something up: Psalm 23",
        ],
      )
  })
}

test "a @show that doesn't apply leaves a heading bare, but a conditional subtitle doesn't"
    with scenarios {
  church = Church {
    order: """
      # Hymn 345
      @show \{day}
      # Psalm 117
      @if weekday is Sunday
      # Laudate Dominum
      @end
      @use ΩΔΗ | ΩΙΔΗ
      """,
    texts: "@text ᾠδή\nO praise the Lord.\n",
  }

  with_church(church, () => {
    expect run_command("c morning 2027-01-10")
      == previewed(
        pages: """
          ---------- page 1 of 1 ----------
          # Hymn 345
          # Psalm 117
          # Laudate Dominum
            O praise the Lord.
          """,
        warnings: [
          "orders/morning.txt:1: this may leave the reader to look something up: Hymn 345",
        ],
        reasons: """
          orders/morning.txt:4: @if weekday is Sunday
            Followed, as the weekday is Sunday.

          orders/morning.txt:7: @use ΩΔΗ | ΩΙΔΗ
            "ΩΔΗ" isn't supplied.
            Used "ᾠδή", from texts/a.txt:1.
          """,
      )
  })
}

const misnamed_collect = Church {
  calendar: "[Apostles]\nSaint Andrew: November 30\n",
  ranking: "[Holy days]\nSaint Andrew\n",
  order: `@use Collect for {day} | Collect for {kind}`,
  texts: """
    @text Collect for St Andrew
    Give us grace to follow.
    @text Collect for Apostles
    Join us together in unity.
    @text Collect for Peace
    Give us thy peace.
    @text Collect for Friday
    Keep us by thy cross.
    @text Harvest hymn
    Come, ye thankful people, come.
    """,
}

test "a misnamed text gets a warning" with scenarios {
  with_church(misnamed_collect, () => {
    write_file("c/orders/evening.txt", "@use Collect for \{weekday} | Collect for Peace\n")
    write_file("c/orders/draft.txt", "@if season is\n")
    expect run_command("c morning 2027-11-30")
      == previewed(
        pages: """
          ---------- page 1 of 1 ----------
            Join us together in unity.
          """,
        date: "Tuesday, November 30, 2027",
        day: "Saint Andrew (rank 1, Holy days)",
        warnings: ["texts/a.txt:1: no slot can name this text: Collect for St Andrew"],
        reasons: """
          orders/morning.txt:1: @use Collect for \{day} | Collect for \{kind}
            "Collect for Saint Andrew" isn't supplied.
            Used "Collect for Apostles", from texts/a.txt:3.
          """,
      )
  })
}

test "a misnamed text gets no warning if no name like it was passed over" with scenarios {
  church = Church { ..misnamed_collect, order: `@use Collect for {kind} | Collect for {day}` }
  with_church(church, () => {
    write_file("c/orders/evening.txt", "@use Collect for \{weekday} | Collect for Peace\n")
    expect run_command("c morning 2027-11-30")
      == previewed(
        pages: """
          ---------- page 1 of 1 ----------
            Join us together in unity.
          """,
        date: "Tuesday, November 30, 2027",
        day: "Saint Andrew (rank 1, Holy days)",
        reasons: """
          orders/morning.txt:1: @use Collect for \{kind} | Collect for \{day}
            Used "Collect for Apostles", from texts/a.txt:3.
          """,
      )
  })
}

const slot_for_peace = "@use Collect for Peace\n"

// Returns whether a text that only the given file names gets a warning.
fn is_peace_misnamed(path: Str, contents: [u8]) -> Bool {
  write_file("c/orders/morning.txt", "@use Collect for \{day} | Greeting")
  write_file("c/texts/b.txt", "@text Collect for Peace\nGive us thy peace.")
  write_file(path, contents)
  made = run_command("c morning 2027-03-25")
  expect made.exit_code == 0 and made.stdout.contains("The Lord be with you.")
  expect made.stderr is ""
    | "booklet: warning: texts/b.txt:1: no slot can name this text: Collect for Peace\n"
  not made.stderr.is_empty()
}

test "another order's slots count, unless it has a mistake or can't be read" with scenarios {
  with_church(parish, () => {
    path = "c/orders/evening.txt"
    expect not is_peace_misnamed(path, "{slot_for_peace}@use Unsupplied")
    for mistake in ["@end", "@if day is Unknown\n@end", "\u{1b}"] {
      expect is_peace_misnamed(path, "{slot_for_peace}{mistake}")
    }

    expect is_peace_misnamed(path, concat([slot_for_peace, [0xe9]]))
  })
}

test "only the orders among the files in orders/ count" with scenarios {
  with_church(parish, () => {
    name = each("evening.txt.bak", ".evening.txt", "~$evening.txt", "old.txt/evening.txt")
    expect is_peace_misnamed("c/orders/{name}", slot_for_peace)
  })
}
