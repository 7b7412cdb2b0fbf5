// How the command decides which day is kept.
import server/scenarios { CommandResult, run_command }
import /src/fixtures { Church, parish }
import /src/main { previewed, with_church }

test "a tie is reported, and can be settled" with scenarios {
  with_church(parish, () => {
    expect run_command("c morning 2027-11-30") == CommandResult {
      exit_code: 4,
      stderr: `booklet: a tie on 2027-11-30: "Dedication" and "Saint Andrew" share the rank `
        + "\"Holy days\". Choose one with --prefer, or rank them apart in ranking.txt.\n",
    }

    settled = run_command("c morning 2027-11-30 --prefer 'Saint Andrew'")
    expect settled.exit_code == 0 and settled.stdout.contains("# Saint Andrew\n")
    expect run_command("c morning 2027-03-25 --prefer Annunciation").exit_code == 2
  })
}

test "--prefer settles a tie for the highest rank, and can't choose a day below it" with scenarios {
  church = Church {
    calendar: """
      [Seasons]
      Advent: 4th Sunday before December 25 to December 24
      [Apostles]
      Saint Andrew: November 30
      [Parish days]
      Dedication: 2027-11-30
      Market Day: every Tuesday
      """,
    ranking: "[Holy days]\nSaint Andrew\nDedication\n[Lesser days]\nMarket Day\n",
    order: """
      @show \{day} | \{season}
      @use Collect for \{day} | Collect for \{kind} | Collect for \{season}
      """,
    texts: """
      @text Collect for Apostles
      Join us together in unity.
      > Amen.
      @text Collect for Advent
      Give us grace.
      """,
  }

  with_church(church, () => {
    tied = run_command("c morning 2027-11-30")
    expect tied.exit_code == 4 and tied.stdout.is_empty() and tied.stderr.contains("a tie on")

    expect run_command("c morning 2027-11-30 --prefer 'Saint Andrew'")
      == previewed(
        pages: """
          ---------- page 1 of 1 ----------
          # Saint Andrew
            Join us together in unity.
          > Amen.
          """,
        date: "Tuesday, November 30, 2027",
        season: "Advent",
        day: """
          Saint Andrew (rank 1, Holy days)
            It ties with Dedication (rank 1, Holy days), and was chosen by --prefer.
            It outranks Market Day (rank 2, Lesser days).
          """,
        reasons: """
          orders/morning.txt:2: @use Collect for \{day} | Collect for \{kind} | Collect for \{season}
            "Collect for Saint Andrew" isn't supplied.
            Used "Collect for Apostles", from texts/a.txt:1.
          """,
      )

    expect run_command("c morning 2027-11-30 --prefer 'Market Day'") == CommandResult {
      exit_code: 2,
      stderr: "booklet: --prefer: \"Market Day\" isn't a highest-ranked day on 2027-11-30\n",
    }
  })
}

test "conditions see the day and each of its seasons, and the note explains each branch"
    with scenarios {
  church = Church {
    calendar: """
      [Seasons]
      Great Lent: 48 days before Orthodox Easter to 1 day before Orthodox Easter
      Paschal season: Orthodox Easter to 7 weeks after Orthodox Easter
      May: May 1 to May 31
      [Feasts]
      Pascha: Orthodox Easter
      """,
    ranking: "[Great feasts]\nPascha\n",
    order: """
      Let us pray.
      @if season is Great Lent
      Have mercy.
      @else if day is not Pascha
      Glory to God.
      @else
      Christ is risen!
      @end
      > Truly he is risen!
      """,
  }

  with_church(church, () => {
    expect run_command("c morning 2027-05-02")
      == previewed(
        pages: """
          ---------- page 1 of 1 ----------
            Let us pray.
            Christ is risen!
          > Truly he is risen!
          """,
        date: "Sunday, May 2, 2027",
        season: "Paschal season, May",
        day: "Pascha (rank 1, Great feasts)",
        reasons: """
          orders/morning.txt:2: @if season is Great Lent
            Skipped, as the season is Paschal season and May.

          orders/morning.txt:4: @else if day is not Pascha
            Skipped, as the day is Pascha.

          orders/morning.txt:6: @else
            Followed, as no condition before it held.
          """,
      )
  })
}
