// How the command fills slots.
import server/scenarios { CommandResult, run_command, write_file }
import /src/fixtures { Church, parish }
import /src/main { previewed, with_church }

test "no booklet has a heading whose required text came out empty" with scenarios {
  church = Church { ..parish, order: "# The Collect\n@use Collect for \{day} | Greeting" }
  with_church(church, () => {
    write_file("c/texts/saints.txt", "@text Collect for Saint Andrew\n@optional Nothing")
    expect run_command("c morning 2026-11-30") == CommandResult {
      exit_code: 1,
      stderr: `booklet: orders/morning.txt:2: nothing fills this slot: "Collect for Saint Andrew", `
        + "at texts/saints.txt:1, prints nothing on this date\n",
    }
  })
}

test "the petitions around an optional one that isn't supplied each get their response"
    with scenarios {
  church = Church {
    order: """
      @refrain Mercy
      For the church,
      @optional Petition for \{weekday}
      For the sick,
      @end
      """,
    texts: """
      @text Mercy
      Lord, have mercy.
      @text Petition for Monday
      For all who work,
      """,
  }

  with_church(church, () => {
    expect run_command("c morning 2027-01-10")
      == previewed(
        pages: """
          ---------- page 1 of 1 ----------
            For the church,
          > Lord, have mercy.

            For the sick,
          > Lord, have mercy.
          """,
        reasons: """
          orders/morning.txt:1: @refrain Mercy
            Used "Mercy", from texts/a.txt:1.

          orders/morning.txt:3: @optional Petition for \{weekday}
            "Petition for Sunday" isn't supplied.
            Left out, as it's optional.

          orders/morning.txt:1: @refrain Mercy
            The refrain is written out after 2 verses.
          """,
      )
  })
}

test "texts that use each other stop the booklet" with scenarios {
  texts = "@text Litany\nLet us pray.\n@use Kyrie\n@text Kyrie\nLord, have mercy.\n@use Litany\n"
  with_church(Church { order: "@use Litany\n", texts }, () => {
    expect run_command("c morning 2027-01-10") == CommandResult {
      exit_code: 1,
      stderr: "booklet: texts/a.txt:6: a text uses itself: Litany > Kyrie > Litany\n",
    }
  })
}
