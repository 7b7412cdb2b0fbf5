// How the command dates each page.
import server/scenarios { CommandResult, read_file, run_command }
import /src/fixtures { Church }
import /src/main { previewed, with_church }

const greeting = "The Lord be with you.\n> And also with you.\n"

// These are typed just as they're previewed.
const petitions = [
  "the Church", "the world", "our town", "the sick", "the lonely", "the poor", "our homes",
  "the dying",
].map(whom => "  For {whom}, let us pray.\n> Lord, have mercy.")

const litany = petitions.join("\n\n")

test "a dated booklet of one page says so at its foot" with scenarios {
  with_church(Church { order: greeting }, () => {
    expect run_command("c morning 2027-01-10 --dated") == previewed(pages: """
      ---------- page 1 of 1 ----------
        The Lord be with you.
      > And also with you.
      = Sunday, January 10, 2027, page 1 of 1
      """)
  })
}

test "each dated foot comes straight after its page's last line, even a blank one" with scenarios {
  with_church(Church { order: litany }, () => {
    expect run_command("c morning 2027-01-10 --dated") == previewed(pages: """
      ---------- page 1 of 2 ----------
      {petitions[..7].join("\n\n")}

      = Sunday, January 10, 2027, page 1 of 2
      ---------- page 2 of 2 ----------
      {petitions[7]}
      = Sunday, January 10, 2027, page 2 of 2
      """)
  })
}

test "without --dated, the preview has no foot" with scenarios {
  with_church(Church { order: litany }, () => {
    expect run_command("c morning 2027-01-10") == previewed(pages: """
      ---------- page 1 of 2 ----------
      {petitions[..7].join("\n\n")}

      ---------- page 2 of 2 ----------
      {petitions[7]}
      """)
  })
}

test "the foot has the date as @show writes it" with scenarios {
  with_church(Church { order: "@show \{long date}\n{litany}" }, () => {
    expect run_command("c morning 2028-02-29 --dated --size 16 --paper a4") == previewed(
      pages: """
        ---------- page 1 of 1 ----------
        # Tuesday, February 29, 2028
        {petitions.join("\n\n")}
        = Tuesday, February 29, 2028, page 1 of 1
        """,
      date: "Tuesday, February 29, 2028",
    )
  })
}

test "the foot isn't in the note" with scenarios {
  church = Church {
    order: "@use Psalm 117:2\n",
    texts: """
      @text Psalm 117
      @verse 1
      O praise the Lord, all ye nations.
      @verse 2
      His merciful kindness is great toward us.
      """,
  }

  with_church(church, () => {
    expect run_command("c morning 2027-05-02 --dated")
      == previewed(
        pages: """
          ---------- page 1 of 1 ----------
            His merciful kindness is great toward us.
          = Sunday, May 2, 2027, page 1 of 1
          """,
        date: "Sunday, May 2, 2027",
        reasons: """
          orders/morning.txt:1: @use Psalm 117:2
            Used verse 2 of "Psalm 117", from texts/a.txt:1.
          """,
      )
  })
}

test "a dated booklet is saved under the same names, and only its feet differ" with scenarios {
  with_church(Church { order: litany }, () => {
    (html, note) = ("out/2027-01-10-morning.html", "out/2027-01-10-morning-note.txt")
    saved = CommandResult { stdout: "Booklet: {html}, 2 pages\nNote: {note}\n" }
    expect run_command("c morning 2027-01-10 --out out") == saved
    (some(plain_html), plain_note) = (read_file(html), read_file(note)) else panic("it was saved")

    expect run_command("c morning 2027-01-10 --dated --out out") == saved
    expect read_file(note) == plain_note
    expect read_file(html)
      == plain_html
        .replace("<footer>1 / 2<", "<footer>Sunday, January 10, 2027, page 1 of 2<")
        .replace("<footer>2 / 2<", "<footer>Sunday, January 10, 2027, page 2 of 2<")
    expect read_file(html) != plain_html
  })
}

test "a mistake stops a dated booklet, and --dated takes no value" with scenarios {
  with_church(Church { order: "@use Collect for Grace\n" }, () => {
    expect run_command("c morning 2027-01-10 --dated") == CommandResult {
      exit_code: 1,
      stderr: "booklet: orders/morning.txt:1: nothing fills this slot: "
        + "\"Collect for Grace\" isn't supplied\n",
    }

    expect run_command("c morning 2027-01-10 --dated 2027-01-17").exit_code == 2
  })
}

test "a foot that's wider than the page wraps, in the preview and the HTML" with scenarios {
  with_church(Church { order: greeting }, () => {
    command = "c morning 2027-01-10 --dated --size 36"
    expect run_command(command) == previewed(pages: """
      ---------- page 1 of 1 ----------
        The Lord be with you.
      > And also with you.
      = Sunday, January 10, 2027,
      = page 1 of 1
      """)

    expect run_command("{command} --out out").exit_code == 0
    html = read_file("out/2027-01-10-morning.html") else panic("it was saved")
    expect html.contains("<footer>Sunday, January 10, 2027,\npage 1 of 1</footer>")
    expect html.contains(`.rows { height: 554.400pt; }`)
    expect html.contains(`footer { text-align: center; height: 100.800pt; }`)
  })
}
