// Runs the real main on a simulated machine. The tests in command/ use this setup too, and have a
// file for each subject.
import server/scenarios { CommandResult, read_file, run_command, write_file }
import ./fixtures { Church, parish }

// Puts the church's files in the folder c, along with two that an editor left there.
pub fn with_church(church: Church, scene: fn()) {
  scenarios.run(
    main,
    autostart: false,
    files: [
      ("c/calendar.txt", church.calendar),
      ("c/ranking.txt", church.ranking),
      ("c/orders/morning.txt", church.order),
      ("c/texts/a.txt", church.texts),
      ("c/texts/._a.txt", "not ours"),
      ("c/texts/~$a.txt", "not ours"),
    ],
    scene,
  )
}

// What a run gives if it previews these pages, and a note that has the rest.
pub fn previewed(
  pages: Str,
  date: Str = "Sunday, January 10, 2027",
  season: Str = "none",
  day: Str = "none",
  warnings: [Str] = [],
  reasons: Str? = none,
) -> CommandResult {
  var note = "Why each text was chosen\nmorning, {date}\n\nSeason: {season}\nSpecial day: {day}\n"
  for warning in warnings { note.add("\nWarning: {warning}\n") }
  if reasons is some(given) { note.add("\n{given}\n") }
  CommandResult {
    stdout: "{pages}\n\n{note}",
    stderr: warnings.map(warning => "booklet: warning: {warning}\n").join(""),
  }
}

test "the pages and the note are previewed" with scenarios {
  with_church(Church { ..parish, texts: "" }, () => {
    write_file("c/texts/common.TXT", parish.texts)
    expect run_command("c morning 2027-03-25 --size 60") == CommandResult {
      stdout: """
        ---------- page 1 of 1 ----------
        # Maundy
        # Thursday
          The Lord be with
          you.
        > And also with
        > you.

        Why each text was chosen
        morning, Thursday, March 25, 2027

        Season: Holy Week, Lent
        Special day: Maundy Thursday (rank 1, Great days)
          It outranks Annunciation (rank 2, Holy days).

        orders/morning.txt:2: @use Greeting
          Used "Greeting", from texts/common.TXT:1.

        """,
    }
  })
}

test "a direction mark is kept before a square bracket" with scenarios {
  church = Church { order: "\u{200e}[שמע] Hear, O Israel\n> \u{200f}[Cantor] ברכו את\n" }
  with_church(church, () => {
    expect run_command("c morning 2027-01-10") == previewed(pages: """
      ---------- page 1 of 1 ----------
        \u{200e}[שמע] Hear, O Israel
      > \u{200f}[Cantor] ברכו את
      """)

    expect run_command("c morning 2027-01-10 --out out").exit_code == 0
    html = read_file("out/2027-01-10-morning.html") else panic("it was saved")
    expect html.contains("dir=\"ltr\"><span>\u{200e}[שמע] Hear, O Israel<")
    expect html.contains("dir=\"rtl\"><span>\u{200f}[Cantor] ברכו את<")
  })
}

test "a mistake in the files is pointed out, and nothing is printed" with scenarios {
  with_church(Church { ..parish, order: "Welcome\n@use Creed" }, () => {
    expect run_command("c morning 2027-03-25") == CommandResult {
      exit_code: 1,
      stderr: "booklet: orders/morning.txt:2: nothing fills this slot: \"Creed\" isn't supplied\n",
    }

    write_file("c/orders/morning.txt", "@optional Creed")
    expect run_command("c morning 2027-03-25").stderr.contains("has nothing to print")
  })
}

test "a command that can't be carried out exits with 2" with scenarios {
  with_church(parish, () => {
    write_file("c/orders/latin1.txt", [0xe9, '\n'])
    for arguments in [
      "c morning 2027-02-30",
      "c morning 2027-03-25 --size 15",
      "c evening 2027-03-25",
      "c latin1 2027-03-25",
      "c ../calendar 2027-03-25",
      "c morning 2027-03-25 --out c/texts",
      "chapel morning 2027-03-25",
    ] {
      refused = run_command(arguments)
      expect refused.exit_code == 2 and refused.stdout.is_empty()
    }
  })
}
