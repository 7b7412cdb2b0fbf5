// How the command saves a booklet and its note.
import server/scenarios { CommandResult, check_concurrent, read_file, run_command, write_file }
import /src/fixtures { parish }
import /src/main { with_church }

const keep_andrew = "c morning 2027-11-30 --out out --prefer 'Saint Andrew'"
const keep_dedication = "c morning 2027-11-30 --out out --prefer Dedication"
const saved_booklet = "out/2027-11-30-morning.html"
const saved_note = "out/2027-11-30-morning-note.txt"

test "the booklet and its note are saved, but only once a tie is settled" with scenarios {
  with_church(parish, () => {
    expect run_command("c morning 2027-11-30 --out out").exit_code == 4
    expect read_file(saved_booklet) is none and read_file(saved_note) is none

    expect run_command(keep_andrew)
      == CommandResult { stdout: "Booklet: {saved_booklet}, 1 page\nNote: {saved_note}\n" }
    expect read_file(saved_booklet) is some(html) and html.contains("And also with you.")
    expect read_file(saved_note) is some(note) and note.contains("Special day: Saint Andrew")
  })
}

test "type is 20 points on letter paper, unless the command says otherwise" with scenarios {
  with_church(parish, () => {
    for (options, paper, size) in [("", "letter", 20), (" --paper a4 --size 28", "a4", 28)] {
      expect run_command(keep_andrew + options).exit_code == 0
      expect read_file(saved_booklet) is some(html)
        and html.contains("size: {paper};")
        and html.contains("font: {size}pt/")
    }
  })
}

test "a folder that can't be written exits with 3" with scenarios {
  with_church(parish, () => {
    write_file("out", "a file is in the way")
    expect run_command(keep_andrew).exit_code == 3
  })
}

test "two runs at once act as if one ran after the other" with scenarios {
  with_church(parish, () => check_concurrent(keep_andrew, keep_dedication))
}

test "whatever fails, a booklet is whole and is beside its own note" with scenarios {
  with_church(parish, () => {
    expect run_command(keep_andrew).exit_code == 0
    exit_code = simulate(() => run_command(keep_dedication).exit_code)

    html = read_file(saved_booklet) else {
      expect exit_code != 0
      return
    }

    is_new = html.contains("Dedication")
    expect html.trim().ends_with("</section>") and (is_new or exit_code != 0)
    expect read_file(saved_note) is some(note) and note.contains("day: Dedication") == is_new
  })
}
