// How the command decides which day is kept.
import server/scenarios { CommandResult, run_command }
import /src/fixtures { parish }
import /src/main { with_church }

test "a tie is reported, and can be settled" with scenarios {
  with_church(parish, () => {
    expect run_command("c morning 2027-11-30") == CommandResult {
      exit_code: 4,
      stderr: `booklet: a tie on 2027-11-30: "Dedication" and "Saint Andrew" share the rank `
        + "\"Holy days\". Choose one with --prefer, or rank them apart in ranking.txt.\n",
    }

    settled = run_command("c morning 2027-11-30 --prefer 'Saint Andrew'")
    expect settled.exit_code == 0 and settled.stdout.contains("# Saint Andrew\n")
    expect run_command("c morning 2027-03-25 --prefer Annunciation").exit_code == 2
  })
}
