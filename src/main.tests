// These tests run the real main on a simulated machine, and try each of its three commands. Those
// in command/ go on to seasons, feasts, intentions and refusals.
import server/scenarios { CommandResult, run_command }
import ./command/files { circle }

// Runs the command where the only file is t.json, which holds this text.
pub fn run_on(file: Str, arguments: Str) -> CommandResult {
  var ran = CommandResult {}
  scenarios.run(main, autostart: false, files: [("t.json", file)], () => {
    ran = run_command(arguments)
  })

  ran
}

test "a sheet shows the day, its mentions, its evening and the reasons" with scenarios {
  expected = """
    Monday 31 May 2027
      Season:    Ordinary Time
      Day:       Visitation (feast)
      Mentioned: Petronilla
      Evening:   Visitation
      - Petronilla (memorial) gives way to Visitation, which ranks higher, and is mentioned.
      - This isn't an ordinary day, so "The sick" waits until Wednesday 2 June 2027.

    """
  expect run_on(circle(), "sheet t.json 2027-05-31") == CommandResult { stdout: expected }
}

test "sheets are the same alone or together" with scenarios {
  dates = ["2027-12-31", "2028-01-01", "2028-01-02"]
  alone = dates.map(date => run_on(circle(), "sheet t.json {date}").stdout)
  expect alone[1].contains("  Evening:   Eve of Sunday in Ordinary Time\n  Intention: Peace\n")
  expect run_on(circle(), "sheet t.json 2027-12-31 2028-01-02").stdout == alone.join("\n")
}

test "a year has a line for each day" with scenarios {
  year = run_on(circle(), "year t.json 2027").stdout
  expect year.lines().size == 365
  expect year.contains(
    "2027-06-01  Joan (from 2027-05-30)\n2027-06-02  Wednesday in Ordinary Time | The sick\n"
  )
}

test "the moves leave out quiet days" with scenarios {
  moves = run_on(circle(), "moves t.json 2027").stdout
  expect moves.contains("\nTuesday 1 June 2027\n  - Joan is transferred from Sunday 30 May 2027")
  expect not moves.contains("Thursday 3 June 2027")
}

test "a damaged file is refused or settled, and never panics" (position: u16, byte: u8) {
  var text = circle().into_bytes()
  text[Int(position) % text.size] = byte
  built = Calendar(Tradition.from_json(text)) catch _ { return }
  expect feasts.daily_sheet(built.day(built.covered.last)).contains("Day:")
}
