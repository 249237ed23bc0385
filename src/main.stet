// The command that drives the library. It reads a tradition, and prints days of its calendar.
import cli
import feasts { Calendar, Span, Tradition }
import io
import scan
import system
import time { Date }

// Builds a church's calendar from the tradition in FILE.
type Command =
  | sheet(SheetRequest)  // print the daily sheet for DATE, or for each day from DATE to LAST
  | year(file: cli.File, year: time.Year)  // list the church year that holds YEAR's Easter
  | moves(file: cli.File, year: time.Year)  // explain every move in that year

Command is cli.Cli

data SheetRequest { file: cli.File, date: Date, last: Date? }
  where date <= (last else date), "LAST is before DATE"

SheetRequest is cli.Cli { file as "FILE", date as "DATE", last as "LAST" }

data Refusal { exit_code: u8, message: Text }

fn load(file: cli.File) -> Calendar {
  text = io.read_text(file.path()) catch e { fail Refusal { exit_code: 2, message: "{e}" } }
  tradition = Tradition.from_json(text) catch e {
    line = e.offset.map(offset => ":{scan.position(text, offset).line}") else ""
    fail Refusal { exit_code: 1, message: "{file}{line}: {e}" }
  }

  Calendar(tradition) catch e { fail Refusal { exit_code: 1, message: "{file}: {e}" } }
}

fn run(command: Command) -> Text {
  match command {
    :sheet(request) => {
      span = Span { first: request.date, last: request.last else request.date }
      load(request.file).days(span).map(feasts.daily_sheet).join("\n")
    }
    :year(file, year) => load(file).year(year).map(feasts.summary_line).join("")
    :moves(file, year) => load(file).year(year).map(feasts.dated_moves).join("")
  }
}

fn report(exit_code: u8, message: Str) -> u8 {
  io.report(exit_code, "feasts: {system.unquoted_line(message)}")
}

fn main() -> u8 {
  command = cli.read<Command>("feasts") catch e { return cli.report(e) }
  output = run(command) catch e {
    return match e {
      Refusal(refusal) => report(refusal.exit_code, refusal.message)
      feasts.NotCovered(outside) => report(1, "{outside}")
    }
  }

  io.with_stdout(add => add(output)) catch e { return report(3, "the output is incomplete: {e}") }
  0
}
