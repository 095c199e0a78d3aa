// The command that drives the library in leave/.

import cli
import io
import system
import ./leave/calendars { Calendar }
import ./leave/dates { Period }
import ./leave/office_files
import ./leave/quotes
import ./reports

// Works out what leave costs. FILE is one person's calendar, in JSON. PERIOD is a date or two, and
// either may name a half, as in 2027-03-23:second..2027-04-02:first.
type Command =
  | cost(file: cli.File, period: Period)  // cut a request into charged and free pieces

Command is cli.Cli

type BadFile { message: Text }

fn read_calendar(file: cli.File) -> Calendar fails BadFile {
  source = io.read(file.path()) catch e { fail BadFile { message: "{e.unquoted()}" } }
  office_files.read_calendar(source) catch e { fail BadFile { message: "{file.path()}: {e}" } }
}

fn answer(command: Command) -> Text {
  match command {
    :cost(file, period) => reports.cost_report(quotes.quote(read_calendar(file), period))
  }
}

fn complain(exit_code: u8, message: Str) -> u8 {
  io.report(exit_code, "leave: {system.unquoted_line(message)}")
}

fn main() -> u8 {
  command = cli.read<Command>("leave") catch e { return cli.report(e) }
  report = answer(command) catch e {
    return match e {
      quotes.OutsideCalendar(outside) => complain(1, "{outside}")
      BadFile(bad) => complain(2, bad.message)
    }
  }

  io.write_stdout(report) catch e { return complain(3, "output was lost: {e}") }
  0
}
