// The command that drives the library.

must only panic explicitly

import cli
import io
import system
import leave/breaks
import leave/calendars { Calendar }
import leave/dates { DateRange, Period }
import leave/office_files
import leave/quotes
import ./amounts { Amount }
import ./reports

// Works out what leave costs. FILE is one person's calendar, in JSON. PERIOD is a date or two, and
// either may name a half, as in 2027-03-23:second..2027-04-02:first.
type Command =
  | cost(file: cli.File, period: Period)  // cut a request into charged and free pieces
  | breaks(file: cli.File, period: Period, BreakOptions)  // suggest the longest breaks in a period

data BreakOptions {
  hours: Amount,            // the budget, as in 22.5 or 22:30
  block: List<DateRange>,   // a date, or a range of them, to stay off
  count: breaks.Count = 5,  // how many to suggest
}

Command is cli.Cli
BreakOptions is cli.Cli { hours as "--hours HOURS", block as "--block DATES" }

type BadFile { message: Text }

fn read_calendar(file: cli.File) -> Calendar fails BadFile {
  source = io.read(file.path()) catch e { fail BadFile { message: "{e.unquoted()}" } }
  office_files.read_calendar(source) catch e { fail BadFile { message: "{file.path()}: {e}" } }
}

fn answer(command: Command) -> Text {
  match command {
    :cost(file, period) => reports.cost_report(quotes.quote(read_calendar(file), period))
    :breaks(file, period, BreakOptions { hours, block, count }) => {
      search = breaks.Search { period, budget: hours.minutes, blocked: block, count }
      reports.breaks_report(hours, breaks.suggest(read_calendar(file), search))
    }
  }
}

fn complain(exit_code: u8, message: Str) -> u8 {
  io.report(exit_code, "leave: {system.unquoted_line(message)}")
}

// Everything for standard output goes through here. It returns the exit code.
fn deliver(output: Str) -> u8 {
  io.write_stdout(output) catch e { return complain(3, "output was lost: {e}") }
  0
}

fn main() -> u8 {
  // A script can tell whether its output arrived, and no library ends the program on its behalf.
  claim if io.write_stdout failed _ { result == 3 }
  claim (result == 0) == (io.write_stdout returned _)
  claim Exit.quit never called

  command = cli.read<Command>("leave", prints_help: false) catch e {
    if e.reason is :help { return deliver(e.help.map(line => "{line}\n").join("")) }
    return cli.report(e)
  }

  report = answer(command) catch e {
    return match e {
      quotes.OutsideCalendar(outside) => complain(1, "{outside}")
      BadFile(bad) => complain(2, bad.message)
    }
  }

  deliver(report)
}
