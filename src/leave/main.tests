// These run the real main on a simulated machine.

import server/scenarios { CommandResult, run_command, start_command, write_file }

const priya: Str = embed "../../examples/priya.json"

fn with_files(scene: fn()) {
  scenarios.run(main, autostart: false, files: [("priya.json", priya), ("empty.json", "")], scene)
}

fn refused(exit_code: u8, message: Str) -> CommandResult {
  CommandResult { exit_code, stderr: "leave: {message}\n" }
}

test "cost explains each date, and totals each leave year" with scenarios {
  expected = """
    Date            Part         Leave year   Cost  Why
    Thu 2027-03-25  second half  2026-04-01  3h45m  would work 13:15-17:00
    Fri 2027-03-26  whole day    2026-04-01   free  public holiday (Good Friday)
    Sat 2027-03-27  whole day    2026-04-01   free  not working
    Sun 2027-03-28  whole day    2026-04-01   free  not working
    Mon 2027-03-29  whole day    2026-04-01   free  public holiday (Easter Monday)
    Tue 2027-03-30  whole day    2026-04-01  7h30m  would work 09:00-12:30 13:00-17:00
    Wed 2027-03-31  whole day    2026-04-01  4h00m  would work 09:00-13:00
    Thu 2027-04-01  whole day    2027-04-01   free  not working
    Fri 2027-04-02  whole day    2027-04-01   free  not working
    Sat 2027-04-03  whole day    2027-04-01   free  not working
    Sun 2027-04-04  whole day    2027-04-01   free  not working
    Mon 2027-04-05  whole day    2027-04-01   free  not working
    Tue 2027-04-06  whole day    2027-04-01   free  not working
    Wed 2027-04-07  first half   2027-04-01  2h00m  would work 13:00-15:00

    Leave year 2026-04-01..2027-03-31  15h15m
    Leave year 2027-04-01..2028-03-31   2h00m
    Total                              17h15m

    """
  with_files(() => {
    expect run_command("cost priya.json 2027-03-25:second..2027-04-07:first")
      == CommandResult { stdout: expected }
    expect run_command("cost priya.json 2027-12-24").stdout.contains("free  shutdown (Winter)\n")
  })
}

test "breaks lists the best, apart from what's blocked" with scenarios {
  expected = """
    22h30m buys any one of these breaks.

    Days    Cost  Away        Period
    17.0  20h00m  Fri to Sun  2027-12-24..2028-01-09
    13.5  19h15m  Tue to Mon  2027-03-16:second..2027-03-29

    """
  search = "breaks priya.json 2027-01-06..2028-03-31 --hours 22.5"
  with_files(() => {
    expect run_command("{search} --block 2027-08-25 --block 2027-12-20..2027-12-23 --count 2")
      == CommandResult { stdout: expected }
    expect run_command(search).stdout.contains("23.5  19h30m  Mon to Wed  2027-12-13:second..")
    expect run_command("breaks priya.json 2027-03-30 --hours 1")
      == CommandResult { stdout: "1h00m buys no break in that period.\n" }
  })
}

// The last column of each row of a report of breaks.
fn periods_suggested(arguments: Str) -> List<Text> {
  result = run_command("breaks priya.json {arguments}")
  expect result.exit_code == 0
  result.stdout.lines()
    .filter(line => line.contains(" to "))
    .map(line => Text(line.cut_last(' ').1 else panic("a row has columns")))
}

test "a budget is kept to the minute" with scenarios {
  with_files(() => {
    // That date's work is 7h30m.
    halves: List<Text> = ["2027-03-30:first", "2027-03-30:second"]
    expect periods_suggested("2027-03-30 --hours 7:30") == ["2027-03-30"]
    for hours in ["7:29", "7.499999", "3:45"] {
      expect periods_suggested("2027-03-30 --hours {hours}") == halves
    }

    expect periods_suggested("2027-03-30 --hours 3:44").is_empty()
  })
}

test "every --block is kept to" with scenarios {
  with_files(() => {
    // All of Easter is free, so only the blocked dates divide it.
    expect periods_suggested(
      "2027-03-26..2027-03-29 --hours 0 --block 2027-03-28 --block 2027-03-26"
    ) == ["2027-03-27", "2027-03-29"]
  })
}

test "five breaks are listed, unless --count says otherwise" with scenarios {
  with_files(() => {
    expect periods_suggested("2027-03-01..2027-05-31 --hours 0").size == 5
    expect periods_suggested("2027-03-01..2027-05-31 --hours 0 --count 7").size == 7
  })
}

test "dates that the calendar doesn't cover exit with 1" with scenarios {
  with_files(() => {
    expect run_command(each("cost", "breaks --hours 8") + " priya.json 2028-03-31..2028-04-01")
      == refused(1, "the patterns and leave years only cover 2026-04-01..2028-03-31")
  })
}

test "a bad file or argument exits with 2" with scenarios {
  with_files(() => {
    expect run_command("cost x.json 2027-03-01") == refused(2, "x.json: no such file or folder")
    expect run_command("cost empty.json 2027-03-01")
      == refused(2, "empty.json: must be JSON, but is empty")
    expect run_command("cost priya.json 2027-03-02..2027-03-01").exit_code == 2
    expect run_command("breaks priya.json 2027-03-01 --hours -1").exit_code == 2
    expect run_command("breaks priya.json 2027-03-01 --hours 8 --count 0").exit_code == 2
  })
}

test "output that's lost exits with 3" with scenarios {
  with_files(() => {
    command = start_command(each("cost", "breaks --hours 8") + " priya.json 2027-03-01")
    command.close_output()
    expect command.wait_for_exit(1s) == 3
    expect command.stderr().starts_with("leave: output was lost: ")
  })
}

test "help is printed for the command that was named" with scenarios {
  expected = """
    usage: leave cost FILE PERIOD
    cut a request into charged and free pieces
      -h, --help

    """
  with_files(() => {
    expect run_command("cost --help") == CommandResult { stdout: expected }
  })
}

test "help that's lost exits with 3" with scenarios {
  with_files(() => {
    command = start_command(each("--help", "breaks -h"))
    command.close_output()
    expect command.wait_for_exit(1s) == 3
    expect command.stderr().starts_with("leave: output was lost: ")
  })
}

test "a holiday or a shutdown needs no name" with scenarios {
  with_files(() => {
    write_file("unnamed.json", priya.replace(`, "name": "Christmas Day"`, "").replace("Winter", ""))
    report = run_command("cost unnamed.json 2027-12-26..2027-12-28").stdout
    expect report.lines()[1..4] == [
      "Sun 2027-12-26  whole day  2027-04-01  free  shutdown",
      "Mon 2027-12-27  whole day  2027-04-01  free  public holiday",
      "Tue 2027-12-28  whole day  2027-04-01  free  public holiday (Boxing Day)",
    ]
  })
}

test "a name can't add a line to the report" with scenarios {
  with_files(() => {
    write_file("forged.json", priya.replace("Good Friday", `Good\nTotal 9h00m`))
    report = run_command("cost forged.json 2027-03-26").stdout
    expect report.lines().filter(line => line.starts_with("Total"))
      == ["Total                              0h00m"]
  })
}
