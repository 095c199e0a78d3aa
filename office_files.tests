import ./dates { date_of }
import ./examples { day, hours, range }
import ./model { SmallDay, World }

const priya: Str = embed "examples/priya.json"

// Says why the example is refused once `from` is replaced in it.
fn refusal(from: Str, to: Str) -> Text {
  _ = read_calendar(priya.replace(from, to)) catch e { return "{e}" }
  "accepted"
}

test "the example has its patterns, closures and leave years" {
  calendar = read_calendar(priya)
  expect calendar.dates == range("2026-04-01..2028-03-31")
  expect calendar.hours_on(day("2026-04-01")) == hours("09:00-13:00")
  expect calendar.hours_on(day("2026-04-08")) == hours("13:00-17:00")
  expect calendar.hours_on(day("2027-09-04")) == hours("08:00-12:00")
  expect calendar.hours_on(day("2027-09-06")) == hours("22:00-06:00")
  expect calendar.closure_on(day("2027-12-27"))?.kind == :holiday
  expect calendar.closure_on(day("2027-12-31"))?.kind == :shutdown
  expect calendar.closure_on(day("2027-03-27")) is none
}

test "each weekday's name means that weekday" {
  at = each(0..7)
  name = ["mon", "tue", "wed", "thu", "fri", "sat", "sun"][at]
  source = `{"leave_year_boundaries": ["2027-01-01", "2028-01-01"],`
    + `"patterns": [{"from": "2027-01-01", "weeks": [{"DAY": ["09:00-10:00"]}]}]}`
  calendar = read_calendar(source.replace("DAY", name))
  for other in 0..7 {
    expect calendar.hours_on(day("2027-01-04") + other).minutes()
      == if other == at { 60 } else { 0 }
  }
}

fn list_text(items: [Text]) -> Text { "[" + items.join(", ") + "]" }

fn pattern_text(pattern: Pattern) -> Text {
  weeks = pattern.weeks.map(week => {
    days = List.filled_by(7, at => {
      name = ["mon", "tue", "wed", "thu", "fri", "sat", "sun"][at]
      "\"{name}\": " + list_text(week[at].shifts.map(shift => "\"{shift}\""))
    })

    "\{{days.join(", ")}}"
  })

  week_one = if pattern.week_one == pattern.from {
    ""
  } else {
    "\"week_one\": \"{date_of(pattern.week_one)}\", "
  }

  "\{\"from\": \"{date_of(pattern.from)}\", {week_one}\"weeks\": {list_text(weeks)}}"
}

test "all that's written in a file reaches the calendar" (world: World, holidays: List<SmallDay>) {
  given = world.calendar()
  source = `{"leave_year_boundaries": `
    + list_text(given.boundaries.reversed().map(first => "\"{date_of(first)}\""))
    + `, "patterns": `
    + list_text(given.rota.patterns.reversed().map(pattern_text))
    + `, "shutdowns": `
    + list_text(given.closures.map(closure => "\{\"dates\": \"{closure.dates}\"}"))
    + `, "holidays": `
    + list_text(holidays.map(date => "\{\"date\": \"{date_of(date)}\", \"name\": \"Day {date}\"}"))
    + "}"
  closures = holidays.map(date => Closure {
    kind: :holiday,
    dates: DateRange { first: date, last: date },
    name: "Day {date}",
  })

  calendar = read_calendar(source)
  expect calendar.rota == given.rota
  expect calendar.boundaries == given.boundaries
  expect calendar.closures == closures + given.closures
}

test "week one is the week that a pattern starts in, even on a Sunday" {
  source = `{"leave_year_boundaries": ["2027-01-01", "2028-01-01"], "patterns": [`
    + `{"from": "2027-01-10", "weeks": [{"sun": ["09:00-10:00"]}, {"mon": ["11:00-12:00"]}, {}]}]}`
  calendar = read_calendar(source)
  expect calendar.hours_on(day("2027-01-10")) == hours("09:00-10:00")
  expect calendar.hours_on(day("2027-01-11")) == hours("11:00-12:00")
}

fn refusal_of(boundaries: Str, patterns: Str) -> Text {
  source = "\{\"leave_year_boundaries\": [{boundaries}], \"patterns\": [{patterns}]}"
  _ = read_calendar(source) catch e { return "{e}" }
  "accepted"
}

test "a file that covers no date is refused, with what it lacks" {
  year = `"2027-01-01", "2028-01-01"`
  starts_late = `{"from": "2028-01-01", "weeks": [{}]}`
  expect refusal_of(year, "") == "there is no working pattern"
  expect refusal_of(year, `{"from": "2027-01-01", "weeks": []}`)
    == `"patterns[0].weeks": needs at least one week`
  expect refusal_of(year, starts_late)
    == "no working pattern starts before the last leave year ends"
  expect refusal_of(`"2029-01-01"`, starts_late)
    == "a leave year needs two boundaries: its own start and the next year's"
}

test "a mistake is refused, with where it is" {
  expect refusal(`"sat"`, `"saturday"`).ends_with("isn't allowed here. Did you mean sat?")
  expect refusal(`"sat"`, `"fri"`) == `"patterns[1].weeks[1].fri": appears twice`
  expect refusal(`"holidays"`, `"holiday"`).starts_with("line 20: holiday isn't allowed here")
  expect refusal("09:00-15:00", "9-15").starts_with(`"patterns[0].weeks[1].fri[0]": must be two`)
  expect refusal("02:30+1-06:00+1", "02:30-06:00").contains(`tue": must be in order`)
  expect refusal("2027-05-31", "2027-04-31").starts_with(`"holidays[4].date": must be a date`)
  expect refusal("..2027-12-31", "..2027-01-02").starts_with(`"shutdowns[0].dates": must be`)
  expect refusal("2027-09-01", "2026-04-01") == "two working patterns start on 2026-04-01"
  expect refusal("2028-04-01", "2027-04-01") == "two leave years start on 2027-04-01"
  expect refusal("22:00-06:00", "22:00-23:00+1")
    == "the night shift of 2027-09-06 runs into the next date's shifts"
}

test "a damaged file is read or refused, and never panics" (position: u16, new_byte: u8?) {
  var source = copy priya.bytes
  at = Int(position) % source.size
  if new_byte is some(byte) { source[at] = byte } else { source.truncate(at) }
  _ = read_calendar(source) catch _ {}
}
