import ./examples { day, hours, range }

const priya: Str = embed "../../examples/priya.json"

// Says why the example is refused once `from` is replaced in it.
fn refusal(from: Str, to: Str) -> Text {
  _ = read_calendar(priya.replace(from, to)) catch e { return "{e}" }
  "accepted"
}

test "the example has its patterns, closures and leave years" {
  calendar = read_calendar(priya)
  expect calendar.dates == range("2026-04-01..2028-03-31")
  expect calendar.hours_on(day("2026-04-01")) == hours("09:00-13:00")
  expect calendar.hours_on(day("2026-04-08")) == hours("13:00-17:00")
  expect calendar.hours_on(day("2027-09-04")) == hours("08:00-12:00")
  expect calendar.hours_on(day("2027-09-06")) == hours("22:00-06:00")
  expect calendar.closure_on(day("2027-12-27"))?.kind == :holiday
  expect calendar.closure_on(day("2027-12-31"))?.kind == :shutdown
  expect calendar.closure_on(day("2027-03-27")) is none
}

test "each weekday's name means that weekday" {
  at = each(0..7)
  name = ["mon", "tue", "wed", "thu", "fri", "sat", "sun"][at]
  source = `{"leave_year_boundaries": ["2027-01-01", "2028-01-01"],`
    + `"patterns": [{"from": "2027-01-01", "weeks": [{"DAY": ["09:00-10:00"]}]}]}`
  calendar = read_calendar(source.replace("DAY", name))
  for other in 0..7 {
    expect calendar.hours_on(day("2027-01-04") + other).minutes()
      == if other == at { 60 } else { 0 }
  }
}

test "a mistake is refused, with where it is" {
  expect refusal(`"sat"`, `"saturday"`).ends_with("isn't allowed here. Did you mean sat?")
  expect refusal(`"sat"`, `"fri"`) == `"patterns[1].weeks[1].fri": appears twice`
  expect refusal(`"holidays"`, `"holiday"`).starts_with("line 20: holiday isn't allowed here")
  expect refusal("09:00-15:00", "9-15").starts_with(`"patterns[0].weeks[1].fri[0]": must be two`)
  expect refusal("02:30+1-06:00+1", "02:30-06:00").contains(`tue": must be in order`)
  expect refusal("2027-05-31", "2027-04-31").starts_with(`"holidays[4].date": must be a date`)
  expect refusal("..2027-12-31", "..2027-01-02").starts_with(`"shutdowns[0].dates": must be`)
  expect refusal("2027-09-01", "2026-04-01") == "two working patterns start on 2026-04-01"
  expect refusal("2028-04-01", "2027-04-01") == "two leave years start on 2027-04-01"
  expect refusal("22:00-06:00", "22:00-23:00+1")
    == "the night shift of 2027-09-06 runs into the next date's shifts"
}

test "a damaged file is read or refused, and never panics" (position: u16, new_byte: u8?) {
  var source = copy priya.bytes
  at = Int(position) % source.size
  if new_byte is some(byte) { source[at] = byte } else { source.truncate(at) }
  _ = read_calendar(source) catch _ {}
}
