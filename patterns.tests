import ./examples { day, hours, pattern }

// 2027-01-04 is a Monday.
fn three_mondays(from: Str) -> Pattern {
  pattern(from, ["01:00-02:00", "02:00-03:00", "03:00-04:00||||||10:00-11:00"])
}

test "a pattern goes through its weeks, and starts again" {
  cycle = three_mondays("2027-01-04")
  expect cycle.hours_on(day("2027-01-04")) == hours("01:00-02:00")
  expect cycle.hours_on(day("2027-01-05")) == hours("")
  expect cycle.hours_on(day("2027-01-11")) == hours("02:00-03:00")
  expect cycle.hours_on(day("2027-01-24")) == hours("10:00-11:00")
  expect cycle.hours_on(day("2027-01-25")) == hours("01:00-02:00")
}

test "a pattern that starts midweek moves to its second week on Monday" {
  cycle = three_mondays(each("2027-01-06", "2027-01-10"))
  expect cycle.hours_on(day("2027-01-11")) == hours("02:00-03:00")
}

test "week one may be before or after the pattern starts" {
  week_one = day(each("2026-12-28", "2027-01-21", "1969-12-15"))
  cycle = Pattern { ..three_mondays("2027-01-04"), week_one }
  expect cycle.hours_on(day("2027-01-04")) == hours("02:00-03:00")
}

test "a cycle keeps its place across a 53-week year, and for centuries" {
  cycle = three_mondays("2026-12-21")
  expect cycle.hours_on(day("2027-01-04")) == hours("03:00-04:00")

  // Four centuries are 20,871 weeks, which is a whole number of these cycles.
  expect cycle.hours_on(day(each("0027-01-04", "9627-01-04"))) == hours("03:00-04:00")
}

test "a change applies from its date, in whatever order it's listed" {
  mornings = pattern("2027-01-04", ["08:00-12:00|08:00-12:00|08:00-12:00"])
  afternoons = pattern("2027-01-13", ["13:00-15:00|13:00-15:00|13:00-15:00"])
  rota = Rota(if each(true, false) { [mornings, afternoons] } else { [afternoons, mornings] })
  expect rota.first_day() == day("2027-01-04")
  expect rota.hours_on(day("2027-01-12")) == hours("08:00-12:00")
  expect rota.hours_on(day("2027-01-13")) == hours("13:00-15:00")
}

test "a rota needs exactly one pattern to follow" {
  first = three_mondays("2027-01-04")
  expect Rota([]) fails :no_pattern
  expect Rota([first, three_mondays("2027-02-01"), first]) fails :same_start(20_822)
}
