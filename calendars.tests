import ./examples { calendar_of, day, full_timer, hours, pattern, range }

fn with_boundaries(boundaries: [Str]) -> Calendar {
  Calendar(Rota([pattern("2027-01-04", ["09:00-17:00"])]), [], boundaries.map(text => day(text)))
}

test "nobody works on a holiday or in a shutdown" {
  expect full_timer().hours_on(day(each("2027-03-25", "2027-12-23"))) == hours("09:00-17:00")
  expect full_timer().hours_on(day(each("2027-03-26", "2027-12-24", "2027-12-31"))) == hours("")
}

test "a holiday inside a shutdown keeps its name" {
  calendar = full_timer()
  expect calendar.closure_on(day("2027-12-27"))?.kind == :holiday
  expect calendar.closure_on(day("2027-12-28"))?.kind == :shutdown
}

test "a boundary is the first day of a leave year" {
  calendar = with_boundaries(["2028-01-01", "2026-04-01", "2027-04-01"])
  expect calendar.dates == range("2027-01-04..2027-12-31")
  expect calendar.leave_year_of(day("2027-03-31")) == range("2026-04-01..2027-03-31")
  expect calendar.leave_year_of(day("2027-04-01")) == range("2027-04-01..2027-12-31")
}

test "boundaries that leave no usable year are refused" {
  expect with_boundaries([]) fails :too_few_boundaries
  expect with_boundaries(["2027-04-01"]) fails :too_few_boundaries
  expect with_boundaries(["2027-04-01", "2028-04-01", "2027-04-01"]) fails :repeated_boundary(_)
  expect with_boundaries(["2026-01-04", "2027-01-04"]) fails :no_pattern_in_leave_years
}

test "a night shift can't overlap the start of the next cycle" {
  _ = calendar_of([pattern("2027-01-04", ["06:00-09:00||||||22:00-06:00"])])
  expect calendar_of([
    pattern("2027-01-04", ["05:59-09:00||||||22:00-06:00"]),
  ]) fails :shifts_overlap(20_828)
}

test "a night shift can't overlap the next pattern" {
  nights = pattern("2027-01-04", ["22:00-06:00"])
  _ = calendar_of([nights, pattern("2027-01-13", ["|05:00-09:00"])])
  expect calendar_of([nights, pattern("2027-01-12", ["|05:00-09:00"])]) fails :shifts_overlap(
    20_829
  )
}

test "shifts can't overlap outside the leave years either" {
  sound = pattern("2026-04-01", ["||||22:00-06:00"])
  clashing = ["", "22:00-06:00|05:00-09:00"]
  expect calendar_of([pattern("2026-01-05", clashing), sound]) fails :shifts_overlap(20_465)
  expect calendar_of([sound, pattern("2029-01-01", clashing)]) fails :shifts_overlap(21_557)

  // The last night of the last leave year runs into the pattern that follows it.
  expect calendar_of([sound, pattern("2028-04-01", ["|||||05:00-09:00"])]) fails :shifts_overlap(
    21_274
  )
}

test "a pattern may start on the last date that there is" {
  _ = calendar_of([
    pattern("2027-01-04", ["22:00-06:00"]),
    pattern(each("9999-12-30", "9999-12-31"), ["22:00-06:00"]),
  ])
}
