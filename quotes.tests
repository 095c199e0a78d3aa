import ./examples { calendar_of, day, full_timer, hours, night_worker, pattern, period, range }
import ./model { SmallHalf, World, period_between }

fn cost(calendar: Calendar, request: Str) -> Int { quote(calendar, period(request)).minutes }

test "a week away costs what that week would have been" {
  calendar =
    calendar_of([pattern("2027-01-04", ["09:00-17:00|09:00-17:00|09:00-13:00", "|||09:00-15:00"])])
  expect cost(calendar, "2027-01-04..2027-01-10") == 20 * 60
  expect cost(calendar, "2027-01-11..2027-01-17") == 6 * 60
}

test "a request over Easter is cut into charged and free pieces" {
  easter = quote(full_timer(), period("2027-03-25:second..2027-04-01:first"))
  statuses = easter.pieces.map(piece => match piece.status {
    :charged(charged) => "{charged}"
    :not_working => "off"
    :closed(closure) => closure.name
  })

  expect statuses.join(", ")
    == "13:00-17:00, Good Friday, off, off, Easter Monday, 09:00-17:00, 09:00-17:00, 09:00-13:00"
  expect easter.minutes == 24 * 60
  expect easter.minutes_by_year() == Map.of_pairs([
    (range("2026-04-01..2027-03-31"), 1200),
    (range("2027-04-01..2028-03-31"), 240),
  ])
}

expect cost(full_timer(), "2027-12-24..2028-01-02") == 0

test "each side of a pattern change is charged by its own pattern" {
  calendar = calendar_of([
    pattern("2027-01-04", ["09:00-17:00|09:00-17:00|09:00-17:00"]),
    pattern("2027-01-13", ["09:00-10:00|09:00-10:00|09:00-10:00|09:00-10:00"]),
  ])
  expect cost(calendar, "2027-01-11..2027-01-17") == (8 + 8 + 1 + 1) * 60
}

test "a night shift belongs to the date on which it starts" {
  calendar = night_worker()
  expect cost(calendar, "2027-03-25") == 480  // It ends on Good Friday.
  expect cost(calendar, "2027-03-19") == 0    // Thursday's shift ends on this date.

  year_end = quote(calendar, period("2027-03-31:second")).pieces[0]
  expect year_end.status == :charged(hours("02:00+1-06:00+1"))
  expect year_end.leave_year.last == day("2027-03-31")
}

test "a request is refused if any of it has no pattern or no leave year" {
  calendar = calendar_of([pattern("2027-01-04", ["09:00-17:00"])])
  _ = cost(calendar, "2027-01-04..2028-03-31")
  request = each("2027-01-03:second..2027-01-05", "2028-03-31..2028-04-01:first", "9999-12-31")
  expect cost(calendar, request) fails OutsideCalendar { .. }
}

test "charges the very minutes that the model does" (world: World, a: SmallHalf, b: SmallHalf) {
  request = period_between(a, b)
  answer = quote(world.calendar(), request)
  var by_year = Map<DateRange, Size>()
  for date in -15..=14 {
    found = answer.pieces.filter(piece => piece.day == date)
    if 2 * date + 1 < request.first or request.last < 2 * date {
      expect found.is_empty()
      continue
    }

    [piece] = found else panic("a requested date has one piece")
    taken = world.minutes_taken(request, date)
    charged = piece.charged().shifts
    expect charged.flat_map(shift => List.filled_by(shift.minutes(), i => shift.start + i)) == taken
    expect (piece.status is :charged(_)) == (taken.size > 0)
    expect piece.leave_year == world.year_around(date)
    by_year.get_or_insert(piece.leave_year, 0) += taken.size
  }

  expect answer.minutes_by_year() == by_year
  expect answer.minutes == by_year.values().sum()
}

test "splitting changes no leave year's total" (world: World, halves: [SmallHalf; 3]) {
  [first, cut, last] = halves.sorted() else panic("there are three")
  if cut == last { return }

  calendar = world.calendar()
  var totals = quote(calendar, Period { first, last: cut }).minutes_by_year()
  for year, minutes in quote(calendar, Period { first: cut + 1, last }).minutes_by_year() {
    totals.get_or_insert(year, 0) += minutes
  }

  expect totals == quote(calendar, Period { first, last }).minutes_by_year()
}
