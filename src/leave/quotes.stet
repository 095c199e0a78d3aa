// What a request costs, date by date.

pub module

import ./calendars { Calendar, Closure }
import ./dates { DateRange, Day, Part, Period, day_of }
import ./shifts { Hours }

pub type Status = charged(Hours) | not_working | closed(Closure)

// The part of a request that's on one date.
pub data Piece { day: Day, part: Part, status: Status, leave_year: DateRange }

pub fn Piece.charged(self) -> Hours {
  if @status is :charged(hours) { hours } else { Hours.day_off() }
}

// There's one piece for each date of the period, in order, and `minutes` is their total.
pub data Quote { period: Period, pieces: List<Piece>, minutes: Int }

// The calendar can't say what a date costs unless it has a pattern and a leave year for it.
pub data OutsideCalendar { known: DateRange }

pub OutsideCalendar is Shown {
  fn text(self) -> Text { "the patterns and leave years only cover {@known}" }
}

pub fn check_covered(calendar: Calendar, period: Period) fails OutsideCalendar {
  if not (calendar.dates.has(day_of(period.first)) and calendar.dates.has(day_of(period.last))) {
    fail OutsideCalendar { known: calendar.dates }
  }
}

// The minutes that the person would work in one half day.
pub spec fn half_day_price(calendar: Calendar, half: Int) -> Int {
  day = Day.of(half.floor_div(2)) else return 0
  worked = calendar.would_work(day).length()
  if half == 2 * day { (worked + 1) / 2 } else { worked / 2 }
}

// The minutes that they would work in the half days from `from` up to but not including `to`.
pub spec fn price(calendar: Calendar, from: Int, to: Int) -> Int {
  range_list(from, to).sum(half => half_day_price(calendar, half))
}

pub spec fn is_fair(calendar: Calendar, piece: Piece) -> Bool {
  worked = calendar.would_work(piece.day)
  every minute: Int {
    if piece.charged().has(minute) { worked.has(minute) }
  }
    and calendar.is_leave_year(piece.leave_year)
    and piece.leave_year.first <= piece.day <= piece.leave_year.last
}

pub fn quote(calendar: Calendar, period: Period) -> Quote fails OutsideCalendar {
  spec first = day_of(period.first)
  spec last = day_of(period.last)

  claim succeeds == (calendar.dates.first <= first and last <= calendar.dates.last)
  claim if succeeds {
    result.period == period and result.pieces.size == last - first + 1
  }

  claim if succeeds {
    every at, piece in result.pieces {
      piece.day == first + at and piece.part == period.part_of(piece.day)
    }
  }

  claim if succeeds {
    every piece in result.pieces { is_fair(calendar, piece) }
  }

  claim if succeeds {
    result.minutes == result.pieces.sum(piece => piece.charged().length())
  }

  claim if succeeds {
    result.minutes == price(calendar, period.first, period.last + 1)
  }

  check_covered(calendar, period)
  requested = period.dates()
  var pieces = List<Piece>(), minutes = 0
  for day in requested.first..requested.last + 1 {
    invariant minutes == price(calendar, period.first, min(2 * day, period.last + 1))

    piece = piece_on(calendar, day, period.part_of(day))
    minutes += piece.charged().minutes()
    pieces.push(piece)
  }

  Quote { period, pieces, minutes }
}

fn piece_on(calendar: Calendar, day: Day, part: Part) -> Piece {
  require calendar.dates.has(day)
  claim result.day == day and result.part == part and is_fair(calendar, result)
  claim result.charged().length() == match part {
    :whole_day => half_day_price(calendar, 2 * day) + half_day_price(calendar, 2 * day + 1)
    :first_half => half_day_price(calendar, 2 * day)
    :second_half => half_day_price(calendar, 2 * day + 1)
  }

  hours = calendar.hours_on(day).during(part)
  status: Status = if not hours.shifts.is_empty() {
    :charged(hours)
  } else if calendar.closure_on(day) is some(closure) {
    :closed(closure)
  } else {
    :not_working
  }

  Piece { day, part, status, leave_year: calendar.leave_year_of(day) }
}

// The minutes to take from each leave year that the request touches, earliest first.
pub fn Quote.minutes_by_year(self) -> Map<DateRange, Int> {
  claim every year: DateRange {
    (result.get(year) else 0)
      == @pieces.sum(piece => if piece.leave_year == year { piece.charged().length() } else { 0 })
  }

  var totals = Map<DateRange, Int>()
  for piece in @pieces {
    totals.get_or_insert(piece.leave_year, 0) += piece.charged().minutes()
  }

  totals
}
