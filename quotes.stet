// What a request costs, date by date.

pub module

must only panic explicitly

import ./calendars { Calendar, Closure }
import ./dates { DateRange, Day, Part, Period, day_of }
import ./shifts { Hours, minutes_per_day }

pub type Status = charged(Hours) | not_working | closed(Closure)

// The part of a request that's on one date.
pub data Piece { day: Day, part: Part, status: Status, leave_year: DateRange }

pub fn Piece.charged(self) -> Hours {
  claim if @status is :charged(hours) { result == hours } else { result.shifts.is_empty() }

  if @status is :charged(hours) { hours } else { Hours.day_off() }
}

// There's one piece for each date of the period, in order, and `minutes` is their total.
pub data Quote { period: Period, pieces: List<Piece>, minutes: Size }
  where pieces.size == day_of(period.last) - day_of(period.first) + 1

// The calendar can't say what a date costs unless it has a pattern and a leave year for it.
pub data OutsideCalendar { known: DateRange }

pub OutsideCalendar is Shown {
  fn text(self) -> Text { "the patterns and leave years only cover {@known}" }
}

pub fn check_covered(calendar: Calendar, period: Period) fails OutsideCalendar {
  if not (calendar.dates.has(day_of(period.first)) and calendar.dates.has(day_of(period.last))) {
    fail OutsideCalendar { known: calendar.dates }
  }
}

// The minutes that the person would work in one half day.
pub spec fn half_day_price(calendar: Calendar, half: Int) -> Int {
  day = Day.of(half.floor_div(2)) else return 0
  worked = calendar.would_work(day).length()
  if half == 2 * day { (worked + 1) / 2 } else { worked / 2 }
}

// The minutes that they would work in the half days from `from` up to but not including `to`.
pub spec fn price(calendar: Calendar, from: Int, to: Int) -> Int {
  range_list(from, to).sum(half => half_day_price(calendar, half))
}

pub spec fn is_fair(calendar: Calendar, piece: Piece) -> Bool {
  worked = calendar.would_work(piece.day)
  every minute: Int {
    if piece.charged().has(minute) { worked.has(minute) }
  }
    and calendar.is_leave_year(piece.leave_year)
    and piece.leave_year.first <= piece.day <= piece.leave_year.last
}

// Whether the person would work this minute of a date, in a half day that the period takes off.
pub spec fn is_taken(calendar: Calendar, period: Period, day: Day, minute: Int) -> Bool {
  worked = calendar.would_work(day)
  worked.has(minute) and period.has(if worked.is_early(minute) { 2 * day } else { 2 * day + 1 })
}

// The piece charges the very minutes that the period takes from its date.
pub spec fn is_exact(calendar: Calendar, period: Period, piece: Piece) -> Bool {
  from = max(period.first, 2 * piece.day)
  to = min(period.last + 1, 2 * piece.day + 2)
  piece.charged().length() == price(calendar, from, to) and every minute: Int {
    piece.charged().has(minute) == is_taken(calendar, period, piece.day, minute)
  }
}

// A piece is only called charged if it costs something, and a free one gives the true reason.
pub spec fn is_explained(calendar: Calendar, piece: Piece) -> Bool {
  first_closure = calendar.closures.first_where(closure => {
    closure.dates.first <= piece.day <= closure.dates.last
  })

  match piece.status {
    :charged(hours) => hours.shifts.size > 0
    :closed(closure) => first_closure == closure
    :not_working => first_closure is none
  }
}

pub fn quote(calendar: Calendar, period: Period) -> Quote fails OutsideCalendar {
  spec first = day_of(period.first)
  spec last = day_of(period.last)

  claim succeeds == (calendar.dates.first <= first and last <= calendar.dates.last)
  claim if succeeds {
    result.period == period and result.pieces.size == last - first + 1
  }

  claim if succeeds {
    every at, piece in result.pieces {
      piece.day == first + at and piece.part == period.part_of(piece.day)
    }
  }

  claim if succeeds {
    every piece in result.pieces {
      is_fair(calendar, piece)
        and is_exact(calendar, period, piece)
        and is_explained(calendar, piece)
    }
  }

  claim if succeeds {
    result.minutes == result.pieces.sum(piece => piece.charged().length())
  }

  claim if succeeds {
    result.minutes == price(calendar, period.first, period.last + 1)
  }

  check_covered(calendar, period)
  requested = period.dates()
  var pieces = List<Piece>(), minutes = 0
  for day in requested.first..requested.last + 1 {
    invariant minutes == price(calendar, period.first, min(2 * day, period.last + 1))

    piece = piece_on(calendar, period, day)
    minutes += piece.charged().minutes()
    pieces.push(piece)
  }

  Quote { period, pieces, minutes }
}

fn piece_on(calendar: Calendar, period: Period, day: Day) -> Piece {
  require calendar.dates.has(day), period.dates().has(day)
  claim result.day == day and result.part == period.part_of(day)
  claim is_fair(calendar, result)
  claim is_exact(calendar, period, result)
  claim is_explained(calendar, result)

  part = period.part_of(day)
  hours = calendar.hours_on(day).during(part)
  status: Status = if not hours.shifts.is_empty() {
    :charged(hours)
  } else if calendar.closure_on(day) is some(closure) {
    :closed(closure)
  } else {
    :not_working
  }

  Piece { day, part, status, leave_year: calendar.leave_year_of(day) }
}

// The minutes to take from each leave year that the request touches, earliest first.
pub fn Quote.minutes_by_year(self) -> Map<DateRange, Size> {
  claim every year: DateRange {
    (result.get(year) else 0)
      == @pieces.sum(piece => if piece.leave_year == year { piece.charged().length() } else { 0 })
  }

  claim every year: DateRange {
    result.has(year) == @pieces.any(piece => piece.leave_year == year)
  }

  var totals = Map<DateRange, Size>()
  for at, piece in @pieces {
    invariant every year: DateRange { (totals.get(year) else 0) <= at * 2 * minutes_per_day }

    totals.get_or_insert(piece.leave_year, 0) += piece.charged().minutes()
  }

  totals
}
