// Rules about whole requests, and how they compare. Each calls the real `quote`, and nothing needs
// to call them.

pub module

import ./calendars { Calendar }
import ./dates { DateRange, Day, Period, day_of, first_half, second_half }
import ./quotes { OutsideCalendar, Piece, is_exact, is_fair, price, quote }

// Two adjoining requests are accepted together exactly when they are apart, and cost the same.
pub fn splitting_keeps_the_total(calendar: Calendar, before: Period, after: Period) -> Bool {
  require before.last + 1 == after.first
  claim result

  whole = Period { first: before.first, last: after.last }
  together: Int? = quote(calendar, whole).minutes catch _ { none }
  apart: Int? = (quote(calendar, before).minutes + quote(calendar, after).minutes) catch _ { none }
  together == apart
}

// Booking the halves of a date separately charges each minute of its work exactly once.
pub fn halves_share_no_minute(calendar: Calendar, day: Day) -> ProofOnly<Bool>
    fails OutsideCalendar {
  require calendar.dates.has(day)
  claim succeeds and result

  early = quote(calendar, Period { first: first_half(day), last: first_half(day) }).pieces[0]
  late = quote(calendar, Period { first: second_half(day), last: second_half(day) }).pieces[0]
  proof_only(
    every minute: Int {
      if calendar.would_work(day).has(minute) {
        early.charged().has(minute) != late.charged().has(minute)
      }
    }
  )
}

// Requests that share no half day never charge the same minute, and nor do two dates of one
// request, even where a night shift runs into the next date.
pub proof fn no_minute_is_charged_twice(calendar: Calendar, one: Period, other: Period) {
  claim if quote(calendar, one) returns a and quote(calendar, other) returns b {
    every x in a.pieces {
      every y in b.pieces {
        if x.day != y.day or one.last < other.first or other.last < one.first {
          every moment: Int {
            not (charges_moment(x, moment) and charges_moment(y, moment))
          }
        }
      }
    }
  }
}

// A moment counts minutes from 1970-01-01, so it's the same whichever date it's listed under.
spec fn charges_moment(piece: Piece, moment: Int) -> Bool {
  piece.charged().has(moment - piece.day * 24 * 60)
}

// The minutes that the person would work in the part of the half days from..to that's in a year.
spec fn price_in_year(calendar: Calendar, year: DateRange, from: Int, to: Int) -> Int {
  price(calendar, max(from, 2 * year.first), min(to, 2 * year.last + 2))
}

// A leave year pays for the half days of a request that are inside it, and for nothing else.
pub fn paid_from_year(calendar: Calendar, period: Period, year: DateRange) -> Int
    fails OutsideCalendar {
  claim succeeds
    == (calendar.dates.has(day_of(period.first)) and calendar.dates.has(day_of(period.last)))
  claim if succeeds {
    result
      == if calendar.is_leave_year(year) {
        price_in_year(calendar, year, period.first, period.last + 1)
      } else {
        0
      }
  }

  answer = quote(calendar, period)
  proof pieces_add_up_by_year(calendar, period, year, answer.pieces)
  answer.minutes_by_year().get(year) else 0
}

// Splitting a request moves no minutes from one leave year to another.
pub fn splitting_keeps_each_year(
  calendar: Calendar,
  before: Period,
  after: Period,
  year: DateRange,
) -> Bool fails OutsideCalendar {
  require before.last + 1 == after.first
  claim if succeeds { result }

  paid_from_year(calendar, Period { first: before.first, last: after.last }, year)
    == paid_from_year(calendar, before, year) + paid_from_year(calendar, after, year)
}

// `pieces` are the first few of a quote's.
proof fn pieces_add_up_by_year(
  calendar: Calendar,
  period: Period,
  year: DateRange,
  pieces: [Piece],
) {
  spec first = day_of(period.first)

  require every at, piece in pieces {
    piece.day == first + at and is_fair(calendar, piece) and is_exact(calendar, period, piece)
  }

  claim pieces.sum(piece => if piece.leave_year == year { piece.charged().length() } else { 0 })
    == if calendar.is_leave_year(year) {
      price_in_year(calendar, year, period.first, min(period.last + 1, 2 * (first + pieces.size)))
    } else {
      0
    }

  if pieces.last() is some(last) {
    pieces_add_up_by_year(calendar, period, year, pieces[..pieces.size - 1])
  }
}
