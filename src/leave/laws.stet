// Rules that compare several requests. Each calls the real `quote`, and nothing needs to call them.

pub module

import ./calendars { Calendar }
import ./dates { Day, Period, first_half, second_half }
import ./quotes { quote }

// Two adjoining requests are accepted together exactly when they are apart, and cost the same.
pub fn splitting_keeps_the_total(calendar: Calendar, before: Period, after: Period) -> Bool {
  require before.last + 1 == after.first
  claim result

  whole = Period { first: before.first, last: after.last }
  together: Int? = quote(calendar, whole).minutes catch _ { none }
  apart: Int? = (quote(calendar, before).minutes + quote(calendar, after).minutes) catch _ { none }
  together == apart
}

// Booking the halves of a date separately charges each minute of its work exactly once.
pub fn halves_share_no_minute(calendar: Calendar, day: Day) -> ProofOnly<Bool> {
  require calendar.dates.has(day)
  claim succeeds and result

  early = quote(calendar, Period { first: first_half(day), last: first_half(day) }).pieces[0]
  late = quote(calendar, Period { first: second_half(day), last: second_half(day) }).pieces[0]
  proof_only(
    every minute: Int {
      if calendar.would_work(day).has(minute) {
        early.charged().has(minute) != late.charged().has(minute)
      }
    }
  )
}
