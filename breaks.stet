// The longest unbroken breaks that some hours of leave could buy.

pub module

must only panic explicitly

part proofs/breaks

import ./calendars { Calendar }
import ./dates { DateRange, Day, HalfDay, Period, day_of, first_half }
import ./quotes { OutsideCalendar, Quote, check_covered, half_day_price, price, quote }
import ./runs { Run, Slot }
import ./shifts { minutes_per_day }

pub type Count = Int where it >= 1

pub data Search {
  period: Period,  // Every break lies inside this.
  budget: Size,    // In minutes.
  blocked: List<DateRange> = [],
  count: Count = 5,
}

pub spec fn Search.blocks(self, day: Int) -> Bool {
  any range in @blocked { range.first <= day <= range.last }
}

// A break stays off blocked dates, and off any date whose work runs into one.
pub spec fn is_ruled_out(calendar: Calendar, search: Search, day: Day) -> Bool {
  works_past_midnight = any shift in calendar.would_work(day).shifts { shift.end > minutes_per_day }
  search.blocks(day) or (works_past_midnight and search.blocks(day + 1))
}

pub spec fn is_possible(calendar: Calendar, search: Search, away: Period) -> Bool {
  search.period.first <= away.first
    and away.last <= search.period.last
    and price(calendar, away.first, away.last + 1) <= search.budget
    and every day in day_of(away.first)..day_of(away.last) + 1 {
      not is_ruled_out(calendar, search, day)
    }
}

// It's possible, and couldn't be made longer at either end.
pub spec fn is_full(calendar: Calendar, search: Search, away: Period) -> Bool {
  is_possible(calendar, search, away) and every wider: Period {
    if wider.first <= away.first and away.last <= wider.last and wider != away {
      not is_possible(calendar, search, wider)
    }
  }
}

// Longer comes first, then cheaper, then earlier.
pub spec fn is_no_worse(calendar: Calendar, away: Period, other: Period) -> Bool {
  extra_length = (away.last - away.first) - (other.last - other.first)
  saving = price(calendar, other.first, other.last + 1) - price(calendar, away.first, away.last + 1)
  if extra_length != 0 { return extra_length > 0 }
  if saving != 0 { saving > 0 } else { away.first <= other.first }
}

pub spec fn overlap(away: Period, other: Period) -> Bool {
  away.first <= other.last and other.first <= away.last
}

// All that's promised of the suggestions: how many there are, which they are, and their order.
pub spec fn are_best(calendar: Calendar, search: Search, chosen: [Period]) -> Bool {
  opaque
  chosen.size <= search.count
    and every away in chosen { is_full(calendar, search, away) }
    and are_apart_and_ranked(calendar, chosen)
    and every other: Period {
      if is_full(calendar, search, other) { accounts_for(calendar, search, chosen, other) }
    }
}

pub spec fn are_apart_and_ranked(calendar: Calendar, chosen: [Period]) -> Bool {
  every later in 0..chosen.size {
    every earlier in 0..later {
      not overlap(chosen[earlier], chosen[later])
        and is_no_worse(calendar, chosen[earlier], chosen[later])
    }
  }
}

// A break is only left out if it overlaps a better one, or the list is full of better ones.
pub spec fn accounts_for(
  calendar: Calendar,
  search: Search,
  chosen: [Period],
  other: Period,
) -> Bool {
  (any away in chosen { overlap(away, other) and is_no_worse(calendar, away, other) })
    or (chosen.size == search.count and every away in chosen { is_no_worse(calendar, away, other) })
}

// Returns breaks that don't overlap, each of which could have the whole budget. The longest comes
// first, then the cheapest, then the earliest. A break includes the free days around its leave.
pub fn suggest(calendar: Calendar, search: Search) -> List<Quote> fails OutsideCalendar {
  claim succeeds
    == (calendar.dates.has(day_of(search.period.first))
      and calendar.dates.has(day_of(search.period.last)))
  claim if succeeds {
    every found in result {
      is_possible(calendar, search, found.period)
        and found.minutes == price(calendar, found.period.first, found.period.last + 1)
    }
  }

  // Each is just what asking for that period would give, piece for piece.
  claim if succeeds {
    every found in result { found == quote(calendar, found.period) }
  }

  // What's charged is within the budget, and no piece is on a blocked date.
  claim if succeeds {
    every found in result {
      found.pieces.size == day_of(found.period.last) - day_of(found.period.first) + 1
        and found.pieces.sum(piece => piece.charged().length()) <= search.budget
        and every piece in found.pieces { not search.blocks(piece.day) }
    }
  }

  // Nothing that's possible is longer than the first, or as long and cheaper.
  claim every other: Period {
    if succeeds and is_possible(calendar, search, other) {
      result.size > 0
        and result[0].period.half_days() >= other.half_days()
        and (result[0].period.half_days() > other.half_days()
          or result[0].minutes <= price(calendar, other.first, other.last + 1))
    }
  }

  claim if succeeds {
    are_best(calendar, search, result.map(found => found.period))
  }

  check_covered(calendar, search.period)
  best_periods(calendar, search).map(away => quote(calendar, away))
}

fn best_periods(calendar: Calendar, search: Search) -> List<Period> {
  require calendar.dates.has(day_of(search.period.first))
  require calendar.dates.has(day_of(search.period.last))
  claim every away in result { is_possible(calendar, search, away) }
  claim every other: Period {
    if is_possible(calendar, search, other) {
      result.size > 0
        and result[0].half_days() >= other.half_days()
        and (result[0].half_days() > other.half_days()
          or price(calendar, result[0].first, result[0].last + 1)
            <= price(calendar, other.first, other.last + 1))
    }
  }

  claim are_best(calendar, search, result)

  start = search.period.first
  slots = List.filled_by(search.period.half_days(), at => slot_for(calendar, search, start + at))
  prove every away: Period { slots_agree(calendar, search, slots, away) } by {
    slots_stand_for_half_days(calendar, search, slots, away)
  }

  best = runs.longest(slots, search.budget, search.count)
  periods = best.map(run => Period { first: start + run.from, last: start + run.to - 1 })
  proof best_runs_are_best_breaks(calendar, search, slots, best, periods)
  periods
}

fn slot_for(calendar: Calendar, search: Search, half: HalfDay) -> Slot {
  require calendar.dates.has(day_of(half))
  claim result.price == half_day_price(calendar, half)
  claim result.is_blocked == is_ruled_out(calendar, search, day_of(half))

  day = day_of(half)
  hours = calendar.hours_on(day)
  last_day = if hours.shifts.any(shift => shift.end > minutes_per_day) { day + 1 } else { day }
  Slot {
    price: hours.minutes_in(if half == first_half(day) { :first_half } else { :second_half }),
    is_blocked: search.blocked.any(range => range.first <= last_day and day <= range.last),
  }
}
