// The longest unbroken breaks that some hours of leave could buy.

pub module

import ./calendars { Calendar }
import ./dates { DateRange, Day, HalfDay, Period, day_of, first_half }
import ./quotes { OutsideCalendar, Quote, check_covered, half_day_price, price, quote }
import ./runs { Slot }
import ./shifts { minutes_per_day }

pub type Count = Int where it >= 1

pub data Search {
  period: Period,  // Every break lies inside this.
  budget: Size,    // In minutes.
  blocked: List<DateRange> = [],
  count: Count = 5,
}

pub spec fn Search.blocks(self, day: Int) -> Bool {
  any range in @blocked { range.first <= day <= range.last }
}

// A break stays off blocked dates, and off any date whose work runs into one.
pub spec fn is_ruled_out(calendar: Calendar, search: Search, day: Day) -> Bool {
  works_past_midnight = any shift in calendar.would_work(day).shifts { shift.end > minutes_per_day }
  search.blocks(day) or (works_past_midnight and search.blocks(day + 1))
}

pub spec fn is_possible(calendar: Calendar, search: Search, away: Period) -> Bool {
  search.period.first <= away.first
    and away.last <= search.period.last
    and price(calendar, away.first, away.last + 1) <= search.budget
    and every day in day_of(away.first)..day_of(away.last) + 1 {
      not is_ruled_out(calendar, search, day)
    }
}

// Returns breaks that don't overlap, each of which could have the whole budget. The longest comes
// first, then the cheapest, then the earliest. A break includes the free days around its leave.
pub fn suggest(calendar: Calendar, search: Search) -> List<Quote> fails OutsideCalendar {
  claim succeeds
    == (calendar.dates.has(day_of(search.period.first))
      and calendar.dates.has(day_of(search.period.last)))
  claim if succeeds {
    every found in result {
      is_possible(calendar, search, found.period)
        and found.minutes == price(calendar, found.period.first, found.period.last + 1)
    }
  }

  // Each is just what asking for that period would give, piece for piece.
  claim if succeeds {
    every found in result { found == quote(calendar, found.period) }
  }

  // What's charged is within the budget, and no piece is on a blocked date.
  claim if succeeds {
    every found in result {
      found.pieces.size == day_of(found.period.last) - day_of(found.period.first) + 1
        and found.pieces.sum(piece => piece.charged().length()) <= search.budget
        and every piece in found.pieces { not search.blocks(piece.day) }
    }
  }

  // Nothing that's possible is longer than the first, or as long and cheaper.
  claim every other: Period {
    if succeeds and is_possible(calendar, search, other) {
      result.size > 0
        and result[0].period.half_days() >= other.half_days()
        and (result[0].period.half_days() > other.half_days()
          or result[0].minutes <= price(calendar, other.first, other.last + 1))
    }
  }

  check_covered(calendar, search.period)
  start = search.period.first
  slots = List.filled_by(search.period.half_days(), at => slot_for(calendar, search, start + at))
  prove every away: Period { slots_agree(calendar, search, slots, away) } by {
    slots_stand_for_half_days(calendar, search, slots, away)
  }

  best = runs.longest(slots, search.budget, search.count)
  best.map(run => quote(calendar, Period { first: start + run.from, last: start + run.to - 1 }))
}

fn slot_for(calendar: Calendar, search: Search, half: HalfDay) -> Slot {
  require calendar.dates.has(day_of(half))
  claim result.price == half_day_price(calendar, half)
  claim result.is_blocked == is_ruled_out(calendar, search, day_of(half))

  day = day_of(half)
  hours = calendar.hours_on(day)
  last_day = if hours.shifts.any(shift => shift.end > minutes_per_day) { day + 1 } else { day }
  Slot {
    price: hours.minutes_in(if half == first_half(day) { :first_half } else { :second_half }),
    is_blocked: search.blocked.any(range => range.first <= last_day and day <= range.last),
  }
}

spec fn are_slots_for(calendar: Calendar, search: Search, slots: [Slot]) -> Bool {
  slots.size == search.period.half_days()
    and every half in search.period.first..search.period.last + 1 {
      slot = slots[half - search.period.first]
      slot.price == half_day_price(calendar, half)
        and slot.is_blocked == is_ruled_out(calendar, search, day_of(half))
    }
}

// A break is possible exactly when its slots can be bought, and then they cost the same.
spec fn slots_agree(calendar: Calendar, search: Search, slots: [Slot], away: Period) -> Bool {
  from = away.first - search.period.first
  to = away.last + 1 - search.period.first
  can_buy = runs.can_buy(slots, search.budget, from, to)
  is_possible(calendar, search, away) == can_buy
    and (not can_buy or runs.cost_of(slots, from, to) == price(calendar, away.first, away.last + 1))
}

proof fn slots_stand_for_half_days(
  calendar: Calendar,
  search: Search,
  slots: [Slot],
  away: Period,
) {
  require are_slots_for(calendar, search, slots)
  claim slots_agree(calendar, search, slots, away)

  start = search.period.first
  if start <= away.first and away.last <= search.period.last {
    spent_is_price(calendar, search, slots, away.first - start)
    spent_is_price(calendar, search, slots, away.last + 1 - start)
    prove every day in day_of(away.first)..day_of(away.last) + 1 {
      slots[max(2 * day, away.first) - start].is_blocked == is_ruled_out(calendar, search, day)
    }
  }
}

proof fn spent_is_price(calendar: Calendar, search: Search, slots: [Slot], count: Int) {
  require are_slots_for(calendar, search, slots), 0 <= count <= slots.size
  claim runs.spent(slots, count)
    == price(calendar, search.period.first, search.period.first + count)

  if count > 0 { spent_is_price(calendar, search, slots, count - 1) }
}
