// Why the best runs of slots are the best breaks.

part of breaks

spec fn are_slots_for(calendar: Calendar, search: Search, slots: [Slot]) -> Bool {
  slots.size == search.period.half_days()
    and every half in search.period.first..search.period.last + 1 {
      slot = slots[half - search.period.first]
      slot.price == half_day_price(calendar, half)
        and slot.is_blocked == is_ruled_out(calendar, search, day_of(half))
    }
}

// A break is possible exactly when its slots can be bought, and then they cost the same.
spec fn slots_agree(calendar: Calendar, search: Search, slots: [Slot], away: Period) -> Bool {
  from = away.first - search.period.first
  to = away.last + 1 - search.period.first
  can_buy = runs.can_buy(slots, search.budget, from, to)
  is_possible(calendar, search, away) == can_buy
    and (not can_buy or runs.cost_of(slots, from, to) == price(calendar, away.first, away.last + 1))
}

proof fn slots_stand_for_half_days(
  calendar: Calendar,
  search: Search,
  slots: [Slot],
  away: Period,
) {
  require are_slots_for(calendar, search, slots)
  claim slots_agree(calendar, search, slots, away)

  start = search.period.first
  if start <= away.first and away.last <= search.period.last {
    prove every day in day_of(away.first)..day_of(away.last) + 1 {
      slots[max(2 * day, away.first) - start].is_blocked == is_ruled_out(calendar, search, day)
    }
  }
}

proof fn full_breaks_are_full_runs(
  calendar: Calendar,
  search: Search,
  slots: [Slot],
  away: Period,
) {
  spec start = search.period.first
  spec from = away.first - start
  spec to = away.last + 1 - start

  require are_slots_for(calendar, search, slots)

  claim is_full(calendar, search, away) == runs.is_full(slots, search.budget, from, to)

  slots_stand_for_half_days(calendar, search, slots, away)
  if runs.is_full(slots, search.budget, from, to) {
    prove every wider: Period {
      if wider.first <= away.first
          and away.last <= wider.last
          and is_possible(calendar, search, wider) {
        wider == away
      }
    } by {
      slots_stand_for_half_days(calendar, search, slots, wider)
      runs.only_itself_contains_a_full_run(
        slots,
        search.budget,
        wider.first - start,
        wider.last + 1 - start,
        from,
        to,
      )
    }
  } else if is_possible(calendar, search, away) {
    wider = if runs.can_buy(slots, search.budget, from - 1, to) {
      Period { first: away.first - 1, last: away.last }
    } else {
      Period { first: away.first, last: away.last + 1 }
    }

    slots_stand_for_half_days(calendar, search, slots, wider)
  }
}

proof fn best_runs_are_best_breaks(
  calendar: Calendar,
  search: Search,
  slots: [Slot],
  best: [Run],
  periods: [Period],
) {
  spec start = search.period.first

  require are_slots_for(calendar, search, slots),
    runs.are_best(slots, search.budget, search.count, best)
  require periods.size == best.size
  require every at, run in best {
    periods[at].first == start + run.from and periods[at].last == start + run.to - 1
  }

  claim are_best(calendar, search, periods)

  prove every at, away in periods {
    is_full(calendar, search, away) and best[at].cost == price(calendar, away.first, away.last + 1)
  } by {
    slots_stand_for_half_days(calendar, search, slots, away)
    full_breaks_are_full_runs(calendar, search, slots, away)
  }

  prove every other: Period {
    if is_full(calendar, search, other) { accounts_for(calendar, search, periods, other) }
  } by {
    slots_stand_for_half_days(calendar, search, slots, other)

    // A full break is a full run, so the chosen runs account for it.
    full_breaks_are_full_runs(calendar, search, slots, other)
    spec from = other.first - start
    spec to = other.last + 1 - start
    spec cost = runs.cost_of(slots, from, to)
    prove runs.accounts_for(best, search.count, from, to, cost)
  }
}
