// Finds the longest runs of slots that a budget can buy. It knows nothing about dates.

pub data Slot { price: Size, is_blocked: Bool }

// The slots from `from` up to but not including `to`.
pub data Run { from: Size, to: Size, cost: Int }

pub spec fn spent(slots: [Slot], count: Int) -> Int {
  slots.first_items(max(count, 0)).sum(slot => slot.price)
}

pub spec fn cost_of(slots: [Slot], from: Int, to: Int) -> Int {
  spent(slots, to) - spent(slots, from)
}

pub spec fn can_buy(slots: [Slot], budget: Int, from: Int, to: Int) -> Bool {
  0 <= from < to <= slots.size
    and cost_of(slots, from, to) <= budget
    and every at in from..to { not slots[at].is_blocked }
}

pub spec fn is_sound(slots: [Slot], budget: Int, run: Run) -> Bool {
  can_buy(slots, budget, run.from, run.to) and run.cost == cost_of(slots, run.from, run.to)
}

spec fn is_inside(runs: [Run], from: Int, to: Int) -> Bool {
  any run in runs { run.from <= from and to <= run.to }
}

spec fn is_open(slots: [Slot], at: Int) -> Bool {
  0 <= at < slots.size and not slots[at].is_blocked
}

spec fn is_hemmed_in(slots: [Slot], budget: Int, from: Int, to: Int) -> Bool {
  (not is_open(slots, from - 1) or cost_of(slots, from - 1, to) > budget)
    and (not is_open(slots, to) or cost_of(slots, from, to + 1) > budget)
}

// It can be bought, but not with one more slot at either end.
pub spec fn is_full(slots: [Slot], budget: Int, from: Int, to: Int) -> Bool {
  can_buy(slots, budget, from, to) and is_hemmed_in(slots, budget, from, to)
}

// Longer comes first, then cheaper, then earlier.
pub spec fn is_no_worse(run: Run, from: Int, to: Int, cost: Int) -> Bool {
  if run.to - run.from != to - from { return run.to - run.from > to - from }
  if run.cost != cost { run.cost < cost } else { run.from <= from }
}

// A run is only left out for one that's no worse and overlaps it, or for `count` that are no worse.
pub spec fn accounts_for(chosen: [Run], count: Int, from: Int, to: Int, cost: Int) -> Bool {
  (any run in chosen {
    run.from < to and from < run.to and is_no_worse(run, from, to, cost)
  }) or (chosen.size == count and every run in chosen { is_no_worse(run, from, to, cost) })
}

pub spec fn are_apart_and_ranked(runs: [Run]) -> Bool {
  every later in 0..runs.size {
    every earlier in 0..later {
      (runs[earlier].to <= runs[later].from or runs[later].to <= runs[earlier].from)
        and is_no_worse(runs[earlier], runs[later].from, runs[later].to, runs[later].cost)
    }
  }
}

pub spec fn are_best(slots: [Slot], budget: Int, count: Int, chosen: [Run]) -> Bool {
  chosen.size <= count
    and every run in chosen {
      is_sound(slots, budget, run) and is_full(slots, budget, run.from, run.to)
    }
    and are_apart_and_ranked(chosen)
    and every from: Int, to: Int {
      if is_full(slots, budget, from, to) {
        accounts_for(chosen, count, from, to, cost_of(slots, from, to))
      }
    }
}

// Returns up to `count` runs that don't overlap, and that can't be made longer at either end. The
// longest comes first, then the cheapest, then the earliest. Each has the whole budget to itself.
pub fn longest(slots: [Slot], budget: Size, count: Int) -> List<Run> {
  require count >= 1
  claim every run in result { is_sound(slots, budget, run) }
  claim are_best(slots, budget, count, result)
  claim every from: Int, to: Int {
    if can_buy(slots, budget, from, to) {
      result.size > 0
        and result[0].to - result[0].from >= to - from
        and (result[0].to - result[0].from > to - from
          or result[0].cost <= cost_of(slots, from, to))
    }
  }

  ranked = widest(slots, budget).sorted_by(run => (run.from - run.to, run.cost, run.from))
  prove every from: Int, to: Int {
    if is_full(slots, budget, from, to) {
      any run in ranked { run.from == from and run.to == to }
    }
  } by {
    if ranked.first_where(run => run.from <= from and to <= run.to) is some(run) {
      only_itself_contains_a_full_run(slots, budget, run.from, run.to, from, to)
    }
  }

  var chosen = List<Run>()
  for at, run in ranked {
    invariant if at == 0 { chosen.is_empty() } else { chosen.size > 0 and chosen[0] == ranked[0] }
    invariant chosen.size <= count and are_apart_and_ranked(chosen)
    invariant every kept in chosen {
      every next in ranked[at..] { is_no_worse(kept, next.from, next.to, next.cost) }
    }

    invariant every seen in ranked[..at] {
      any kept in chosen {
        kept.from < seen.to
          and seen.from < kept.to
          and is_no_worse(kept, seen.from, seen.to, seen.cost)
      }
    }

    if chosen.size == count { break }
    if chosen.all(other => other.to <= run.from or run.to <= other.from) { chosen.push(run) }
  }

  chosen
}

// Returns every run that can be bought and can't be made longer, in one pass.
fn widest(slots: [Slot], budget: Size) -> List<Run> {
  claim every run in result { is_sound(slots, budget, run) }
  claim every run in result { is_full(slots, budget, run.from, run.to) }
  claim every from: Int, to: Int {
    if can_buy(slots, budget, from, to) { is_inside(result, from, to) }
  }

  // from..to is the longest run that can be bought and ends at `to`. It may be empty.
  var runs = List<Run>(), from = 0, cost = 0
  for to, slot in slots {
    invariant 0 <= from <= to and cost == cost_of(slots, from, to) and cost <= budget
    invariant from == 0 or slots[from - 1].is_blocked or cost_of(slots, from - 1, to) > budget

    // This is why nothing is missed: `from` only passes a run once a kept run contains it.
    invariant every a: Int, b: Int {
      if a < from and b <= to and can_buy(slots, budget, a, b) { is_inside(runs, a, b) }
    }

    can_grow = not slot.is_blocked and cost + slot.price <= budget
    if not can_grow and from < to { runs.push(Run { from, to, cost }) }

    cost += slot.price
    while from <= to and (slot.is_blocked or cost > budget) {
      cost -= slots[from].price
      from += 1
    }
  }

  if from < slots.size { runs.push(Run { from, to: slots.size, cost }) }
  runs
}

pub proof fn only_itself_contains_a_full_run(
  slots: [Slot],
  budget: Int,
  outer_from: Int,
  outer_to: Int,
  from: Int,
  to: Int,
) {
  require can_buy(slots, budget, outer_from, outer_to), outer_from <= from, to <= outer_to
  require is_full(slots, budget, from, to)
  claim outer_from == from and outer_to == to
}
