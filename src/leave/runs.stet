// Finds the longest runs of slots that a budget can buy. It knows nothing about dates.

pub data Slot { price: Size, is_blocked: Bool }

// The slots from `from` up to but not including `to`.
pub data Run { from: Size, to: Size, cost: Int }

pub spec fn spent(slots: [Slot], count: Int) -> Int {
  slots.first_items(max(count, 0)).sum(slot => slot.price)
}

pub spec fn cost_of(slots: [Slot], from: Int, to: Int) -> Int {
  spent(slots, to) - spent(slots, from)
}

pub spec fn can_buy(slots: [Slot], budget: Int, from: Int, to: Int) -> Bool {
  0 <= from < to <= slots.size
    and cost_of(slots, from, to) <= budget
    and every at in from..to { not slots[at].is_blocked }
}

spec fn is_sound(slots: [Slot], budget: Int, run: Run) -> Bool {
  can_buy(slots, budget, run.from, run.to) and run.cost == cost_of(slots, run.from, run.to)
}

spec fn is_inside(runs: [Run], from: Int, to: Int) -> Bool {
  any run in runs { run.from <= from and to <= run.to }
}

// Returns up to `count` runs that don't overlap, and that can't be made longer at either end. The
// longest comes first, then the cheapest, then the earliest. Each has the whole budget to itself.
pub fn longest(slots: [Slot], budget: Size, count: Int) -> List<Run> {
  require count >= 1
  claim every run in result { is_sound(slots, budget, run) }
  claim every from: Int, to: Int {
    if can_buy(slots, budget, from, to) {
      result.size > 0
        and result[0].to - result[0].from >= to - from
        and (result[0].to - result[0].from > to - from
          or result[0].cost <= cost_of(slots, from, to))
    }
  }

  ranked = widest(slots, budget).sorted_by(run => (run.from - run.to, run.cost, run.from))
  var chosen = List<Run>()
  for at, run in ranked {
    invariant if at == 0 { chosen.is_empty() } else { chosen.size > 0 and chosen[0] == ranked[0] }

    if chosen.size == count { break }
    if chosen.all(other => other.to <= run.from or run.to <= other.from) { chosen.push(run) }
  }

  chosen
}

// Returns every run that can be bought and can't be made longer, in one pass.
fn widest(slots: [Slot], budget: Size) -> List<Run> {
  claim every run in result { is_sound(slots, budget, run) }
  claim every from: Int, to: Int {
    if can_buy(slots, budget, from, to) { is_inside(result, from, to) }
  }

  // from..to is the longest run that can be bought and ends at `to`. It may be empty.
  var runs = List<Run>(), from = 0, cost = 0
  for to, slot in slots {
    invariant 0 <= from <= to and cost == cost_of(slots, from, to) and cost <= budget
    invariant from == 0 or slots[from - 1].is_blocked or cost_of(slots, from - 1, to) > budget

    // This is why nothing is missed: `from` only passes a run once a kept run contains it.
    invariant every a: Int, b: Int {
      if a < from and b <= to and can_buy(slots, budget, a, b) { is_inside(runs, a, b) }
    }

    can_grow = not slot.is_blocked and cost + slot.price <= budget
    if not can_grow and from < to { runs.push(Run { from, to, cost }) }

    cost += slot.price
    while from <= to and (slot.is_blocked or cost > budget) {
      cost -= slots[from].price
      from += 1
    }
  }

  if from < slots.size { runs.push(Run { from, to: slots.size, cost }) }
  runs
}
