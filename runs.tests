// A digit is a price, and x is a blocked slot.
fn slots_of(text: Str) -> List<Slot> {
  text.bytes.map(byte => Slot { price: Int(byte.to_digit(10) else 0), is_blocked: byte == 'x' })
}

fn found(text: Str, budget: Size, count: Int = 9) -> Text {
  longest(slots_of(text), budget, count).map(run => "{run.from}..{run.to}").join(" ")
}

test "the longest comes first, then the cheapest, then the earliest" {
  expect found("1x020x00x010x010", 2) == "9..12 13..16 2..5 6..8 0..1"
  expect found("1x020x00x010x010", 2, count: 2) == "9..12 13..16"
}

test "a run that overlaps a better one is left out" { expect found("00100100", 1) == "0..5" }

test "with no budget, only what's free can be had" {
  expect found("1001000", 0) == "4..7 1..3"
  expect found(each("", "11", "xx"), 0) == ""
}

type Small = Int where 0 <= it <= 4

test "agrees with trying every run" (drawn: [Small], budget: Small, more: Small) {
  slots = drawn.map(price => Slot { price: price % 4, is_blocked: price == 4 })
  var possible = List<Run>()
  for from in 0..slots.size {
    for to in from + 1..=slots.size {
      cost = slots[from..to].sum(slot => slot.price)
      if cost > budget or slots[from..to].any(slot => slot.is_blocked) { break }
      possible.push(Run { from, to, cost })
    }
  }

  var left = possible.filter(run => {
    possible.count(other => other.from <= run.from and run.to <= other.to) == 1
  })

  var expected = List<Run>()
  for _ in 0..=more {
    best = left.max_by(run => (run.to - run.from, -run.cost, -run.from)) else break
    expected.push(best)
    left.retain(run => max(run.from, best.from) >= min(run.to, best.to))
  }

  expect longest(slots, budget, more + 1) == expected
}
