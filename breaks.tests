import ./examples { calendar_of, full_timer, night_worker, pattern, period, range }
import ./model { SmallDay, SmallHalf, World, period_between }

fn suggested(calendar: Calendar, dates: Str, hours: Size, blocked: [Str] = []) -> List<Text> {
  search = Search {
    period: period(dates),
    budget: hours * 60,
    blocked: blocked.map(text => range(text)),
    count: 2,
  }

  suggest(calendar, search).map(found => "{found.period} {found.minutes / 60}h")
}

test "holidays and shutdowns stretch a budget" {
  expect suggested(full_timer(), "2027-03-01..2028-01-31", 32)
    == ["2027-12-18..2028-01-02 32h", "2027-03-20..2027-03-29 32h"]
}

test "what's left over buys half a day" {
  expect suggested(full_timer(), "2027-03-22..2027-03-31", 7)
    == ["2027-03-25:second..2027-03-29 4h", "2027-03-22:first 4h"]
}

test "a break says what each of its dates costs, and from which leave year" {
  search = Search { period: period("2027-03-27..2027-04-01"), budget: 20 * 60, count: 1 }
  [found] = suggest(full_timer(), search) else panic("one was asked for")
  expect found.pieces.map(piece => piece.charged().minutes()) == [0, 0, 0, 480, 480, 240]
  expect found.minutes_by_year() == Map.of_pairs([
    (range("2026-04-01..2027-03-31"), 960),
    (range("2027-04-01..2028-03-31"), 240),
  ])
}

test "a blocked date breaks a break, even on a day off" {
  expect suggested(full_timer(), "2027-03-22..2027-03-31", 0, ["2027-03-27"])
    == ["2027-03-28..2027-03-29 0h", "2027-03-26 0h"]
}

test "a night shift that runs into a blocked date isn't taken off" {
  expect suggested(night_worker(), "2027-03-01..2027-03-07", 16, ["2027-03-05"])
    == ["2027-03-01..2027-03-03 8h", "2027-03-06..2027-03-07 0h"]
}

test "nor is its first half, even if that ends before midnight" {
  evenings = calendar_of([pattern("2026-01-05", ["|||18:00-02:00"])])
  expect suggested(evenings, "2027-03-01..2027-03-05", 8, ["2027-03-05"])
    == ["2027-03-01..2027-03-03 0h"]
}

test "a break may start on the date when a night shift ends" {
  expect suggested(night_worker(), "2027-03-04..2027-03-07", 0) == ["2027-03-05..2027-03-07 0h"]
}

test "a break isn't trimmed to fit beside a better one" {
  expect suggested(full_timer(), "2027-03-01..2027-03-14", 56) == ["2027-03-04..2027-03-14 56h"]
}

expect suggested(full_timer(), "2027-03-01..2027-03-05", 3).is_empty()
expect suggested(full_timer(), "2028-03-01..2028-04-01", 8) fails OutsideCalendar { .. }

expect suggest(full_timer(), Search { period: period("2027-01-01..2027-12-31"), budget: 0 }).size
  == 5

type SmallBudget = Int where 0 <= it <= 40

test "the first break is the best that the model finds" (
  world: World,
  ends: (SmallHalf, SmallHalf),
  budget: SmallBudget,
  blocked: [SmallDay; 2],
) {
  searched = period_between(ends.0, ends.1)

  // Each half day's cost, or none if it can't be taken.
  costs = List.filled_by(searched.half_days(), at => {
    half = searched.first + at
    day = half.floor_div(2)
    touched = [day] + world.minutes_worked(day).map(minute => day + minute / 1440)
    taken = world.minutes_taken(Period { first: half, last: half }, day)
    if blocked.any(date => touched.has(date)) { none } else { some(taken.size) }
  })

  var possible = List<(Period, Int)>()
  for first in searched.first..=searched.last {
    var cost = 0
    for last in first..=searched.last {
      cost += (costs[last - searched.first] else break)
      if cost <= budget { possible.push((Period { first, last }, cost)) }
    }
  }

  dates = blocked.map(date => DateRange { first: date, last: date })
  calendar = world.calendar()
  answers = suggest(calendar, Search { period: searched, budget, blocked: dates })
  for answer in answers { expect answer == quote(calendar, answer.period) }

  found = answers.map(answer => (answer.period, answer.minutes))
  expect found.all(answer => possible.has(answer))
  expect found.first() == possible.min_by(((away, cost)) => (-away.half_days(), cost, away.first))
}
