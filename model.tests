// Small generated workplaces, and a slow model of them that goes minute by minute. The model shares
// no logic with the library. Its days run across 1970-01-01, where day numbers change sign.

import time
import ./calendars { Calendar, Closure }
import ./dates { DateRange, Period }
import ./patterns { Pattern, Rota, Week }
import ./shifts { Hours, Shift }

pub type SmallDay = Int where -15 <= it <= 14
pub type SmallHalf = Int where -30 <= it <= 29
type Length = Int where 0 <= it <= 3
type Cycle = Int where 1 <= it <= 3
type Duty = off | one_minute | split | long | night | dawn

// The shifts are short to keep the model quick. A night touches a dawn, but doesn't overlap it.
table spans(duty: Duty) -> List<(Int, Int)> {
  :off        => []
  :one_minute => [(600, 601)]
  :split      => [(540, 542), (560, 563), (563, 565)]
  :long       => [(700, 712)]
  :night      => [(1436, 1441), (1442, 1443)]
  :dawn       => [(3, 7)]
}

data Plan { week_one: SmallDay, cycle: Cycle, duties: [Duty; 21] }

pub data World {
  first_plan: Plan,
  changes: Map<SmallDay, Plan>,
  closed: List<(SmallDay, Length)>,
  boundaries: Set<SmallDay>,
}

pub fn period_between(a: SmallHalf, b: SmallHalf) -> Period {
  Period { first: min(a, b), last: max(a, b) }
}

fn Plan.pattern(self, from: Int) -> Pattern {
  weeks = List.filled_by(@cycle, number => {
    var week: Week = [Hours.day_off(); 7]
    for at in 0..7 {
      shifts = spans(@duties[7 * number + at]).map(((start, end)) => Shift { start, end })
      week[at] = Hours.of(shifts) else panic("those are in order")
    }

    week
  })

  Pattern { from, week_one: @week_one, weeks }
}

pub fn World.calendar(self) -> Calendar {
  patterns = @changes.map((from, plan) => plan.pattern(from)) + [@first_plan.pattern(-20)]
  closures = @closed.map(((first, more)) => {
    Closure { kind: :shutdown, dates: DateRange { first, last: first + more } }
  })

  var boundaries: List<time.DayNumber> = [20, -20]
  for boundary in @boundaries { boundaries.push(boundary) }
  Calendar(Rota(patterns), closures, boundaries)
}

pub fn World.minutes_worked(self, day: Int) -> List<Int> {
  if @closed.any(((first, more)) => first <= day <= first + more) { return [] }

  var plan = @first_plan
  for earlier in -15..=min(day, 14) {
    if @changes.get(earlier) is some(change) { plan = change }
  }

  // Six weeks is a whole number of every cycle, so the walk starts on a Monday of week one.
  monday = time.Date.from_day_number(plan.week_one).monday().day_number() - 42
  var position = 0
  for _ in monday..day {
    position = if position + 1 == 7 * plan.cycle { 0 } else { position + 1 }
  }

  spans(plan.duties[position])
    .flat_map(((start, end)) => List.filled_by(end - start, i => start + i))
}

// The minutes of a date's work that a period takes off.
pub fn World.minutes_taken(self, request: Period, day: Int) -> List<Int> {
  worked = @minutes_worked(day)
  var taken = List<Int>()
  for done, minute in worked {
    half = if 2 * done < worked.size { 2 * day } else { 2 * day + 1 }
    if request.first <= half <= request.last { taken.push(minute) }
  }

  taken
}

pub fn World.year_around(self, day: Int) -> DateRange {
  var first = day, last = day
  while first > -20 and not @boundaries.any(boundary => boundary == first) { first -= 1 }
  while last < 19 and not @boundaries.any(boundary => boundary == last + 1) { last += 1 }
  DateRange { first, last }
}
