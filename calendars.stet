// All that the personnel office knows about one person's time: when they work, when the workplace
// is closed, and where the leave years begin.

pub module

must only panic explicitly

import ./dates { DateRange, Day, date_of, last_possible_day }
import ./patterns { Rota }
import ./shifts { Hours, minutes_per_day }

pub table ClosureKind | title: Str {
  holiday             | "public holiday"
  shutdown            | "shutdown"
}

// Dates on which nobody works.
pub data Closure { kind: ClosureKind, dates: DateRange, name: Text = "" }

pub type CalendarError =
  | too_few_boundaries
  | repeated_boundary(Day)
  | no_pattern_in_leave_years
  | shifts_overlap(Day)

pub CalendarError is Shown {
  fn text(self) -> Text {
    match self {
      :too_few_boundaries => "a leave year needs two boundaries: its own start and the next year's"
      :repeated_boundary(day) => "two leave years start on {date_of(day)}"
      :no_pattern_in_leave_years => "no working pattern starts before the last leave year ends"
      :shifts_overlap(day) => "the night shift of {date_of(day)} runs into the next date's shifts"
    }
  }
}

pub type Calendar {
  pub readonly rota: Rota,
  pub readonly closures: List<Closure>,
  // Each leave year runs from one of these up to the day before the next.
  pub readonly boundaries: List<Day>,
  // The dates that have both a pattern and a leave year.
  pub readonly dates: DateRange,
}
  claim @boundaries.size >= 2
  claim every later in 0..@boundaries.size {
    every earlier in 0..later { @boundaries[earlier] < @boundaries[later] }
  }
  claim @dates.first == max(@rota.first_day(), @boundaries[0])
  claim @dates.last == @boundaries[@boundaries.size - 1] - 1
  // No minute is worked on behalf of two dates, so none can be charged to both.
  claim is_clear(@rota, @rota.first_day(), last_possible_day)

// The lists may be in any order. Where closures overlap, the first is the one that's reported.
pub fn Calendar.new(
  take rota: Rota,
  take closures: List<Closure>,
  year_boundaries: [Day],
) -> Calendar fails CalendarError {
  claim if succeeds { result.rota == old rota and result.closures == old closures }
  claim if succeeds { is_permutation(result.boundaries, year_boundaries) }
  claim succeeds
    == (year_boundaries.size >= 2
      and every boundary in year_boundaries { year_boundaries.count_of(boundary) == 1 }
      and any boundary in year_boundaries { (old rota).first_day() < boundary }
      and is_clear(old rota, (old rota).first_day(), last_possible_day))

  boundaries = year_boundaries.sorted()
  if boundaries.size < 2 { fail :too_few_boundaries }
  for at in 1..boundaries.size {
    // It's probably a slip for another year, which would merge two leave years.
    if boundaries[at - 1] == boundaries[at] { fail :repeated_boundary(boundaries[at]) }
  }

  first = max(rota.first_day(), boundaries[0])
  last = boundaries[boundaries.size - 1] - 1
  if first > last { fail :no_pattern_in_leave_years }
  if find_overlap(rota) is some(day) { fail :shifts_overlap(day) }

  Calendar { rota, closures, boundaries, dates: DateRange { first, last } }
}

pub spec fn ends_before(today: Hours, tomorrow: Hours) -> Bool {
  every early in today.shifts {
    every late in tomorrow.shifts { early.end <= minutes_per_day + late.start }
  }
}

// No date from `from` up to but not including `to` has work that runs into the next date's.
pub spec fn is_clear(rota: Rota, from: Int, to: Int) -> Bool {
  every day in from..to { ends_before(rota.planned(day), rota.planned(day + 1)) }
}

// Returns a date whose work runs into the next date's. Patterns repeat, so it's enough to look at
// each change of pattern, and at one turn of each cycle.
fn find_overlap(rota: Rota) -> Day? {
  claim match result {
    some(day) => rota.first_day() <= day < last_possible_day
      and not ends_before(rota.planned(day), rota.planned(day + 1))
    none => is_clear(rota, rota.first_day(), last_possible_day)
  }

  for at, pattern in rota.patterns {
    invariant is_clear(rota, rota.first_day(), rota.patterns.get(at)?.from else last_possible_day)

    until = rota.patterns.get(at + 1)?.from else last_possible_day
    for day in pattern.from..min(pattern.from + 7 * pattern.weeks.size, until) {
      invariant is_clear(rota, pattern.from, day)

      if runs_into(rota.hours_on(day), rota.hours_on(day + 1)) { return day }
    }

    if pattern.from < until and runs_into(rota.hours_on(until - 1), rota.hours_on(until)) {
      return until - 1
    }

    prove every day in pattern.from..until - 1 {
      ends_before(rota.planned(day), rota.planned(day + 1))
    } by {
      one_turn_is_enough(rota, at, until, day)
    }
  }

  none
}

proof fn one_turn_is_enough(rota: Rota, at: Int, until: Int, day: Day) {
  spec pattern = rota.patterns[at]
  spec turn = 7 * pattern.weeks.size

  require 0 <= at < rota.patterns.size
  require until == (rota.patterns.get(at + 1)?.from else last_possible_day),
    pattern.from <= day < until - 1
  require is_clear(rota, pattern.from, min(pattern.from + turn, until))

  claim ends_before(rota.planned(day), rota.planned(day + 1))

  decreases day - pattern.from

  if day >= pattern.from + turn {
    one_turn_is_enough(rota, at, until, day - turn)
    prove rota.planned(day) == rota.planned(day - turn) by {
      patterns.a_rota_repeats(rota, at, day)
    }

    prove rota.planned(day + 1) == rota.planned(day + 1 - turn) by {
      patterns.a_rota_repeats(rota, at, day + 1)
    }
  }
}

fn runs_into(today: Hours, tomorrow: Hours) -> Bool {
  claim result == not ends_before(today, tomorrow)

  last = today.shifts.last() else return false
  first = tomorrow.shifts.first() else return false
  last.end > minutes_per_day + first.start
}

pub fn Calendar.closure_on(self, day: Day) -> read Closure? {
  @closures.first_where(closure => closure.dates.has(day))
}

// What the person would work on a date if they took no leave.
pub spec fn Calendar.would_work(self, day: Day) -> Hours {
  is_closed = any closure in @closures { closure.dates.first <= day <= closure.dates.last }
  if is_closed { Hours.day_off() } else { @rota.planned(day) }
}

pub fn Calendar.hours_on(self, day: Day) -> Hours {
  require @dates.has(day)
  claim result == @would_work(day)

  if @closure_on(day) is none { @rota.hours_on(day) } else { Hours.day_off() }
}

pub spec fn Calendar.is_leave_year(self, year: DateRange) -> Bool {
  any at in 1..@boundaries.size {
    year.first == @boundaries[at - 1] and year.last + 1 == @boundaries[at]
  }
}

pub fn Calendar.leave_year_of(self, day: Day) -> DateRange {
  require @dates.has(day)
  claim @is_leave_year(result) and result.first <= day <= result.last

  next = @boundaries.partition_point(boundary => boundary <= day)
  DateRange { first: @boundaries[next - 1], last: @boundaries[next] - 1 }
}
