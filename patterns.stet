// Working patterns that repeat over several weeks, and the dates on which they change.

pub module

must only panic explicitly

import ./dates { Day, date_of, monday_of, week_number, weekday_index }
import ./shifts { Hours }

// Monday comes first.
pub type Week = [Hours; 7]

// A cycle of weeks that applies from a date, until the next pattern does. `week_one` is any date in
// a week that uses the first of `weeks`, so that someone can join a rota partway through its cycle.
pub data Pattern { from: Day, week_one: Day, weeks: List<Week> } where weeks.size > 0

// Lays the weeks end to end from the Monday of week one, and repeats them in both directions.
// It's what `hours_on` is proved against, so it mustn't share that function's week arithmetic.
pub spec fn Pattern.planned(self, day: Int) -> Hours {
  days_into_cycle = (day - monday_of(@week_one)).floor_mod(7 * @weeks.size)
  @weeks[days_into_cycle / 7][days_into_cycle % 7]
}

pub fn Pattern.hours_on(self, day: Day) -> read Hours {
  claim result == @planned(day)

  week = (week_number(day) - week_number(@week_one)).floor_mod(@weeks.size)
  @weeks[week][weekday_index(day)]
}

pub type RotaError = no_pattern | same_start(Day)

pub RotaError is Shown {
  fn text(self) -> Text {
    match self {
      :no_pattern => "there is no working pattern"
      :same_start(day) => "two working patterns start on {date_of(day)}"
    }
  }
}

// One person's patterns, earliest first.
pub type Rota { pub readonly patterns: List<Pattern> }
  claim @patterns.size > 0
  claim every later in 0..@patterns.size {
    every earlier in 0..later { @patterns[earlier].from < @patterns[later].from }
  }

// The patterns may come in any order.
pub fn Rota.new(patterns: [Pattern]) -> Rota fails RotaError {
  claim if succeeds { is_permutation(result.patterns, patterns) }
  claim succeeds
    == (patterns.size > 0
      and every pattern in patterns { patterns.count(other => other.from == pattern.from) == 1 })

  if patterns.is_empty() { fail :no_pattern }
  sorted = patterns.sorted_by(pattern => pattern.from)
  for at in 1..sorted.size {
    if sorted[at - 1].from == sorted[at].from { fail :same_start(sorted[at].from) }
  }

  Rota { patterns: sorted }
}

pub fn Rota.first_day(self) -> Day {
  claim every day: Day {
    (result <= day) == any pattern in @patterns { pattern.from <= day }
  }

  @patterns[0].from
}

// The hours of the latest pattern to have started. There are none before the first.
pub spec fn Rota.planned(self, day: Day) -> Hours {
  pattern = @patterns.last_where(pattern => pattern.from <= day) else return Hours.day_off()
  pattern.planned(day)
}

pub fn Rota.hours_on(self, day: Day) -> read Hours {
  require day >= @first_day()
  claim result == @planned(day)

  started = @patterns.partition_point(pattern => pattern.from <= day)
  @patterns[started - 1].hours_on(day)
}

// Nobody is charged a Monday's hours on a Tuesday.
pub proof fn weekdays_keep_their_hours(pattern: Pattern, day: Day) {
  claim any week in pattern.weeks { pattern.hours_on(day) == week[date_of(day).weekday() - 1] }
}

// While one pattern is in force, a date has the same hours as the date one cycle before it.
pub proof fn a_rota_repeats(rota: Rota, at: Int, day: Day) {
  spec pattern = rota.patterns[at]
  spec earlier = day - 7 * pattern.weeks.size

  require 0 <= at < rota.patterns.size, pattern.from <= earlier
  require at + 1 == rota.patterns.size or day < rota.patterns[at + 1].from

  claim rota.planned(day) == rota.planned(earlier)

  prove pattern.planned(day) == pattern.planned(earlier)
}
