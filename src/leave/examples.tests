// Short ways to write the values that the library's tests need.

import time
import ./dates { Day, Period }
import ./patterns { Pattern, Week }
import ./shifts { Hours, Shift }

pub fn day(text: Str) -> Day {
  (time.Date.read(text) else panic("that isn't a date")).day_number()
}

pub fn period(text: Str) -> Period { Period.read(text) else panic("that isn't a period") }

// Reads shifts that are separated by spaces.
pub fn read_hours(text: Str) -> Hours? {
  Hours.of(text.words().map(word => Shift.read(word) else panic("that isn't a shift")))
}

pub fn hours(text: Str) -> Hours { read_hours(text) else panic("those shifts are out of order") }

// Reads each day's hours from Monday on, with | between days. The rest of the week is off.
pub fn week(text: Str) -> Week {
  var days: Week = [Hours.day_off(); 7]
  for at, written in text.split('|').list() { days[at] = hours(written) }
  days
}

pub fn pattern(from: Str, weeks: [Str]) -> Pattern {
  Pattern { from: day(from), week_one: day(from), weeks: weeks.map(text => week(text)) }
}
