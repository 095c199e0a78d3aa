// Short ways to write the values that the library's tests need.

import time
import ./calendars { Calendar, Closure }
import ./dates { DateRange, Day, Period }
import ./patterns { Pattern, Rota, Week }
import ./shifts { Hours, Shift }

pub fn day(text: Str) -> Day {
  (time.Date.read(text) else panic("that isn't a date")).day_number()
}

pub fn range(text: Str) -> DateRange { DateRange.read(text) else panic("those aren't dates") }
pub fn period(text: Str) -> Period { Period.read(text) else panic("that isn't a period") }

// Reads shifts that are separated by spaces.
pub fn read_hours(text: Str) -> Hours? {
  Hours.of(text.words().map(word => Shift.read(word) else panic("that isn't a shift")))
}

pub fn hours(text: Str) -> Hours { read_hours(text) else panic("those shifts are out of order") }

// Reads each day's hours from Monday on, with | between days. The rest of the week is off.
pub fn week(text: Str) -> Week {
  var days: Week = [Hours.day_off(); 7]
  for at, written in text.split('|').list() { days[at] = hours(written) }
  days
}

pub fn pattern(from: Str, weeks: [Str]) -> Pattern {
  Pattern { from: day(from), week_one: day(from), weeks: weeks.map(text => week(text)) }
}

// It has Easter and Christmas of 2027, and two leave years that meet on 2027-04-01.
pub fn calendar_of(patterns: [Pattern]) -> Calendar {
  closures: List<Closure> = [
    Closure { kind: :holiday, dates: range("2027-03-26"), name: "Good Friday" },
    Closure { kind: :holiday, dates: range("2027-03-29"), name: "Easter Monday" },
    Closure { kind: :holiday, dates: range("2027-12-27"), name: "Christmas" },
    Closure { kind: :shutdown, dates: range("2027-12-24..2027-12-31"), name: "Winter" },
  ]

  Calendar(Rota(patterns), closures, [day("2026-04-01"), day("2027-04-01"), day("2028-04-01")])
}

// Works 8 hours a day, from Monday to Friday.
pub fn full_timer() -> Calendar {
  calendar_of([pattern("2026-01-05", [["09:00-17:00"; 5].join("|")])])
}

// Works on Wednesday and Thursday nights.
pub fn night_worker() -> Calendar {
  calendar_of([pattern("2026-01-05", ["||22:00-06:00|22:00-06:00"])])
}
