// Reads the JSON file in which the personnel office describes one person's calendar.

pub module

must only panic explicitly

import json { Json }
import time { Date }
import ./calendars { Calendar, CalendarError, Closure }
import ./dates { DateRange }
import ./patterns { Pattern, Rota, RotaError, Week }
import ./shifts { Hours, Shift }

data OfficeFile is Json {
  leave_year_boundaries: List<Date>,
  patterns: List<PatternEntry>,
  holidays: List<HolidayEntry> = [],
  shutdowns: List<ShutdownEntry> = [],
}

data PatternEntry is Json { from: Date, week_one: Date?, weeks: Weeks }
data HolidayEntry is Json { date: Date, name: Text = "" }
data ShutdownEntry is Json { dates: DateRange, name: Text = "" }

type Weeks = List<WeekEntry> where it.size > 0, "needs at least one week"

data WeekEntry is Json {
  mon: DayEntry = [],
  tue: DayEntry = [],
  wed: DayEntry = [],
  thu: DayEntry = [],
  fri: DayEntry = [],
  sat: DayEntry = [],
  sun: DayEntry = [],
}

type DayEntry = List<Shift>
  where Hours.of(it) is not none,
    "must be in order and not overlap (mark a start after midnight with +1)"

fn WeekEntry.week(self) -> Week {
  [
    hours_of(@mon),
    hours_of(@tue),
    hours_of(@wed),
    hours_of(@thu),
    hours_of(@fri),
    hours_of(@sat),
    hours_of(@sun),
  ]
}

fn hours_of(entry: DayEntry) -> Hours {
  Hours.of(entry) else panic("DayEntry has checked the order")
}

fn PatternEntry.pattern(self) -> Pattern {
  Pattern {
    from: @from.day_number(),
    week_one: (@week_one else @from).day_number(),
    weeks: @weeks.map(entry => entry.week()),
  }
}

fn HolidayEntry.closure(self) -> Closure {
  day = @date.day_number()
  Closure { kind: :holiday, dates: DateRange { first: day, last: day }, name: @name }
}

fn ShutdownEntry.closure(self) -> Closure {
  Closure { kind: :shutdown, dates: @dates, name: @name }
}

// An unknown name is refused, since a misspelled weekday or list of holidays would change the cost.
pub fn read_calendar(source: [u8]) -> Calendar fails json.Error | RotaError | CalendarError {
  file = json.decode_strict<OfficeFile>(source)
  Calendar(
    Rota(file.patterns.map(entry => entry.pattern())),
    file.holidays.map(entry => entry.closure()) + file.shutdowns.map(entry => entry.closure()),
    file.leave_year_boundaries.map(date => date.day_number()),
  )
}
