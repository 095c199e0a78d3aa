// Dates, half days and runs of them. Each is a number, so that the next one is one more.

pub module

must only panic explicitly

import time

// A date, as the number of days since 1970-01-01. `Date.day_number()` gives one.
pub type Day = time.DayNumber

// 9999-12-31.
pub const last_possible_day: Day = 2_932_896

// Day d has the half days 2d and 2d + 1.
pub type HalfDay = Int where -1_439_056 <= it <= 5_865_793

pub fn first_half(day: Day) -> HalfDay { 2 * day }
pub fn second_half(day: Day) -> HalfDay { 2 * day + 1 }

pub fn day_of(half: HalfDay) -> Day {
  claim 2 * result <= half <= 2 * result + 1

  half.floor_div(2)
}

pub fn date_of(day: Day) -> time.Date { time.Date.from_day_number(day) }

// Returns 0 for a Monday, up to 6 for a Sunday. 1970-01-01 was a Thursday.
pub fn weekday_index(day: Day) -> Int {
  claim result + 1 == date_of(day).weekday()

  (day + 3).floor_mod(7)
}

// Counts weeks that run from Monday to Sunday.
pub fn week_number(day: Day) -> Int { (day + 3).floor_div(7) }

// The Monday on or before a date, by the standard library's calendar.
pub spec fn monday_of(day: Day) -> Int { day + 1 - time.Date.from_day_number(day).weekday() }

// How much of one date a period takes.
pub type Part = whole_day | first_half | second_half

// Whole dates, with both ends included, written as 2027-12-24 or 2027-12-24..2027-12-31.
pub data DateRange { first: Day, last: Day } where first <= last

pub fn DateRange.has(self, day: Day) -> Bool { @first <= day <= @last }

pub DateRange is Shown {
  fn text(self) -> Text {
    if @first == @last { "{date_of(@first)}" } else { "{date_of(@first)}..{date_of(@last)}" }
  }
}

pub DateRange is FromText {
  misfit = "must be a date, or two in order, as in 2027-12-24..2027-12-31"

  fn read(text: Str) -> DateRange? {
    (from, to) = text.cut_text("..")
    first = try read_day(from)
    last = try read_day(to else from)
    if first <= last { DateRange { first, last } } else { none }
  }
}

// Half days, with both ends included. It's written like a DateRange, and either date may name one
// of its halves, as in 2027-03-25:second..2027-04-02:first.
pub data Period { first: HalfDay, last: HalfDay } where first <= last

pub fn Period.half_days(self) -> Int { @last - @first + 1 }

// The dates of which the period takes at least half.
pub fn Period.dates(self) -> DateRange { DateRange { first: day_of(@first), last: day_of(@last) } }

pub spec fn Period.has(self, half: Int) -> Bool { @first <= half <= @last }

pub fn Period.part_of(self, day: Day) -> Part {
  require @dates().has(day)
  claim (result is :whole_day | :first_half) == @has(2 * day)
  claim (result is :whole_day | :second_half) == @has(2 * day + 1)

  if @first == second_half(day) {
    :second_half
  } else if @last == first_half(day) {
    :first_half
  } else {
    :whole_day
  }
}

pub Period is Shown {
  fn text(self) -> Text {
    DateRange { first, last } = @dates()
    from = "{date_of(first)}" + if @part_of(first) is :second_half { ":second" } else { "" }
    to = "{date_of(last)}" + if @part_of(last) is :first_half { ":first" } else { "" }
    if first < last { "{from}..{to}" } else if @part_of(first) is :second_half { from } else { to }
  }
}

pub Period is FromText {
  misfit = "must be a date, or two in order, as in 2027-03-25:second..2027-04-02"

  fn read(text: Str) -> Period? {
    (from, to) = text.cut_text("..")
    first = (try read_date_or_half(from)).first
    last = (try read_date_or_half(to else from)).last
    if first <= last { Period { first, last } } else { none }
  }
}

fn read_day(text: Str) -> Day? { (try time.Date.read(text)).day_number() }

fn read_date_or_half(text: Str) -> Period? {
  (date, half) = text.cut(':')
  day = try read_day(date)
  match half {
    none => Period { first: first_half(day), last: second_half(day) }
    some("first") => Period { first: first_half(day), last: first_half(day) }
    some("second") => Period { first: second_half(day), last: second_half(day) }
    else => none
  }
}
