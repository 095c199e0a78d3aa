// The hours that someone works on one date, and how they divide into two halves.

pub module

must only panic explicitly

import ./dates { Part }

pub const minutes_per_day = 1440

// Minutes since the midnight that begins a date. A night shift runs on into the next one.
pub type ClockTime = Int where 0 <= it <= 2 * minutes_per_day

// Unbroken working time, up to but not including `end`. It's written as 09:00-12:30. A time on the
// next date is marked +1, as in 22:00-06:00+1, which can be left off an end that's before its
// start.
pub data Shift { start: ClockTime, end: ClockTime } where start < end

pub fn Shift.minutes(self) -> Int { @end - @start }

pub Shift is Shown {
  fn text(self) -> Text {
    start = clock_text(@start, is_next_date: @start >= minutes_per_day)
    end = clock_text(@end, is_next_date: @end > minutes_per_day)
    "{start}-{end}"
  }
}

pub Shift is FromText {
  misfit = "must be two different times, as in 09:00-12:30 or 22:00-06:00"

  fn read(text: Str) -> Shift? {
    (from, some(to)) = text.cut('-') else return none
    start = try read_clock(from)
    written_end = try read_clock(to)
    is_mark_left_off = written_end < start and not to.ends_with("+1")
    end = try ClockTime.of(written_end + if is_mark_left_off { minutes_per_day } else { 0 })
    if start < end { Shift { start, end } } else { none }
  }
}

fn clock_text(time: ClockTime, is_next_date: Bool) -> Text {
  (minutes, mark) = if is_next_date { (time - minutes_per_day, "+1") } else { (time, "") }
  "{(minutes / 60).zero_pad(2)}:{(minutes % 60).zero_pad(2)}{mark}"
}

fn read_clock(text: Str) -> ClockTime? {
  (hour_digits, some(minute_digits)) = text.trim_suffix("+1").cut(':') else return none
  if hour_digits.size > 2 or minute_digits.size != 2 { return none }
  hour = try u8.of(try hour_digits.parse_digits(10))
  minute = try u8.of(try minute_digits.parse_digits(10))
  time = Int(hour) * 60 + minute
  if minute >= 60 or time > minutes_per_day { return none }
  if text.ends_with("+1") { time + minutes_per_day } else { time }
}

// One date's shifts, in the order that they're worked. No minute is in two of them.
pub type Hours { pub readonly shifts: List<Shift> }
  claim every later in 0..@shifts.size {
    every earlier in 0..later { @shifts[earlier].end <= @shifts[later].start }
  }

pub fn Hours.day_off() -> Hours {
  claim result.shifts.is_empty()

  Hours { shifts: [] }
}

// Returns none if a shift starts before the one ahead of it ends. They aren't sorted, because
// 22:00-02:00 and then 02:30-06:00 is more likely a night with a missing +1 than an early start.
pub fn Hours.of(shifts: [Shift]) -> Hours? {
  claim if result is some(hours) { hours.shifts == shifts }
  claim (result is none) == any at in 1..shifts.size { shifts[at].start < shifts[at - 1].end }

  for later in 1..shifts.size {
    if shifts[later].start < shifts[later - 1].end { return none }
  }

  Hours { shifts }
}

spec fn covers(shifts: [Shift], minute: Int) -> Bool {
  any shift in shifts { shift.start <= minute < shift.end }
}

spec fn length_of(shifts: [Shift]) -> Int { shifts.sum(shift => shift.end - shift.start) }

spec fn length_before(shifts: [Shift], minute: Int) -> Int {
  shifts.sum(shift => max(min(minute, shift.end) - shift.start, 0))
}

pub spec fn Hours.has(self, minute: Int) -> Bool { covers(@shifts, minute) }
pub spec fn Hours.length(self) -> Int { length_of(@shifts) }

// A minute is in the first half if less than half of the work is done when it begins.
pub spec fn Hours.is_early(self, minute: Int) -> Bool {
  2 * length_before(@shifts, minute) < @length()
}

pub fn Hours.minutes(self) -> Int {
  claim result == @length() and 0 <= result <= 2 * minutes_per_day

  proof work_fits_before_its_end(@shifts)
  @shifts.sum(shift => shift.minutes())
}

proof fn work_fits_before_its_end(shifts: [Shift]) {
  require every at in 1..shifts.size { shifts[at - 1].end <= shifts[at].start }
  claim length_of(shifts) <= (shifts.last()?.end else 0)

  if shifts.size > 0 { work_fits_before_its_end(shifts[..shifts.size - 1]) }
}

// The first half gets the odd minute.
pub fn Hours.minutes_in(self, part: Part) -> Int {
  match part {
    :whole_day => @minutes()
    :first_half => @minutes() - @minutes() / 2
    :second_half => @minutes() / 2
  }
}

// Cuts the hours at the moment when half of the work is done.
pub fn Hours.halves(self) -> (Hours, Hours) {
  claim result.0.length() == (@length() + 1) / 2 and result.1.length() == @length() / 2
  claim every minute: Int {
    result.0.has(minute) == (@has(minute) and @is_early(minute))
      and result.1.has(minute) == (@has(minute) and not @is_early(minute))
  }

  claim every early in result.0.shifts {
    every late in result.1.shifts { early.end <= late.start }
  }

  var first = List<Shift>(), second = List<Shift>(), left = @minutes_in(:first_half)
  for at, shift in @shifts {
    invariant left >= 0 and length_of(first) + left == (@length() + 1) / 2
    invariant length_of(first) + length_of(second) == length_of(@shifts[..at])
    invariant left == 0 or second.is_empty()

    // Each minute so far has gone to its own half, and to no other.
    invariant every minute: Int {
      covers(first, minute) == (covers(@shifts[..at], minute) and @is_early(minute))
        and covers(second, minute) == (covers(@shifts[..at], minute) and not @is_early(minute))
    }

    // Partway through a shift, the earlier shifts are all done and the later ones haven't begun.
    prove every minute in shift.start..shift.end {
      length_before(@shifts, minute) == length_of(@shifts[..at]) + minute - shift.start
    }

    cut = min(shift.start + left, shift.end)
    if shift.start < cut { first.push(Shift { start: shift.start, end: cut }) }
    if cut < shift.end { second.push(Shift { start: cut, end: shift.end }) }
    left -= cut - shift.start
  }

  (Hours { shifts: first }, Hours { shifts: second })
}

pub fn Hours.during(self, part: Part) -> Hours {
  match part {
    :whole_day => self
    :first_half => @halves().0
    :second_half => @halves().1
  }
}

pub Hours is Shown {
  fn text(self) -> Text { @shifts.map(shift => "{shift}").join(" ") }
}
