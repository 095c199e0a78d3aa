import ./examples { hours, read_hours }

fn halves_of(text: Str) -> Text {
  (first, second) = hours(text).halves()
  "{first} / {second}"
}

test "a shift may end at midnight, or run past it" {
  expect Shift.read("9:00-12:30") == Shift { start: 540, end: 750 }
  expect Shift.read(each("16:00-24:00", "16:00-00:00")) == Shift { start: 960, end: 1440 }
  expect Shift.read(each("22:00-06:00", "22:00-06:00+1")) == Shift { start: 1320, end: 1800 }
  expect Shift.read(each("02:30+1-06:00", "02:30+1-06:00+1")) == Shift { start: 1590, end: 1800 }
  expect Shift.read("9:00-5:00") == Shift { start: 540, end: 1740 }
  expect Shift.read("08:00-08:00+1") == Shift { start: 480, end: 1920 }
}

test "a shift that's empty or misspelled is refused" {
  text = each("", "09:00", "09:00-09:00", "09:60-11:00", "09:00-24:01", "9-17", "09:0-10:00")
  expect Shift.read(text) is none
}

expect Shift.read(each("23:00+1-01:00+1", "009:00-10:00")) is none

test "an end that's marked +1 isn't moved to the date after that" {
  expect Shift.read("06:00+1-00:00+1") is none
  expect Shift.read("06:00+1-24:00+1") == Shift { start: 1800, end: 2880 }
}

// Every half hour of both dates, and the minute that each stands for. Midnight has two spellings.
fn written_times() -> List<(Text, Int)> {
  one_date =
    List.filled_by(49, at => ("{(at / 2).zero_pad(2)}:{(at % 2 * 30).zero_pad(2)}", at * 30))
  one_date + one_date.map(((text, minute)) => ("{text}+1", minute + 24 * 60))
}

test "a shift has the times that were written, or is refused" {
  times = written_times()
  for (from, start) in times {
    for (to, end) in times {
      // Only a mark that was left off can be supplied.
      meant = if end < start and not to.ends_with("+1") { end + 24 * 60 } else { end }
      if start < meant {
        expect Shift.read("{from}-{to}") == Shift { start, end: meant }
      } else {
        expect Shift.read("{from}-{to}") is none
      }
    }
  }
}

test "a shift reads back" (shift: Shift) { expect Shift.read("{shift}") == shift }

test "shifts may touch, but not overlap or go backward" {
  expect hours("09:00-12:00 12:00-13:00").minutes() == 240
  expect hours("22:00-02:00 02:30+1-06:00+1").minutes() == 450
  expect read_hours("09:00-12:00 11:59-13:00") is none
  expect read_hours("22:00-02:00 02:30-06:00") is none
}

test "a half day is half of the work, wherever noon is" {
  expect halves_of("09:00-12:30 13:00-17:00") == "09:00-12:30 13:00-13:15 / 13:15-17:00"
  expect halves_of("08:00-12:00 13:00-17:00") == "08:00-12:00 / 13:00-17:00"
  expect halves_of("07:00-10:00") == "07:00-08:30 / 08:30-10:00"
  expect halves_of("22:00-06:00") == "22:00-02:00+1 / 02:00+1-06:00+1"
  expect halves_of("") == " / "
}

test "the first half gets the odd minute" {
  expect halves_of("09:00-09:03") == "09:00-09:02 / 09:02-09:03"
  expect halves_of("09:00-09:01") == "09:00-09:01 / "
}
