// Amounts of leave, as people write them.

pub data Amount { minutes: Size }

pub Amount is Shown {
  fn text(self) -> Text { "{@minutes / 60}h{(@minutes % 60).zero_pad(2)}m" }
}

pub Amount is FromText {
  misfit = "must be a number of hours, as in 22.5, 22:30 or 22h30m"

  fn read(text: Str) -> Amount? {
    if text.cut(':') is (hours, some(minutes)) { return hours_and_minutes(hours, minutes) }
    if text.strip_suffix("m") is some(rest) {
      (hours, minutes) = rest.cut('h')
      return hours_and_minutes(hours, try minutes)
    }

    // Part of a minute is dropped, so that a budget is never more than what was written.
    hours = try DecimalHours.read(text.trim_suffix("h"))
    if hours < 0 { return none }
    Amount { minutes: try Size.of(try hours.units.mul_div(60, 1_000_000, :down)) }
  }
}

type DecimalHours = Decimal(6)

fn hours_and_minutes(hour_digits: Str, minute_digits: Str) -> Amount? {
  hours = try Size.of(try hour_digits.parse_digits(10))
  minutes = try Size.of(try minute_digits.parse_digits(10))
  if minute_digits.size != 2 or minutes >= 60 { return none }
  Amount { minutes: try Size.of(hours * 60 + minutes) }
}

expect Amount.read(each("22.5", "22.50h", "22:30", "22h30m")) == Amount { minutes: 1350 }
expect Amount.read(each("0", "0.016")) == Amount { minutes: 0 }
expect Amount.read("7.999") == Amount { minutes: 479 }

expect Amount.read(each("", "-0.001", "7:5", "7:60", "30m", "1e99", "9999999999999999999:00"))
  is none

expect Amount.read(each("7.4999999", "7:005")) is none

test "an amount reads back" (amount: Amount) { expect Amount.read("{amount}") == amount }
