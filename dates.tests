import ./examples { period }

test "a period counts its half days" {
  expect period("2027-03-01").half_days() == 2
  expect period("2027-03-01:first").half_days() == 1
  expect period("2027-03-01:second..2027-03-02:first").half_days() == 2
  expect period("2028-02-28..2028-03-01").half_days() == 6
  expect period("2027-03-01:first..2027-03-01:second") == period("2027-03-01")
}

test "only the ends of a period can be halves" {
  request = period("1969-12-30:second..1970-01-01:first")
  expect request.dates() == DateRange { first: -2, last: 0 }
  expect request.part_of(-2) == :second_half
  expect request.part_of(-1) == :whole_day
  expect request.part_of(0) == :first_half
}

test "what's written is printed the same" {
  text = each(
    "2027-03-01",
    "2027-03-01:first",
    "2027-03-01:second",
    "2027-03-01:second..2027-03-05:first",
    "0000-01-01..9999-12-31",
  )
  expect "{period(text)}" == text
}

test "a period that's backward or misspelled is refused" {
  text = each(
    "",
    "2027-02-29",
    "2027-03-01..",
    "2027-03-01:am",
    "2027-03-02..2027-03-01",
    "2027-03-01:second..2027-03-01:first",
  )
  expect Period.read(text) is none
  expect DateRange.read(text) is none
}

expect DateRange.read("2027-03-01:first") is none

test "a period reads back" (given: Period) { expect Period.read("{given}") == given }
test "a range of dates reads back" (given: DateRange) { expect DateRange.read("{given}") == given }

test "weekdays agree with the calendar" (day: Day) {
  expect weekday_index(day) + 1 == date_of(day).weekday()
}

expect Day.of(last_possible_day + 1) is none
