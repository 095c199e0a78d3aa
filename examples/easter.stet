// Uses the library without the command.

import leave/breaks { Search, suggest }
import leave/dates { Period }
import leave/office_files { read_calendar }
import leave/quotes { quote }

const priya: Str = embed "priya.json"

fn period(text: Str) -> Period { Period.read(text) else panic("that isn't a period") }

fn main() {
  calendar = read_calendar(priya)
  for year, minutes in quote(calendar, period("2027-03-29..2027-04-09")).minutes_by_year() {
    Console.print("{minutes} minutes from {year}")
  }

  search = Search { period: period("2027-03-01..2027-04-30"), budget: 20 * 60, count: 2 }
  for found in suggest(calendar, search) {
    Console.print("{found.period} costs {found.minutes} minutes")
  }
}
