// The text that the command prints.

import unicode
import ./amounts { Amount }
import ./leave/dates { Day, Part, date_of, weekday_index }
import ./leave/quotes { Piece, Quote }

const weekday_names: [Str; 7] = ["Mon", "Tue", "Wed", "Thu", "Fri", "Sat", "Sun"]

table part_title(part: Part) -> Str {
  :whole_day   => "whole day"
  :first_half  => "first half"
  :second_half => "second half"
}

fn day_text(day: Day) -> Text { "{weekday_names[weekday_index(day)]} {date_of(day)}" }
fn amount_text(minutes: Int) -> Text { "{Amount { minutes }}" }

fn piece_row(piece: Piece) -> List<Text> {
  (cost, reason) = match piece.status {
    :charged(hours) => (amount_text(hours.minutes()), "would work {hours}")
    :not_working => (Text("free"), Text("not working"))
    :closed(closure) => {
      name = if closure.name.is_empty() { "" } else { " ({closure.name})" }
      (Text("free"), "{closure.kind.title}{name}")
    }
  }

  [day_text(piece.day), part_title(piece.part), "{date_of(piece.leave_year.first)}", cost, reason]
}

pub fn cost_report(quote: Quote) -> Text {
  var rows: List<List<Text>> = [["Date", "Part", "Leave year", "Cost", "Why"]]
  for piece in quote.pieces { rows.push(piece_row(piece)) }

  var totals = quote.minutes_by_year().map((year, minutes) => {
    row: List<Text> = ["Leave year {year}", amount_text(minutes)]
    row
  })

  totals.push(["Total", amount_text(quote.minutes)])

  unicode.format_table(rows, [:left, :left, :left, :right])
    + "\n"
    + unicode.format_table(totals, [:left, :right])
}
