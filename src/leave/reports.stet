// The text that the command prints.

import unicode
import leave/dates { Day, Part, date_of, weekday_index }
import leave/quotes { Piece, Quote }
import ./amounts { Amount }

const weekday_names: [Str; 7] = ["Mon", "Tue", "Wed", "Thu", "Fri", "Sat", "Sun"]

table part_title(part: Part) -> Str {
  :whole_day   => "whole day"
  :first_half  => "first half"
  :second_half => "second half"
}

fn weekday_name(day: Day) -> Str { weekday_names[weekday_index(day)] }
fn day_text(day: Day) -> Text { "{weekday_name(day)} {date_of(day)}" }
fn amount_text(minutes: Size) -> Text { "{Amount { minutes }}" }

fn piece_row(piece: Piece) -> List<Text> {
  (cost, reason) = match piece.status {
    :charged(hours) => (amount_text(hours.minutes()), "would work {hours}")
    :not_working => (Text("free"), Text("not working"))
    :closed(closure) => {
      name = if closure.name.is_empty() { "" } else { " ({closure.name})" }
      (Text("free"), "{closure.kind.title}{name}")
    }
  }

  [day_text(piece.day), part_title(piece.part), "{date_of(piece.leave_year.first)}", cost, reason]
}

pub fn cost_report(quote: Quote) -> Text {
  var rows: List<List<Text>> = [["Date", "Part", "Leave year", "Cost", "Why"]]
  for piece in quote.pieces { rows.push(piece_row(piece)) }

  var totals = quote.minutes_by_year().map((year, minutes) => {
    row: List<Text> = ["Leave year {year}", amount_text(minutes)]
    row
  })

  totals.push(["Total", amount_text(quote.minutes)])

  unicode.format_table(rows, [:left, :left, :left, :right])
    + "\n"
    + unicode.format_table(totals, [:left, :right])
}

// The period is written as the cost command reads it.
fn break_row(quote: Quote) -> List<Text> {
  half_days = quote.period.half_days()
  away = quote.period.dates()
  [
    "{half_days / 2}.{half_days % 2 * 5}",
    amount_text(quote.minutes),
    "{weekday_name(away.first)} to {weekday_name(away.last)}",
    "{quote.period}",
  ]
}

pub fn breaks_report(budget: Amount, found: [Quote]) -> Text {
  if found.is_empty() { return "{budget} buys no break in that period.\n" }

  var rows: List<List<Text>> = [["Days", "Cost", "Away", "Period"]]
  for quote in found { rows.push(break_row(quote)) }
  "{budget} buys any one of these breaks.\n\n" + unicode.format_table(rows, [:right, :right])
}
