# Notes

## Open questions
SPEC.md is silent on these. Each has the answer that the program gives today.

- **Does a shutdown use up leave?** No. Some firms deduct it, but nobody would have worked those
  minutes, and SPEC.md charges only for minutes that would have been worked.
- **What is half a day?** Half of that date's working minutes, and not the time before or after
  noon, so that it means the same to someone who works only mornings, or nights. An odd minute goes
  to the first half.
- **Which date does a night shift belong to?** All of it belongs to the date that it's listed under,
  for requests, holidays, shutdowns, pattern changes and leave years. So a shift that starts on a
  holiday is free, and one that starts the evening before is charged in full, as is one that runs
  into a shutdown. The hours after midnight on a leave year's last night come out of that year. The
  alternative is to cut the shift at midnight.
- **May a break start on the date when a night shift ends?** Yes, and that date counts as a whole day
  away, and is reported as not working. Someone who works Monday 08:00-17:00+1 is offered Tuesday as
  a free break. The alternative is to start the break at the first half day with no work left in it.
- **Is 9:00-5:00 a mistake?** It's accepted as a night shift, and costs 20 hours, since any end that's
  before its start is on the next date. The alternative is to insist on +1, or to limit a shift's
  length.
- **Do clock changes count?** No. Times are what the rota says, so 22:00-06:00 is always 8 hours, even on
  the nights when it lasts 7 or 9. Counting them would need a time zone in the office's file.
- **May a break include a blocked date on which the person doesn't work?** No. Nor does it take off
  any of a date whose work runs into a blocked date. So with Friday blocked, the first half of
  Thursday's 18:00-02:00 isn't offered, though it ends at 22:00. The alternative is to judge each
  half by itself, which would make some breaks half a day longer.
- **Should a later suggestion be trimmed to fit beside a better one?** No, it's left out. With 56
  hours for two 40-hour weeks, only the last 11 days are suggested, and not the first three as well.
  So the second suggestion isn't always the longest break that's left.

## Rules that must always hold
1. I'm charged only for minutes that I would otherwise have worked, and for none of them twice.
2. Splitting my request into two adjoining requests never changes the total.
3. Every part of my request is in exactly one piece, and is put in the leave year that has its date.
4. A suggested break never costs more than my budget.
5. A suggested break never uses a blocked date.
6. No break in the period searched that I could afford, and that no blocked date rules out, is longer
   than the first suggestion, or as long and cheaper.

## Other rules
- A request or a search is refused whole if any of its dates has no pattern or no leave year.
- A file is refused if it has an unknown or repeated name, two patterns or leave years that start on
  the same date, or shifts that overlap, even where a holiday would cancel one of them or they're
  outside the leave years.
- Holidays and shutdowns are whole dates. A date that is both is reported as a holiday.
- Blocked dates are given with a search. They don't change what a request costs.
- A break's length is counted in half days, and includes the free days around its leave, as far as
  the ends of the period searched. It may cost nothing.
- Suggestions don't overlap, and none could be made longer at either end. There are five by default.
- One budget covers a whole break, even if the break is in two leave years.
- A budget in decimal hours has up to six places, and is rounded down to a whole minute.
