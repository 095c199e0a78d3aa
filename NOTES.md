# Notes

## Open questions
SPEC.md is silent on these. Each has the answer that the program gives today.

- **Does a shutdown use up leave?** No. Some firms deduct it, but nobody would have worked those
  minutes, and SPEC.md charges only for minutes that would have been worked.
- **What is half a day?** Half of that date's working minutes, and not the time before or after
  noon, so that it means the same to someone who works only mornings, or nights. An odd minute goes
  to the first half.
- **Which date does a night shift belong to?** All of it belongs to the date that it's listed under,
  for requests, holidays, shutdowns, pattern changes and leave years. So a shift that starts on a
  holiday is free, and one that starts the evening before is charged in full.
- **Do clock changes count?** No. Times are what the rota says, so 22:00-06:00 is always 8 hours.
- **May a break include a blocked date on which the person doesn't work?** No. Nor does it take off
  a night shift that runs into a blocked date.

## Rules that must always hold
1. I'm charged only for minutes that I would otherwise have worked, and for none of them twice.
2. Splitting my request into two adjoining requests never changes the total.
3. Every part of my request is in exactly one piece, and is put in the leave year that it falls in.
4. A suggested break never costs more than my budget.
5. A suggested break never uses a blocked date.
6. No break that I could afford is longer than the first suggestion, or as long and cheaper.

## Other rules
- A request or a search is refused whole if any of its dates has no pattern or no leave year.
- A file is refused if it has an unknown or repeated name, two patterns or leave years that start on
  the same date, or shifts that overlap, even where a holiday would cancel one of them or they're
  outside the leave years.
- Holidays and shutdowns are whole dates. A date that is both is reported as a holiday.
- Blocked dates are given with a search. They don't change what a request costs.
- A break's length is counted in half days, and includes the free days around its leave, as far as
  the ends of the period searched. It may cost nothing.
- Suggestions don't overlap, and none could be made longer at either end. There are five by default.
- One budget covers a whole break, even if the break is in two leave years.
- A budget in decimal hours has up to six places, and is rounded down to a whole minute.
