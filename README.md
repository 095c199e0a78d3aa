# What This Leave Costs

Works out how many hours a leave request takes from someone with an uneven working pattern, and
finds the longest breaks that some hours could buy. It's a library, with a small command.

## The command
Build it with `stet build src/leave/main.stet -o tmp/leave`.

    $ tmp/leave cost examples/priya.json 2027-03-25:second..2027-04-01
    Date            Part         Leave year   Cost  Why
    Thu 2027-03-25  second half  2026-04-01  3h45m  would work 13:15-17:00
    Fri 2027-03-26  whole day    2026-04-01   free  public holiday (Good Friday)
    Sat 2027-03-27  whole day    2026-04-01   free  not working
    Sun 2027-03-28  whole day    2026-04-01   free  not working
    Mon 2027-03-29  whole day    2026-04-01   free  public holiday (Easter Monday)
    Tue 2027-03-30  whole day    2026-04-01  7h30m  would work 09:00-12:30 13:00-17:00
    Wed 2027-03-31  whole day    2026-04-01  4h00m  would work 09:00-13:00
    Thu 2027-04-01  whole day    2027-04-01   free  not working

    Leave year 2026-04-01..2027-03-31  15h15m
    Leave year 2027-04-01..2028-03-31   0h00m
    Total                              15h15m

    $ tmp/leave breaks examples/priya.json 2027-01-06..2028-03-31 --hours 22.5 --block 2027-12-20..2027-12-23 --count 3
    22h30m buys any one of these breaks.

    Days    Cost  Away        Period
    17.0  20h00m  Fri to Sun  2027-12-24..2028-01-09
    13.5  19h15m  Tue to Mon  2027-03-16:second..2027-03-29
    13.0  21h30m  Wed to Mon  2027-08-18..2027-08-30

A period is one date or two, with both ends included. `:first` or `:second` after a date means that
half of its working time. Breaks come longest first, then cheapest, then earliest. It exits with 1
for dates that the file doesn't cover, 2 for a bad file or argument, and 3 if its output was lost.

## The office's file
[examples/priya.json](examples/priya.json) has every field. Dates may be listed in any order.

| Field | What it holds |
|-|-|
| `leave_year_boundaries` | The first date of each leave year, and of the year after the last |
| `patterns` | Each has `from`, the date when it takes over, and `weeks`, which repeat. `week_one` is any date in a week that uses the first of them, and is `from` by default |
| a week | `mon` to `sun`, each a list of shifts in order, such as `09:00-12:30` or `22:00-06:00`. Times are on the 24-hour clock. `+1` marks a time on the next date, as in `02:30+1-06:00+1`. A missing day is a day off |
| `holidays` | Optional. Each has a `date`, and may have a `name` |
| `shutdowns` | Optional. Each has `dates`, such as `2027-12-24..2027-12-31`, and may have a `name` |

## The library
Add it to your project with `stet add DIR office/leave`, where DIR is this folder, and import its
modules as in `import office/leave/quotes`. It uses no files and no clock.
[examples/easter.stet](examples/easter.stet) is a short program to start from.

- `office_files.read_calendar` reads that JSON, or `calendars.Calendar.new` takes the same as values.
- `quotes.quote` cuts a request into pieces, and `minutes_by_year` totals them.
- `breaks.suggest` returns a quote for each break.

## What's proved
These hold for every calendar, in any call that returns.

**Calendars**
- One is accepted exactly when each date's shifts are in order, no shifts overlap, even across
  midnight, no two patterns or leave years start together, and some date has both a pattern and a
  leave year.
- A date gets the hours of its own weekday, in the week that the latest pattern to have started has
  reached, counting from the Monday of its week one.

**Requests**
- A request is refused exactly when one of its dates has no pattern or no leave year. Otherwise it
  has one piece for each date, in the leave year that has that date.
- A piece charges exactly the minutes that the pattern in force has on that date, in the halves that
  were asked for, and none on a holiday or in a shutdown. The first half is the earlier half of the
  work, with any odd minute.
- A free piece names the first of the calendar's closures that has its date, if there is one.
- The total is the sum of the pieces. Each leave year pays for just the part that's inside it.
- No minute is charged twice, by one request or by two that share no half day, even across midnight.
- Splitting a request into two adjoining requests never changes the total, or any leave year's.

**Breaks**
- A suggested break is inside the period searched, and never costs more than the budget. It has no
  blocked date, and no date whose work runs into one.
- No other such break is longer than the first suggestion, or as long and cheaper.
- A suggestion has the very pieces and total that a request for its period would get.
- Suggestions don't overlap, none could be made longer, and there are no more than were asked for.
  They come longest first, then cheapest, then earliest. A break that couldn't be made longer is
  only left out if it overlaps a better suggestion, or the list is full of better ones.

**The command** exits with 0 exactly when it has written its output, and with 3 if that write fails.

**No index, sum or conversion goes out of range** in the command, or in the library if a caller
meets each `require` and `where`. That leaves out laws.stet, which is only there to be proved.

## What's only tested
The proofs start from values, such as a `Pattern`, a `Period` and a `Search`, and stop at a `Quote`.
What comes before and after is tested:
- Reading dates, shifts and hours, and rounding a budget down.
- Reading the office's file, including which week is week one by default, and that holidays come
  ahead of shutdowns. Generated calendars are written out and read back.
- That the command passes on its period, budget, blocked dates and count.
- The printed reports, the order of their leave years, the reason given for a refusal, and the other
  exit codes.
- That std's calls don't panic, and nor does the one call of `panic`, which the file's reader could
  only reach if it had skipped its check of the order of shifts.

The claims could misstate a rule, so charges and the best break are also compared with a separate
minute-by-minute model, on generated calendars.
