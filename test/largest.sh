#!/bin/sh
# Runs the built program over every year that a date can have.
set -e

work=$(mktemp -d)
trap 'rm -rf "$work"' EXIT
cd "$work"

day='["09:00-12:30", "13:00-17:00"]'
cat > office.json <<END
{
  "leave_year_boundaries": ["0000-01-01", "2000-01-01", "2400-01-01", "9999-12-31"],
  "patterns": [{"from": "0000-01-01", "weeks": [
    {"mon": $day, "tue": $day, "wed": $day, "thu": $day, "fri": $day}
  ]}],
  "shutdowns": [{"dates": "9999-11-01..9999-11-05"}]
}
END

# Four centuries are exactly 20,871 weeks, each of 37.5 hours.
"$PROGRAM" cost office.json 2000-01-01..2399-12-31 > cost.txt
tail -n 1 cost.txt | grep -Eq '^Total +782662h30m$'

# The one shutdown, from a Monday to a Friday, is at the far end.
"$PROGRAM" breaks office.json 0000-01-01..9999-12-30 --hours 37.5 --count 1 > breaks.txt
tail -n 1 breaks.txt | grep -Fqx '16.0  37h30m  Sat to Sun  9999-10-23..9999-11-07'
