#!/bin/sh
# Adds the library to a new project, and runs the example from there, as a user would.
set -e

project=$(cd "$(dirname "$0")/.." && pwd)
work=$(mktemp -d)
trap 'rm -rf "$work"' EXIT
cd "$work"

stet new user tool empty
cd user
stet add "$project" office/leave

# The user gets every public module, just as it was proved here.
grep -lx 'pub module' "$project"/*.stet "$project"/src/*/*.stet > modules.txt
while read -r module; do
  cmp "$module" "deps/office.leave/${module##*/}"
done < modules.txt

cp "$project/examples/priya.json" src/
sed 's|^import leave/|import office/leave/|' "$project/examples/easter.stet" > src/main.stet
stet run src/main.stet > printed.txt
diff - printed.txt <<END
690 minutes from 2026-04-01..2027-03-31
1050 minutes from 2027-04-01..2028-03-31
2027-03-16:second..2027-03-29 costs 1155 minutes
2027-03-03:second..2027-03-14 costs 1170 minutes
END
