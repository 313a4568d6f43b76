#!/bin/sh
# Runs the longest history that the calendar allows, from 0000-01 to 9999-12, through each part of
# the built program: the fit, the report and its revisions, final months and their corrections, the
# guard on saving, reopening, the tolerance and the cautions.
set -eu

# The last quarter is left unsurveyed.
awk 'BEGIN {
  srand(1)
  print "quarter,spending" > "quarters.csv"
  print "month,air_arrivals,cruise_calls,hotel_nights" > "months.csv"
  for (at = 0; at < 120000; at++) {
    year = int(at / 12); month = at % 12 + 1
    arrivals = 5000 + int(5000 * rand()); calls = int(20 * rand())
    nights = 4 * arrivals + int(10000 * rand())
    drift = 0.8 * drift + 200000 * (rand() - 0.5)
    total += int(1000000 + 300 * arrivals + 40000 * calls + 120 * nights + drift)
    printf "%04d-%02d,%d,%d,%d\n", year, month, arrivals, calls, nights > "months.csv"
    if (month % 3 == 0 && at < 119997) {
      printf "%04d-Q%d,%d\n", year, month / 3, total > "quarters.csv"
      total = 0
    }
  }
}'

"$PROGRAM" quarters.csv months.csv --rho 0 --save previous.csv > first.txt
"$PROGRAM" quarters.csv months.csv --previous previous.csv --save release.csv > report.txt

# The fit finds the rho that made the data.
grep -q '^Method: Chow-Lin$' report.txt
grep -Eq '^rho +0\.(79|80)' report.txt
grep -q '^Months revised: .*, new: 0\.$' report.txt

# The saved months add up to the totals, and just the last three are provisional.
awk -F, 'BEGIN { print "quarter,spending" }
$3 == "surveyed" {
  total += $2; month = substr($1, 6) + 0
  if (month % 3 == 0) { printf "%s-Q%d,%d\n", substr($1, 1, 4), month / 3, total; total = 0 }
}' release.csv > sums.csv
cmp quarters.csv sums.csv

[ "$(grep provisional release.csv | cut -d, -f1 | tr '\n' ' ')" = '9999-10 9999-11 9999-12 ' ]

# Prints the rows of the report's table with this title, without the commas in their numbers.
table() { sed -n "/^$1/,/^\$/p" report.txt | grep '^[0-9]' | tr -d ,; }

# The report shows the saved release, and every change from the previous one.
{
  table 'Monthly spending' | awk '{ print $1 "," $2 ",surveyed,chow-lin" }'
  table 'Provisional figures' | awk '{ print $1 "," $2 "," $4 ",chow-lin" }'
} > printed.csv
tail -n +2 release.csv | cmp - printed.csv

paste -d, previous.csv release.csv | awk -F, '$2 != $6 { print $1, $2, $6 }' > changes.txt
[ -s changes.txt ]
table 'Revisions' | awk '{ print $1, $2, $3 }' | cmp - changes.txt

# Every quarter becomes final at its published figures, although rho is no longer 0.
"$PROGRAM" quarters.csv months.csv --previous previous.csv --final 9999-Q3 --save final.csv > report.txt
grep -q '^Final through 9999-Q3. Months carried over: 119997, of which proportional: 0\.$' report.txt
grep final final.csv > settled.csv
sed -n 's/surveyed/final/p' previous.csv | cmp - settled.csv

# Every total then gains a unit, so every quarter is corrected, in just one of its months.
awk -F, 'NR == 1 { print; next } { print $1 "," $2 + 1 }' quarters.csv > corrected.csv
"$PROGRAM" corrected.csv months.csv --previous final.csv --save last.csv > report.txt
[ "$(grep -c '^Corrected ' report.txt)" = 39999 ]
[ "$(grep -c ' +1 .* final$' report.txt)" = 39999 ]
[ "$(grep -c ',final,' last.csv)" = 119997 ]

# Saving the corrected months over the release that they were final in is refused.
cp final.csv published.csv
code=0
"$PROGRAM" corrected.csv months.csv --rho 0 --previous final.csv --save published.csv 2> error.txt || code=$?
[ "$code" = 2 ]
grep -q 'would lose or change 0000-0' error.txt
cmp final.csv published.csv

# The same final months can be saved over it, though, with other provisional ones.
"$PROGRAM" quarters.csv months.csv --rho 0.5 --previous final.csv --save published.csv > report.txt
if cmp -s final.csv published.csv; then exit 1; fi
grep final published.csv | cmp - settled.csv

# Reopening them all gives the figures of a run that never had final months.
"$PROGRAM" quarters.csv months.csv --previous last.csv --reopen 0000-Q1 --save reopened.csv > report.txt
cmp release.csv reopened.csv

# Checks a run with this tolerance against release.csv, which was made with none.
check_tolerance() {
  "$PROGRAM" quarters.csv months.csv --previous previous.csv --tolerance "$1" --save left.csv > report.txt
  left=$(paste -d, previous.csv release.csv left.csv | awk -F, -v tolerance="$1" 'NR > 1 {
    moved = $10 - $6
    if (moved > tolerance || -moved > tolerance || (moved != 0 && $10 != $2)) exit 1
    if ($11 == "surveyed") excess += moved
    if (NR % 3 == 1 && excess != 0) exit 1
    left += moved != 0
  } END { print left }')
  [ "$left" -gt 0 ]
  tail -n 1 report.txt | grep -q "^Months left as published, within the tolerance of .*: $left\\.\$"
}

# Some of the months are within 20,000 of the previous release, and all are within a billion.
check_tolerance 20000
if cmp -s previous.csv left.csv; then exit 1; fi
check_tolerance 1000000000
cmp previous.csv left.csv

# With one tiny survey, every later month is out of scale.
printf 'quarter,spending\n0000-Q1,3\n' > one.csv
sed '2,4s/[0-9]*$/1/' months.csv > quiet.csv
"$PROGRAM" one.csv quiet.csv > report.txt
[ "$(grep -c '^Caution: .* is out of scale with the surveyed months (1 to 1)\.$' report.txt)" = 119997 ]
