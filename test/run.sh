#!/bin/sh
# Tests the output and exit codes of the built program, $PROGRAM. It runs in an empty folder.
set -eu

# Runs a command, saves what it prints in the files out and err, and checks its exit code.
expect_exit() {
  expected_code=$1
  shift
  code=0
  "$@" > out 2> err || code=$?
  if [ "$code" != "$expected_code" ]; then
    echo "$*: expected exit code $expected_code, but got $code: $(cat err)"
    exit 1
  fi
}

expect_text() {
  grep -qF -- "$2" "$1" || { echo "expected '$2' in $1, but got: $(cat "$1")"; exit 1; }
}

printf 'quarter,spending\n2026-Q1,600\n' > quarters.csv
printf 'month,air_arrivals,cruise_calls,hotel_nights\n' > months.csv
printf '2026-0%s,5,1,%s\n' 1 10 2 20 3 30 4 40 >> months.csv
expect_exit 0 "$PROGRAM" quarters.csv months.csv
expect_text out '2026-03       300  2026-Q1           600'
expect_text out '2026-04       400  2026-Q2  provisional'

expect_exit 0 "$PROGRAM" quarters.csv months.csv --save first.csv
printf '2026-Q2,1500\n' >> quarters.csv
expect_exit 1 "$PROGRAM" quarters.csv months.csv
expect_text err 'there are no indicators for 2026-05'
printf '2026-0%s,5,1,%s\n' 5 30 6 30 >> months.csv
expect_exit 0 "$PROGRAM" quarters.csv months.csv --previous first.csv --save second.csv
expect_text out '2026-04       400  600    +200  +50.00%  surveyed, was provisional'
expect_text second.csv '2026-06,450,surveyed,proportional'

ln -s first.csv link.csv
expect_exit 2 "$PROGRAM" quarters.csv months.csv --previous first.csv --save link.csv
expect_text err 'would overwrite the input first.csv'

ln months.csv other-name.csv
expect_exit 2 "$PROGRAM" quarters.csv months.csv --save other-name.csv
expect_text err 'would overwrite the input months.csv'

# Final months are spared through a link too, and a refused run leaves nothing behind.
expect_exit 0 "$PROGRAM" quarters.csv months.csv --final 2026-Q1 --save link.csv
cp first.csv published.csv
names=$(ls -A)
expect_exit 2 "$PROGRAM" quarters.csv months.csv --save link.csv
expect_text err 'would lose or change 2026-01, which is final in link.csv'
expect_exit 2 sh -c 'cat first.csv | "$PROGRAM" quarters.csv months.csv \
  --previous /dev/stdin --reopen 2026-Q1 --save first.csv'
cmp first.csv published.csv
[ -L link.csv ]
[ "$(ls -A)" = "$names" ]

# A pipe is written to without being read, and so is a standard stream that leads to a file.
mkfifo pipe
timeout 20 cat pipe > piped.csv &
expect_exit 0 timeout 20 "$PROGRAM" quarters.csv months.csv --save pipe
wait
cmp piped.csv second.csv
cat second.csv out > both
expect_exit 0 "$PROGRAM" quarters.csv months.csv --save /dev/stdout
cmp out both
ln -s /dev/stdout stream
expect_exit 0 "$PROGRAM" quarters.csv months.csv --save stream
cmp out both
expect_text err 'A save was denied'  # The library logs this needlessly, as README.md warns.
expect_exit 0 "$PROGRAM" quarters.csv months.csv --save /dev/stderr
cmp err second.csv
expect_exit 0 "$PROGRAM" quarters.csv months.csv --save /dev/fd/3 3> described.csv
cmp described.csv second.csv

if [ -w /dev/full ]; then
  expect_exit 3 sh -c '"$PROGRAM" quarters.csv months.csv > /dev/full'
  expect_text err 'the output is incomplete'
fi

expect_exit 2 "$PROGRAM" quarters.csv missing
expect_text err 'no such file or folder'

expect_exit 0 "$PROGRAM" --help
expect_text out usage
