#!/bin/sh
# Runs the built program with its standard output on a full disk.
set -eu

if [ ! -w /dev/full ]; then
  echo "there's no /dev/full here" > "$SKIP_FILE"
  exit 0
fi

# Takes `changed` or `unchanged`, for what the message has to say of the rows, and a command.
expect_lost_output() {
  expected=$1
  shift
  code=0
  "$PROGRAM" db "$@" > /dev/full 2> err || code=$?
  said=unchanged
  if grep -q 'rows were already changed' err; then said=changed; fi
  if [ "$code" != 2 ] || [ "$said" != "$expected" ] || ! grep -q '^candor: .*standard output' err; then
    echo "$*: expected exit code 2 with the rows $expected, but got $code: $(cat err)"
    exit 1
  fi
}

printf 'id,owner,year\n1,ann,2020\n2,bob,2021\n3,cy,2022\n4,dee,2023\n' > rows.csv
"$PROGRAM" db init --practice
"$PROGRAM" db create-table t id:int owner:text year:int
"$PROGRAM" db create-index i t year
"$PROGRAM" db put t rows.csv

expect_lost_output unchanged find t
expect_lost_output unchanged check
expect_lost_output changed update t 2 --set year=2040

# The first disposal spares row 2, and the second has nothing left to destroy.
expect_lost_output changed dispose t --where 'year<=2026' --approved rows.csv
test "$("$PROGRAM" db find t --show id | tail -n +2)" = 2
expect_lost_output unchanged dispose t --where 'year<=2026' --approved rows.csv

# Every other command that prints, with each of its own exit codes.
expect_lost_output changed put t rows.csv
expect_lost_output changed delete t 4
expect_lost_output unchanged delete t 4
expect_lost_output unchanged status
expect_lost_output unchanged dispose t --where 'year<=2026'
expect_lost_output unchanged repair
expect_lost_output unchanged restore t rows.csv
expect_lost_output unchanged check --help
"$PROGRAM" db create-summary s t year
expect_lost_output unchanged totals s
"$PROGRAM" db tamper t drop 3
expect_lost_output unchanged check
expect_lost_output unchanged trust t 3
expect_lost_output unchanged repair
"$PROGRAM" db tamper t rot 1
expect_lost_output changed restore t rows.csv --allow-changes
