#!/bin/sh
# Updates 50,000 rows among a million, before any check, and then one more after a check.
set -eu

awk 'BEGIN {
  print "id,owner,year"
  for (i = 1; i <= 1000000; i++) printf "%d,owner%d,%d\n", i, i * 7919 % 50021, 2020 + i % 40
}' > rows.csv

"$PROGRAM" db init
"$PROGRAM" db create-table records id:int owner:text year:int
"$PROGRAM" db create-index by_owner records owner
"$PROGRAM" db create-index by_year records year --include owner
"$PROGRAM" db create-summary years records year
"$PROGRAM" db put records rows.csv

keys=$(seq 20 20 1000000)
code=0
"$PROGRAM" db update records $keys 1000001 --set year=2080 2> err || code=$?
test "$code" = 2
grep -q 1000001 err
test "$("$PROGRAM" db update records $keys --set year=2070)" = "50000 updated"
"$PROGRAM" db check
test "$("$PROGRAM" db update records 7 --set owner=ann)" = "1 updated"

awk -F, -v OFS=, 'NR > 1 && $1 % 20 == 0 { $3 = 2070 } $1 == 7 { $2 = "ann" } 1' rows.csv > expected
"$PROGRAM" db find records | cmp - expected
"$PROGRAM" db check
