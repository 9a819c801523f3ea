#!/bin/sh
# Takes a million rows through every stage. The repair is killed once, and then runs beside queries.
set -eu

awk 'BEGIN {
  print "id,owner,keep_until,branch,size"
  for (i = 1; i <= 1000000; i++)
    printf "%d,owner%d,%d,branch%d,%d\n", i, i * 7919 % 50021, 2027 + i % 40, i % 97, i * 13 % 1000
}' > rows.csv

"$PROGRAM" db init --practice
"$PROGRAM" db create-table records id:int owner:text keep_until:int branch:text size:int
"$PROGRAM" db create-index by_owner records owner
"$PROGRAM" db create-summary branches records branch --sum size
"$PROGRAM" db put records rows.csv
"$PROGRAM" db create-index by_year records keep_until --include owner
"$PROGRAM" db check
"$PROGRAM" db find records | cmp - rows.csv

awk -F, 'NR == 1 || $3 == 2030 || $3 == 2031 { print $1 "," $3 }' rows.csv |
  sort -s -t, -k2,2n > expected
expect_true_answer() {
  "$PROGRAM" db find records --by keep_until --from 2030 --to 2031 --show id --show keep_until > found
  cmp expected found
}

# One index loses 25,000 entries, and 100 blocks of the other are wiped.
"$PROGRAM" db tamper by_year drop 2030
dd if=/dev/zero of=db/by_owner.index bs=4096 seek=1000 count=100 conv=notrunc 2> /dev/null
table_before=$(cksum < db/records.table)
code=0
"$PROGRAM" db check > report || code=$?
test "$code" = 1
test "$(grep -c '^  missing from by_year: keep_until=2030 ' report)" = 25000
test -z "$(sort report | uniq -d)"
grep -q '^  bad page .* of by_owner' report
expect_true_answer

"$PROGRAM" db repair --batch 2000 > steps &
repairing=$!
while [ ! -s steps ]; do
  kill -0 "$repairing"  # This fails the test if the repair has ended without a step.
  sleep 0.05
done

kill -9 "$repairing"
wait "$repairing" || true
expect_true_answer

"$PROGRAM" db repair --batch 2000 > steps &
repairing=$!
for _ in 1 2 3 4 5 6 7 8 9 10; do expect_true_answer; done
wait "$repairing"

"$PROGRAM" db check
expect_true_answer
test "$table_before" = "$(cksum < db/records.table)"
