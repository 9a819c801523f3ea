#!/bin/sh
# Disposes of 100,000 approved rows among a million, against 10,000 orders and with a register.
set -eu

awk 'BEGIN {
  print "id,owner,year"
  for (i = 1; i <= 1000000; i++) printf "%d,owner%d,%d\n", i, i * 7919 % 50021, 2020 + i % 40
}' > rows.csv
awk 'BEGIN {
  print "id,customer"
  for (i = 1; i <= 10000; i++) printf "%d,owner%d\n", i, i - 1
}' > orders.csv

"$PROGRAM" db init
for name in records register; do "$PROGRAM" db create-table $name id:int owner:text year:int; done
"$PROGRAM" db create-table orders id:int customer:text
"$PROGRAM" db create-index by_owner records owner
"$PROGRAM" db create-index by_year records year
"$PROGRAM" db create-summary years records year
"$PROGRAM" db create-index by_customer orders customer
"$PROGRAM" db create-index recorded_owners register owner
"$PROGRAM" db put records rows.csv
"$PROGRAM" db put orders orders.csv

dispose() {
  "$PROGRAM" db dispose records --where 'year<=2026' --unless owner=orders.customer "$@"
}

dispose > due.csv
awk -F, 'NR == 1 || ($3 <= 2026 && substr($2, 6) + 0 >= 10000)' rows.csv | cmp - due.csv
head -n 100001 due.csv > approved.csv

# An order arrives after the list was signed.
printf 'id,customer\n0,owner10000\n' | "$PROGRAM" db put orders -
grep -v ',owner10000,' approved.csv > destroyed.csv
awk -F, '$2 == "owner10000" { print "key " $1 ": spared, kept by orders"; n++ }
  END { print 100000 - n " destroyed, " n " spared, 0 already gone" }' approved.csv > expected

code=0
dispose --approved approved.csv --record-in register > printed || code=$?
test "$code" = 1
cmp expected printed
"$PROGRAM" db find register | cmp - destroyed.csv
awk 'NR == FNR { gone[$0]; next } FNR == 1 || !($0 in gone)' destroyed.csv rows.csv > left.csv
"$PROGRAM" db find records | cmp - left.csv
"$PROGRAM" db check
