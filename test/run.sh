#!/bin/sh
# Damages, checks and repairs a small database with the built program, $PROGRAM.
set -eu

# Runs a command, saves what it prints in the files out and err, and checks its exit code.
expect_exit() {
  expected_code=$1
  shift
  code=0
  "$PROGRAM" db "$@" > out 2> err || code=$?
  if [ "$code" != "$expected_code" ]; then
    echo "$*: expected exit code $expected_code, but got $code: $(cat out err)"
    exit 1
  fi
}

expect_line() {
  grep -qxF -- "$2" "$1" || { echo "expected '$2' in $1, but got: $(cat "$1")"; exit 1; }
}

printf 'id,owner,keep_until\n1,ann,2031\n2,bob,2029\n3,ann,2035\n' > rows.csv
expect_exit 0 init --practice
expect_exit 0 create-table records id:int owner:text keep_until:int
expect_exit 0 create-index by_owner records owner
expect_exit 0 create-index by_year records keep_until --include owner
expect_exit 0 create-summary years records keep_until
expect_exit 0 put records rows.csv
expect_exit 0 check

# An index lies.
expect_exit 0 tamper by_owner drop ann 3
expect_exit 1 check
expect_line out '  missing from by_owner: owner="ann" id=3 -> repair by_owner (outvoted 3 to 1)'
expect_exit 0 find records --by owner --is ann
expect_line out 3,ann,2035
expect_exit 0 repair

# The table lies.
expect_exit 0 tamper records set 3 ann 2025
expect_exit 1 check
expect_line out '  held in records: key 3 -> the table is outvoted 2 to 1'
expect_exit 3 find records --by keep_until --to 2026
test ! -s out
expect_exit 1 repair
expect_exit 0 put records rows.csv
expect_exit 0 repair

# A value is stored as it was typed, unless it isn't UTF-8.
private_use=$(printf '\364\217\273\277')
expect_exit 2 update records 1 --set "owner=$(printf 'a\377')"
expect_exit 0 update records 1 --set "owner=$private_use"
expect_exit 0 find records --is 1
expect_line out "1,$private_use,2031"

# The same goes for a condition, which would otherwise spare nothing.
expect_exit 2 dispose records --where "owner!=$(printf 'M\374ller')"
expect_exit 0 dispose records --where id=1 --where "owner!=$private_use"
test "$(cat out)" = id,owner,keep_until
expect_exit 0 update records 1 --set owner=ann

# Something else ruins the files.
rm db/by_year.index
: > db/records.table
expect_exit 1 check
expect_exit 1 repair
expect_exit 1 restore records rows.csv
expect_exit 0 repair
expect_exit 0 check
expect_exit 0 find records
diff rows.csv out

expect_exit 2 put records missing.csv

# Nothing can be dropped, so a name that's too long for a file would stop every later check.
longest=$(printf '%0247d' 0)
expect_exit 0 create-table empty id:int
expect_exit 2 create-table "${longest}aaaa" id:int
expect_exit 2 create-index "${longest}aaaa" empty id
expect_exit 2 create-summary "${longest}a" empty id
expect_exit 0 create-summary "$longest" records owner
expect_exit 0 check
