#!/bin/sh
# Has the system itself fail the built program's reads of one file.
set -eu

if ! strace -qq -o /dev/null true 2> /dev/null; then
  echo "strace can't be run here" > "$SKIP_FILE"
  exit 0
fi

# Which of these a program reads with depends on how it was built.
reads=read,readv,pread64,preadv,preadv2

# Takes a file, an error, the exit code to expect, and a command. What it prints goes in out and err.
expect_exit() {
  file=$1 error=$2 expected_code=$3
  shift 3
  code=0
  strace -f -qq -o /dev/null -P "$(pwd -P)/db/$file" -e "inject=$reads:error=$error" \
    "$PROGRAM" db "$@" > out 2> err || code=$?
  if [ "$code" != "$expected_code" ]; then
    echo "$*: expected exit code $expected_code, but got $code: $(cat out err)"
    exit 1
  fi
}

printf 'id,owner,year\n1,ann,2029\n2,bob,2031\n' > rows.csv
"$PROGRAM" db init
"$PROGRAM" db create-table t id:int owner:text year:int
"$PROGRAM" db create-index i t year
"$PROGRAM" db put t rows.csv

expect_exit i.index EACCES 2 check
expect_exit i.index EIO 0 find t --by year
diff rows.csv out
grep -q 'went around a page of i' err
expect_exit i.index EIO 0 put t rows.csv
expect_exit i.index EIO 1 check
grep -q 'bad page 1 of i' out
expect_exit i.index EIO 0 repair

expect_exit t.table EIO 3 find t
test ! -s out

expect_exit catalog EIO 0 put t rows.csv
grep -q catalog err
"$PROGRAM" db check 2> err
test ! -s err
