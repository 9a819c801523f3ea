# candor

candor keeps tables in a folder, with indexes and summaries beside them, and finds out which of them is wrong
when they disagree. It's for records that must be kept until a certain year, where one wrong index entry could
get a file destroyed early. It mends a wrong index or summary by itself, and asks a person about a wrong row.

Four words are used throughout:
- A **copy** is an index or a summary. Each repeats some of what its table says, so it can be compared with
  the table, and rebuilt from it. A summary keeps a count and totals for each value of a column.
- A check puts a **mark** on each part of a copy that it finds to be wrong. Queries go around marks until
  `repair` has rebuilt those parts.
- A check puts a **hold** on a row if the table itself may be wrong. A query that needs a held row is refused,
  and `repair` leaves it alone.
- Only a person can **settle** a hold, which ends it. You `put` the right row, `delete` it, or `trust` the table.

## Finding and repairing a wrong index
Build the program with `stet release -o out/candor`, put out/ on your PATH, and go to an empty folder. These
commands make a database in the folder `db`, with a table and two copies. Then `tamper`, which works only in a
practice database, takes an entry out of the index, and `check` finds that it's gone.
```sh
candor db init --practice
candor db create-table records id:int owner:text year:int
candor db create-index by_year records year --include owner
candor db create-summary years records year
printf 'id,owner,year\n1,ann,2031\n2,bob,2029\n3,ann,2035\n' | candor db put records -
candor db tamper by_year drop 2035 3
candor db check
```
```text
3 added, 0 replaced
records: 3 rows
  scan 1: checksums for 2 ranges of by_year, years; 1 mismatched
  scan 2: entries for 1 range of by_year
  missing from by_year: year=2035 id=3 owner="ann" -> repair by_year (outvoted 2 to 1)
1 problem
```
The table and the summary agree, so they outvote the index, and the gap in it is marked. A query now gets
the right answer even before the repair. A repair works in steps, and can be stopped and started again.
```sh
candor db find records --by year --from 2035
candor db repair
```
```text
id,owner,year
3,ann,2035
step 1: rebuilt 1 range of by_year, with 1 entry
nothing is left
```
`candor --help` lists the commands, and `candor db COMMAND --help` gives their options. The exit code is 1
if a check found problems, a repair left some or a disposal spared a row. It's 2 for a bad request or a file
error, and 3 if damage made the command refuse. Output that can't be written is always a file error. What the
command did then stays done, and the message says so if it changed any rows.

## Settling a wrong row
This goes on from the example above. Now the table itself goes wrong, so its copies outvote it and the row is
held. The query that would have listed the record as expired is refused.
```sh
candor db tamper records set 3 ann 2025
candor db check
candor db find records --by year --to 2026
```
```text
records: 3 rows
  scan 1: checksums for 2 ranges of by_year, years; 2 mismatched
  scan 2: entries for 1 range of by_year
  missing from by_year: year=2025 id=3 owner="ann" -> held
  extra in by_year: year=2035 id=3 owner="ann" -> held
  missing from years: year=2025 count=1 -> held
  extra in years: year=2035 count=1 -> held
  held in records: key 3 -> the table is outvoted 2 to 1
5 problems
candor: the answer depends on key 3 of records, which is held until it's settled
```
A person settles the hold by giving the right row. The repair then makes sure that the copies match it.
```sh
printf 'id,owner,year\n3,ann,2035\n' | candor db put records -
candor db repair
```
```text
0 added, 1 replaced
step 1: rebuilt 4 ranges of by_year, years, with 2 entries
nothing is left
```

## Changing a column
This extends the retention of two of those records.
```sh
candor db update records 1 3 --set year=2040
```
```text
2 updated
```
- **The other columns keep their values,** and the copies are kept in step. `--set` can be repeated, for any
  columns but the key. The value is all that follows the first `=`, just as it's typed.
- **All the rows change, or none does.** A key that has no row makes the request bad.
- **A row that's held, or that a check would hold, is refused** with exit code 3, since the columns that
  it keeps may be wrong. Run `check`, and then settle the row. Every row is refused while a page of a copy
  can't be read, unless only people are known to have changed the table. But an update that sets every
  column except the key keeps nothing, so it's taken as a `put`, and settles the row.

With a million rows, an update of one takes about 10 ms, if only people have changed the table since its
last check and nothing is marked. Otherwise, as in a table that has never been checked, it first
compares the table with its copies, which takes about as long as a check.

## Disposing of expired records
A disposal has two stages. First `dispose` lists the rows that are due, and changes none. Here those are the
files that have expired, unless a legal order names their owner.
```sh
candor bank init
candor bank create-table files id:int owner:text year:int
candor bank create-index by_year files year --include owner
candor bank create-table orders id:int customer:text
candor bank create-index by_customer orders customer
printf 'id,owner,year\n1,ann,2024\n2,bob,2025\n3,cy,2026\n4,ann,2039\n' | candor bank put files -
printf 'id,customer\n1,bob\n' | candor bank put orders -
candor bank dispose files --where 'year<=2026' --unless owner=orders.customer | tee due.csv
```
```text
4 added, 0 replaced
1 added, 0 replaced
id,owner,year
1,ann,2024
3,cy,2026
```
Once the list is signed off, `dispose --approved` destroys those rows, and can record them in a register for
the auditors. Here another order arrives in the meantime, so one of them is spared.
```sh
printf 'id,customer\n2,cy\n' | candor bank put orders -
candor bank create-table register id:int owner:text year:int
candor bank dispose files --where 'year<=2026' --unless owner=orders.customer \
  --approved due.csv --record-in register
```
```text
1 added, 0 replaced
key 3: spared, kept by orders
1 destroyed, 1 spared, 0 already gone
```
- **A row is due** if it meets every `--where`, and no `--unless` keeps it. A condition is a column,
  then `=`, `!=`, `<`, `<=`, `>` or `>=`, then a value. `--unless` may name the table itself. Each
  column has to be in an index of its table, as its indexed column, an included one or the key. The
  list doesn't remember these options, so give them again with `--approved`.
- **Every run first checks** the tables that it names, and keeps the findings. If there's any problem,
  even an old hold, it prints the report on standard error, changes no row, and exits 3.
- **A listed row is destroyed** if it's just as it was listed, and is still due. Any other gets a line:
  it's `already gone`, or it's spared because it has `changed since it was listed`, `fails a condition`,
  is `kept by` a table, or is `recorded differently in` the register. Unlisted rows stay.
- **The register** is another table with the same columns in the same order. A disposal never replaces
  its rows, and it destroys and records all of its rows or none.

With a million rows, 10,000 orders and 100,000 approved, a disposal takes about 0.5 s and 80 MB. The
list, and the values that each `--unless` looks for, are kept in memory.

## How a check works
Tables and copies are stored in pages, each with a checksum. A *bad page* is one that fails its checks, or that
the disk fails to read. The *catalog* says where every page is. It's kept in two files, `catalog` and
`catalog.copy`, and either can be lost.

One scan of a table checks its pages, and gives a checksum for every range of keys in every copy. Only the
ranges that differ are compared entry by entry, and they share further scans, as many to a scan as `--batch`
allows. The table and its copies then vote on each disputed value.

| What's found | At fault | What happens |
|-|-|-|
| A bad page of an index or summary | That copy | `repair` rebuilds the range |
| An entry that's outvoted, or is merely missing on a tie | That copy | `repair` rebuilds it |
| A bad page of the table | The table | You `restore` it from a CSV backup. What needs it waits, and if the table has a summary, all its repairs do |
| A row that's outvoted, or a tie that would erase or change an index's entry | The table, or unknown | The row is held until you settle it |
| A settled row that has changed before its repair | The table | The row is held again |
| A page that the check couldn't read, and that reads again | Unknown | If a row may have gone wrong, all the table's repairs wait for another `check` |
| A row that has changed by itself since the check | Unknown | Bad pages of copies, and the summaries, wait for another `check` |

With a million rows, two indexes and a summary, a clean check takes about 0.6 s and 13 MB. Rows that
are put, a query's answer and a check's findings are kept in memory.

## Limits
A wrong row can still win a vote, and then be listed as due, in these ways. Most need a second fault, and a
second index on the column guards against most of them.
- **The index that knew better is damaged too.** It has lost the entry, or the entry's page is still bad when
  `repair` runs, even if it reads again between two steps. A lone summary that still has the true value
  loses to its table.
- **Enough copies tell the same lie** as the table. One that's waiting for repair may have no vote.
- **Wrong rows cancel out in a summary, and the index can't show that,** since it lacks the summary's
  column or is wrong too. Two rows that swap both owner and year outvote an index on the year alone, with the
  help of a summary of years by owner.
- **A row appears by itself** in a table with one index and no summary. So a `delete` or a disposal that
  the table loses is undone in the index too.
- **Only summaries knew of it, and one isn't heard.** A write failed to read that summary, or corrected another
  wrong row, or settled a row whose hold took in the whole summary. Or the row was updated while a page of its
  table was bad, and then a sound row may be held in its place.
- **A check forgets that `repair` saw the table change by itself.** If no copy shows which row it was, the next
  repair accepts it.

These can hurt too:
- **An older build can't open a database that this one has changed,** even by a check. It doesn't know the
  catalog's newer fields, so it calls the catalog damaged, though nothing is wrong with it. Back up the folder
  before you upgrade, if you may want to go back. This build opens every older database.
- **A destroyed row's bytes may stay in freed space** in the files of its table and copies, until that space is
  reused. Its key or an indexed value may also stay in the catalog, as the boundary between two pages. Neither
  `dispose` nor `delete` wipes them.
- **Never remove `writer.lock`, or replace the folder, while a command runs.** A finished write can be lost,
  and so can rows of the new folder.
- **Exit code 2 doesn't always mean that nothing changed.** If one of a command's last syncs fails, it has
  happened, though it prints only a file error.
- **An old `catalog` is believed if `catalog.copy` can't be read,** and the next change overwrites the copy.
- **A CSV file that's cut off in its last cell is accepted,** so 2035 can become 20.
- **A repeated `--approved`, `--record-in` or `--is` takes the last one,** with no warning.
- **A key or a query's value that isn't UTF-8 isn't refused.** It names a text with characters from U+10FE80 to
  U+10FEFF, which can't be named as they are.
- **A write that can't reach an index says nothing.** If the index comes back, a check may blame the new row,
  though it's right.
- **A query forgets the damage that it meets,** so that it never waits for a writer. Until a check, a
  query that needs only the index still uses an entry that another query refused.
- **Some work is slow.** A repair takes minutes after millions of rows are settled, and that time grows almost
  as their square. An index on long texts makes the catalog, and so every command, heavy. With 20,000 texts of
  10 KB, finding one row takes about 1 GB of memory.

## What's proved, and what's only tested
The compiler proves some things for every input. The rest is only tested. No rule is proved from end to
end, because these steps, which many of them share, are only tested:
- A check finds every difference. It picks the ranges to compare by 64-bit checksums.
- The right votes are taken, and they're counted correctly. Even then, a wrong row can win, as the limits say.
- The right entries are worked out from a row, and a write puts just what it was asked to on the disk.
- Arguments and CSV files are read correctly, answers are worded correctly, and good requests aren't refused.

The numbers below are those of the rules in NOTES.md.

| Rule | What's proved | What's only tested |
|-|-|-|
| 1 | A check marks or holds all the damage that it finds, and a query never asks for anything that's marked, held or in a page known to be bad. An answer covers each key that was asked for just once. | Which entries a hold covers, the marks that a write leaves, saving marks, and finding the row behind an index entry. |
| 2 | A repair or a new copy writes only entries that it has just worked out from table pages with the right checksums. | Which rows a repair reads. |
| 3 | Only `put`, `update`, `delete`, `restore`, `tamper` and `dispose --approved` write to a table. | That no copy shares its table's file. |
| 4 | The report has one line for each difference that was found, and a check that prints it exits 0 just when it counts no problem. | That a check of several tables takes each once. |
| 5 | In a sound page of an index, a repair changes only what a check blamed or a person settled. A vote that would erase an entry passes only if the table's side has more votes. | Telling when a vote would erase something, gathering the entries that a repair compares, which rows count as settled, and noticing that one has changed. |
| 6 | Writing pages succeeds only once they're synced, and a transaction only once the catalog is saved. An update or a disposal is at most one transaction. | That this is enough in a crash. |
| 7 | A repair empties a range of a copy only if the rows match the checksum on record for the table. | Keeping that checksum right, and that every bad page and summary is rebuilt in this way. |
| 8 | Once a check has found a bad page in a table with a summary, a repair writes nothing to its copies. The next check that reads the whole table drops the earlier blame. | That only a check ends the wait. |
| 9 | A save succeeds only once it has saved `catalog.copy`, and then `catalog` with the same bytes. | Choosing between the two files, and that this is enough in a crash. |
| 10 | A scan reports every page that fails its checks. A new copy is made only if a check would read every page and hold no row. A repair writes only after looking for a missed page that reads again, and finding none. | That a read error counts as such a page, that search, and that all this is enough to stop a wrong row. |
| 11 | A row is destroyed only if it's on the approved list, is unchanged and passes the conditions that it's tested against, straight after a check that found no problem. | That it's tested against every `--where` and `--unless` that you gave, looking up rows and an `--unless` table's values, which rows are listed as due, and that other writers are kept out. |
| 12 | The register is given each destroyed row whose key wasn't found there, and nothing else. | That a row is spared if the register has a different one. |
| 13 | An update writes just the named rows, and they keep their other columns. If it keeps any, it writes no row that's held. Nor does it write one that a check would hold, unless it judges the table unchanged since its last check. | That judgment, and cutting a stored row into its columns. |
| 14 | Nothing is proved. | The whole rule. |

Some of these proofs rest on what's checked each time that the program runs: that a page has the right
checksum and is in order, that a file's pages cover every key just once, and that a check compares no range twice.

The tests compare reports, answers, updates and disposals with plain models, over generated runs of writes,
damage, checks and repairs. They try a kill, a power cut and a failing disk at each file operation of every
command that changes a database, apart from `tamper`. They also fail single reads, lose either catalog file, run
commands at once, and take a million rows through the built program. To run it all, use `stet prove --thorough`
and then `stet test --thorough --scripts`.
