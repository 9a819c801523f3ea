# candor

A storage engine that keeps tables with their indexes and summaries in a folder, and finds the copy
that lies. `check` compares them all, says which copy is at fault, and marks the damaged ranges.
Queries go around those while `repair` rebuilds them, in steps that can be stopped at any time. `dispose`
destroys the expired records that were signed off, once a check has found nothing wrong.

Build it with `stet release -o out/candor`, and put out/ on your PATH.

## Try it
```sh
printf 'id,owner,keep_until\n1,ann,2031\n2,bob,2029\n3,ann,2035\n' > rows.csv
candor db init --practice       # only a practice database can be tampered with
candor db create-table records id:int owner:text keep_until:int
candor db create-index by_owner records owner
candor db create-index by_year records keep_until --include owner
candor db create-summary years records keep_until
candor db put records rows.csv

candor db tamper by_owner drop ann 3                  # the index loses an entry
candor db check                                       # prints the report below
candor db find records --by owner --is ann --explain  # both rows, one of them from a scan
candor db repair

candor db tamper records set 3 ann 2025               # now the table lies
candor db check                                       # the table is outvoted, and row 3 is held
candor db find records --by keep_until --to 2026      # refused, so the file isn't destroyed early
candor db put records rows.csv                        # a person supplies the right row
candor db repair
candor db totals years
```
```text
records: 3 rows
  scan 1: checksums for 3 ranges of by_owner, by_year, years; 1 mismatched
  scan 2: entries for 1 range of by_owner
  missing from by_owner: owner="ann" id=3 -> repair by_owner (outvoted 3 to 1)
1 problem
```
`candor --help` lists the commands, and `candor db COMMAND --help` their options. The exit code is 1
if a check found problems, a repair left some or a disposal spared a row, 2 for a bad request or a file
error, and 3 if damage made the command refuse. Output that can't be written is a file error, whose message
says if rows were already changed.

## Changing a column
This goes on from the example above.
```sh
candor db update records 1 3 --set keep_until=2040   # extends their retention, and prints "2 updated"
candor db update records 2 --set 'owner=Smith, Bob'
```
- **The other columns keep their values,** and indexes and summaries are kept in step. `--set` can be
  repeated, for any columns but the key. The value is all that follows the first `=`, just as it's typed.
- **All the rows change, or none does.** A key that has no row makes the request bad.
- **A row that's held, or that a check would hold, is refused** with exit code 3, since the columns that
  it keeps may be wrong. Run `check`, and then `put` or `trust` the row. So is any row while a page of an
  index or summary is bad, unless only people are known to have changed the table. An update that sets every
  column but the key keeps nothing, and settles the row as a `put` does.

With a million rows, an update of one takes about 10 ms, if only people have changed the table since its
last check and nothing waits for repair. Otherwise, as in a table that has never been checked, it first
compares the table with its copies, which takes about as long as a check.

## Disposing of expired records
```sh
candor bank init
candor bank create-table files id:int owner:text year:int
candor bank create-index by_year files year --include owner
candor bank create-table orders id:int customer:text           # legal orders
candor bank create-index by_customer orders customer
candor bank create-table register id:int owner:text year:int   # for the auditors
printf 'id,owner,year\n1,ann,2024\n2,bob,2025\n3,cy,2026\n4,ann,2039\n' | candor bank put files -
printf 'id,customer\n1,bob\n' | candor bank put orders -

# This lists rows 1 and 3, and changes none. The list is then signed off.
candor bank dispose files --where 'year<=2026' --unless owner=orders.customer > due.csv

# Meanwhile, another order arrives.
printf 'id,customer\n2,cy\n' | candor bank put orders -

candor bank dispose files --where 'year<=2026' --unless owner=orders.customer \
  --approved due.csv --record-in register                      # prints the lines below
candor bank find register                                      # row 1
```
```text
key 3: spared, kept by orders
1 destroyed, 1 spared, 0 already gone
```
- **A row is due** if it meets every `--where`, and no `--unless` keeps it. A condition is a column,
  then `=`, `!=`, `<`, `<=`, `>` or `>=`, then a value. `--unless` may name the table itself. Each
  column has to be in an index of its table, as its indexed column, an included one or the key. The
  list doesn't remember these options, so give them again with `--approved`.
- **Every run first checks** the tables that it names, and keeps the findings. If there's any problem,
  even an old hold, it prints the report on standard error, changes no row, and exits 3.
- **A listed row is destroyed** if it's just as it was listed, and is still due. Any other gets a line:
  it's `already gone`, or it's spared because it has `changed since it was listed`, `fails a condition`,
  is `kept by` a table, or is `recorded differently in` the register. Unlisted rows stay.
- **The register** is another table with the same columns in the same order. A disposal never replaces
  its rows, and destroys and records all in one transaction.
- **A destroyed row's bytes may stay in freed space** in the files of its table, indexes and summaries,
  until that space is reused. Its key or an indexed value may also stay in the catalog, as the boundary
  between two pages. Neither `dispose` nor `delete` wipes them.

With a million rows, 10,000 orders and 100,000 approved, a disposal takes about 0.5 s and 80 MB. The
list, and the values that each `--unless` looks for, are held in memory.

## How a check works
One scan of a table checks its pages, and gives a checksum for every key range of every index and
summary. Only the ranges that differ are compared entry by entry, and they share further scans, as
many to a scan as `--batch` allows. The copies then vote on each disputed cell of each row.

| What's found | At fault | What happens |
|-|-|-|
| A bad page of an index or summary | That copy | `repair` rebuilds the range |
| An entry that's outvoted, or is merely missing on a tie | That copy | `repair` rebuilds it |
| A bad page of the table | The table | You `restore` it from a CSV backup. What needs it waits, and if the table has a summary, all its repairs do |
| A row that's outvoted, or a tie that would erase an index's word | The table, or unknown | The row is held until you `put` or `delete` it, or `trust` the table |
| A settled row that has changed before its repair | The table | The row is held again |
| A page that the check couldn't read, and that reads again | Unknown | If a row may have gone wrong, all the table's repairs wait for another `check` |
| A row that has changed by itself since the check | Unknown | Bad pages and groups wait for another `check` |

A bad page is one that fails its checks, or that the disk fails to read. The catalog, which says where
every page is, is kept in two files, `catalog` and `catalog.copy`, and either can be lost.

With a million rows, two indexes and a summary, a clean check takes about 0.6 s and 13 MB. Rows that
are put, a query's answer and a check's findings are held in memory.

## Limits
A wrong row can still win a vote, and then be listed as due, in these ways. Most need a second fault, and a
second index on the column guards against most of them.
- **The index that knew better is damaged too.** It has lost the entry, or the entry's page is still bad when
  `repair` runs, even if it reads again between two steps. A lone summary can't hold the row.
- **Enough copies tell the same lie** as the table. One that's waiting for repair may have no vote.
- **Wrong rows cancel out in a summary, and the index can't show that,** since it lacks the summary's
  column or is wrong too. Two rows that swap both owner and year outvote an index on the year alone, with the
  help of a summary of years by owner.
- **A row appears by itself** in a table with one index and no summary. So a lost `delete` is undone there too.
- **Only summaries knew of it, and one isn't heard.** A write failed to read that summary, or corrected another
  wrong row, or settled a row whose hold took in the whole summary. Or the row was updated while a page of its
  table was bad.
- **A check forgets that `repair` saw the table change by itself.** If no copy shows which row it was, the next
  repair accepts it.

These can hurt too:
- **Never remove `writer.lock`, or replace the folder, while a command runs.** A finished write can be lost.
- **Exit code 2 doesn't always mean that nothing changed.** If a command's last sync fails, it has happened.
- **An old `catalog` is believed if `catalog.copy` can't be read,** and the next change overwrites the copy.
- **A CSV file that's cut off in its last cell is accepted,** so 2035 can become 20.
- **A repeated `--approved`, `--record-in` or `--is` takes the last one,** with no warning.
- **A key or a query's value that isn't UTF-8 isn't refused.** It names a text with characters from U+10FE80 to
  U+10FEFF, which can't be named as they are.
- **A write that can't reach an index says nothing.** If the index comes back, a check may blame the new row.
- **A query forgets the damage that it meets,** so that it never waits for a writer. Until a check, a
  query that needs only the index still uses an entry that another query refused.
- **Some work is slow.** A repair takes minutes after millions of rows are settled, and an index on long texts
  makes the catalog, and so every command, heavy.

## What's proved, and what's only tested
The compiler proves some things for every input. The rest is only tested. No rule is proved from end to
end, because these steps, which many of them share, are only tested:
- A check finds every difference. It picks the ranges to compare by 64-bit checksums.
- The right votes are taken, and they're counted correctly. Even then, a wrong row can win, as the limits say.
- The right entries are worked out from a row, and a write puts just what it was asked to on the disk.
- Arguments and CSV files are read correctly, answers are worded correctly, and good requests aren't refused.

The numbers below are those of the rules in NOTES.md.

| Rule | What's proved | What's only tested |
|-|-|-|
| 1 | A check marks or holds all the damage that it finds, and a query never asks for anything that's marked, held or in a page known to be bad. An answer covers each key that was asked for just once. | Which entries a hold covers, the marks that a write leaves, and saving marks. |
| 2 | A repair or a new copy writes only entries that it has just worked out from table pages with the right checksums. | Which rows a repair reads. |
| 3 | Only `put`, `update`, `delete`, `restore`, `tamper` and `dispose --approved` write to a table. | That no copy shares its table's file. |
| 4 | The report has one line for each difference that was found, and a check that prints it exits 0 just when it counts no problem. | That a check of several tables takes each once. |
| 5 | In a sound page of an index, a repair changes only what a check blamed or a person settled. A vote that would erase an entry passes only if the table's side has more votes. | Telling when a vote would erase something, which rows count as settled, and noticing that one has changed. |
| 6 | A change succeeds only after its pages are synced and the catalog is saved. An update or a disposal is at most one change. | That this is enough in a crash. |
| 7 | A repair empties a range of a copy only if the rows match the checksum on record for the table. | Keeping that checksum right, and that every bad page and summary is rebuilt in this way. |
| 8 | Once a check has found a bad page in a table with a summary, a repair writes nothing to its copies. The next check that reads the whole table drops the earlier blame. | That only a check ends the wait. |
| 9 | A save succeeds only once it has saved `catalog.copy` and then renamed a file. | That this file becomes `catalog`, with the same bytes, and choosing between the two. |
| 10 | A scan reports every page that it can't read. A new copy is made only if a check would read every page and hold no row. A repair writes only after looking for a missed page that reads again, and finding none. | That search, and that all this is enough to stop a wrong row. |
| 11 | A row is destroyed only if it's on the approved list, is unchanged and passes the conditions that it's tested against, straight after a check that found no problem. | That it's tested against every `--where` and `--unless` that you gave, which rows are listed as due, and that other writers are kept out. |
| 12 | The register is given each destroyed row whose key it lacks, and nothing else. | That a row is spared if the register has a different one. |
| 13 | An update writes just the named rows, and they keep their other columns. If it keeps any, it writes no row that's held. Nor does it write one that a check would hold, unless it judges the table unchanged since its last check. | That judgment, and cutting a stored row into its columns. |
| 14 | Nothing is proved. | The whole rule. |

Some of these proofs rest on what's checked each time that the program runs: that a page has the right
checksum and is in order, that a file's pages cover every key just once, and that a check compares no range twice.

The tests compare reports, answers, updates and disposals with plain models, over generated runs of writes,
damage, checks and repairs. They try a kill, a power cut and a failing disk at each file operation of every
command that changes a database, apart from `tamper`. They also fail single reads, lose either catalog file, run
commands at once, and take a million rows through the built program. To run it all, use `stet prove --thorough`
and then `stet test --thorough --scripts`.
