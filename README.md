# candor

A storage engine that keeps tables with their indexes and summaries in a folder, and finds the copy
that lies. `check` compares them all, says which copy is at fault, and marks the damaged ranges.
Queries go around those while `repair` rebuilds them, in steps that can be stopped at any time.

Build it with `stet release -o out/candor`, and put out/ on your PATH.

## Try it
```sh
printf 'id,owner,keep_until\n1,ann,2031\n2,bob,2029\n3,ann,2035\n' > rows.csv
candor db init --practice       # only a practice database can be tampered with
candor db create-table records id:int owner:text keep_until:int
candor db create-index by_owner records owner
candor db create-index by_year records keep_until --include owner
candor db create-summary years records keep_until
candor db put records rows.csv

candor db tamper by_owner drop ann 3                  # the index loses an entry
candor db check                                       # prints the report below
candor db find records --by owner --is ann --explain  # both rows, one of them from a scan
candor db repair

candor db tamper records set 3 ann 2025               # now the table lies
candor db check                                       # the table is outvoted, and row 3 is held
candor db find records --by keep_until --to 2026      # refused, so the file isn't destroyed early
candor db put records rows.csv                        # a person supplies the right row
candor db repair
candor db totals years
```
```text
records: 3 rows
  scan 1: checksums for 3 ranges of by_owner, by_year, years; 1 mismatched
  scan 2: entries for 1 range of by_owner
  missing from by_owner: owner="ann" id=3 -> repair by_owner (outvoted 3 to 1)
1 problem
```
`candor --help` lists the commands, and `candor db COMMAND --help` their options. The exit code is 1
if a check found problems or a repair left some, 2 for a bad request or a file error, and 3 if damage
made the command refuse.

## How a check works
One scan of a table checks its pages, and gives a checksum for every key range of every index and
summary. Only the ranges that differ are compared entry by entry, and they share further scans, as
many to a scan as `--batch` allows. The copies then vote on each disputed cell of each row.

| What's found | At fault | What happens |
|-|-|-|
| A bad page of an index or summary | That copy | `repair` rebuilds the range |
| An entry that's outvoted, or is merely missing on a tie | That copy | `repair` rebuilds it |
| A bad page of the table | The table | You `restore` it from a CSV backup. What needs it waits |
| A row that's outvoted, or a tie that would erase an index's word | The table, or unknown | The row is held until you `put` or `delete` it, or `trust` the table |

With a million rows, two indexes and a summary, a clean check takes about 0.6 s and 13 MB. Rows that
are put, a query's answer and a check's findings are held in memory.

## What's proved, and what's tested
Proved:
- A query never asks an index, a summary or a table for a key that's marked, held or in a page known
  to be bad, and a scan hands over only the keys that were asked for. That the check marks all it
  finds, and that the parts of an answer add up to the whole, is only tested.
- A repair step writes only entries that a scan of the table has just derived, and only if no page
  of that scan was reported bad. A page is handed over only if its checksum is right. That a bad
  page is reported, and that the right entries are derived, is only tested.
- Checking a table writes no page, and a repair step writes only to the files of that table's
  indexes and summaries. Neither changes which pages the table has.
- Comparing a range lists each missing, extra or altered key exactly once, and no other. Choosing
  the ranges, by 64-bit checksums, and printing the report are only tested.
- A vote lets an index's word on a row be erased only if more copies side with the table, and the
  worst of a row's votes is the one that's picked. Counting the votes, and telling when something would
  be erased, is only tested.
- The planner gives a scan as many of the waiting ranges, in order, as fit in the batch, and at least
  one.

Checked on every read: each page's checksum, its order, its range of keys and the kinds of its cells.

Tested: reports and answers against a plain model, over generated writes, damage, checks and repairs;
a kill, a power cut and a failing disk at each file operation of `put`, `repair` and `restore`;
commands running at once; and a million rows through the built program. NOTES.md has the finer rules.
