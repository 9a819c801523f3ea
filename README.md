# candor

A storage engine that keeps tables with their indexes and summaries in a folder, and finds the copy
that lies. `check` compares them all, says which copy is at fault, and marks the damaged ranges.
Queries go around those while `repair` rebuilds them, in steps that can be stopped at any time. `dispose`
destroys the expired records that were signed off, once a check has found nothing wrong.

Build it with `stet release -o out/candor`, and put out/ on your PATH.

## Try it
```sh
printf 'id,owner,keep_until\n1,ann,2031\n2,bob,2029\n3,ann,2035\n' > rows.csv
candor db init --practice       # only a practice database can be tampered with
candor db create-table records id:int owner:text keep_until:int
candor db create-index by_owner records owner
candor db create-index by_year records keep_until --include owner
candor db create-summary years records keep_until
candor db put records rows.csv

candor db tamper by_owner drop ann 3                  # the index loses an entry
candor db check                                       # prints the report below
candor db find records --by owner --is ann --explain  # both rows, one of them from a scan
candor db repair

candor db tamper records set 3 ann 2025               # now the table lies
candor db check                                       # the table is outvoted, and row 3 is held
candor db find records --by keep_until --to 2026      # refused, so the file isn't destroyed early
candor db put records rows.csv                        # a person supplies the right row
candor db repair
candor db totals years
```
```text
records: 3 rows
  scan 1: checksums for 3 ranges of by_owner, by_year, years; 1 mismatched
  scan 2: entries for 1 range of by_owner
  missing from by_owner: owner="ann" id=3 -> repair by_owner (outvoted 3 to 1)
1 problem
```
`candor --help` lists the commands, and `candor db COMMAND --help` their options. The exit code is 1
if a check found problems, a repair left some or a disposal spared a row, 2 for a bad request or a file
error, and 3 if damage made the command refuse. Output that can't be written is a file error, whose message
says if rows were already changed.

## Changing a column
This goes on from the example above.
```sh
candor db update records 1 3 --set keep_until=2040   # extends their retention, and prints "2 updated"
candor db update records 2 --set 'owner=Smith, Bob'
```
- **The other columns keep their values,** and indexes and summaries are kept in step. `--set` can be
  repeated, for any columns but the key. The value is all that follows the first `=`, just as it's typed.
- **All the rows change, or none does.** A key that has no row makes the request bad.
- **A row that's held, or that a check would hold, is refused** with exit code 3, since the columns that
  it keeps may be wrong. Run `check`, and then `put` or `trust` the row. So is any row while a page of an
  index or summary is bad, unless only people are known to have changed the table. An update that sets every
  column but the key keeps nothing, and settles the row as a `put` does.

With a million rows, an update of one takes about 10 ms, if only people have changed the table since its
last check and nothing waits for repair. Otherwise, as in a table that has never been checked, it first
compares the table with its copies, which takes about as long as a check.

## Disposing of expired records
```sh
candor bank init
candor bank create-table files id:int owner:text year:int
candor bank create-index by_year files year --include owner
candor bank create-table orders id:int customer:text           # legal orders
candor bank create-index by_customer orders customer
candor bank create-table register id:int owner:text year:int   # for the auditors
printf 'id,owner,year\n1,ann,2024\n2,bob,2025\n3,cy,2026\n4,ann,2039\n' | candor bank put files -
printf 'id,customer\n1,bob\n' | candor bank put orders -

# This lists rows 1 and 3, and changes none. The list is then signed off.
candor bank dispose files --where 'year<=2026' --unless owner=orders.customer > due.csv

# Meanwhile, another order arrives.
printf 'id,customer\n2,cy\n' | candor bank put orders -

candor bank dispose files --where 'year<=2026' --unless owner=orders.customer \
  --approved due.csv --record-in register                      # prints the lines below
candor bank find register                                      # row 1
```
```text
key 3: spared, kept by orders
1 destroyed, 1 spared, 0 already gone
```
- **A row is due** if it meets every `--where`, and no `--unless` keeps it. A condition is a column,
  then `=`, `!=`, `<`, `<=`, `>` or `>=`, then a value. `--unless` may name the table itself. Each
  column has to be in an index of its table, as its indexed column, an included one or the key. The
  list doesn't remember these options, so give them again with `--approved`.
- **Every run first checks** the tables that it names, and keeps the findings. If there's any problem,
  even an old hold, it prints the report on standard error, changes no row, and exits 3.
- **A listed row is destroyed** if it's just as it was listed, and is still due. Any other gets a line:
  it's `already gone`, or it's spared because it has `changed since it was listed`, `fails a condition`,
  is `kept by` a table, or is `recorded differently in` the register. Unlisted rows stay.
- **The register** is another table with the same columns in the same order. A disposal never replaces
  its rows, and destroys and records all in one transaction.
- **A destroyed row's bytes may stay in freed space** in the files of its table, indexes and summaries,
  until that space is reused. Its key or an indexed value may also stay in the catalog, as the boundary
  between two pages. Neither `dispose` nor `delete` wipes them.

With a million rows, 10,000 orders and 100,000 approved, a disposal takes about 0.5 s and 80 MB. The
list, and the values that each `--unless` looks for, are held in memory.

## How a check works
One scan of a table checks its pages, and gives a checksum for every key range of every index and
summary. Only the ranges that differ are compared entry by entry, and they share further scans, as
many to a scan as `--batch` allows. The copies then vote on each disputed cell of each row.

| What's found | At fault | What happens |
|-|-|-|
| A bad page of an index or summary | That copy | `repair` rebuilds the range |
| An entry that's outvoted, or is merely missing on a tie | That copy | `repair` rebuilds it |
| A bad page of the table | The table | You `restore` it from a CSV backup. What needs it waits, and if the table has a summary, all its repairs do |
| A row that's outvoted, or a tie that would erase an index's word | The table, or unknown | The row is held until you `put` or `delete` it, or `trust` the table |
| A settled row that has changed before its repair | The table | The row is held again |
| A page that the check couldn't read, and that reads again | Unknown | If a row may have gone wrong, all the table's repairs wait for another `check` |
| A row that has changed by itself since the check | Unknown | Bad pages and groups wait for another `check` |

A bad page is one that fails its checks, or that the disk fails to read. The catalog, which says where
every page is, is kept in two files, `catalog` and `catalog.copy`, and either can be lost.

With a million rows, two indexes and a summary, a clean check takes about 0.6 s and 13 MB. Rows that
are put, a query's answer and a check's findings are held in memory.

## Limits
A wrong row can still win a vote, and then be listed as due, in these ways. Most need a second fault, and a
second index on the column guards against most of them.
- **The index that knew better is damaged too.** It has lost the entry, or the entry's page is still bad when
  `repair` runs, even if it reads again between two steps. A lone summary can't hold the row.
- **Enough copies tell the same lie** as the table. One that's waiting for repair may have no vote.
- **Wrong rows cancel out in a summary, and the index can't show that,** since it lacks the summary's
  column or is wrong too. Two rows that swap both owner and year outvote an index on the year alone, with the
  help of a summary of years by owner.
- **A row appears by itself** in a table with one index and no summary. So a lost `delete` is undone there too.
- **Only summaries knew of it, and one isn't heard.** A write failed to read that summary, or corrected another
  wrong row, or settled a row whose hold took in the whole summary. Or the row was updated while a page of its
  table was bad.
- **A check forgets that `repair` saw the table change by itself.** If no copy shows which row it was, the next
  repair accepts it.

These can hurt too:
- **Never remove `writer.lock`, or replace the folder, while a command runs.** A finished write can be lost.
- **Exit code 2 doesn't always mean that nothing changed.** If a command's last sync fails, it has happened.
- **An old `catalog` is believed if `catalog.copy` can't be read,** and the next change overwrites the copy.
- **A CSV file that's cut off in its last cell is accepted,** so 2035 can become 20.
- **A repeated `--approved`, `--record-in` or `--is` takes the last one,** with no warning.
- **A key or a query's value that isn't UTF-8 isn't refused.** It names a text with characters from U+10FE80 to
  U+10FEFF, which can't be named as they are.
- **A write that can't reach an index says nothing.** If the index comes back, a check may blame the new row.
- **A query forgets the damage that it meets,** so that it never waits for a writer. Until a check, a
  query that needs only the index still uses an entry that another query refused.
- **Some work is slow.** A repair takes minutes after millions of rows are settled, and an index on long texts
  makes the catalog, and so every command, heavy.

## What's proved, and what's tested
Each heading is the rule with that number in NOTES.md, and only part of each rule is proved. The item says
which part, and then what's only tested. A *copy* is an index or a summary. A *mark* records a range of a copy
as damaged. A *held* row waits for a person to *settle* it, by writing it or trusting it.

These gaps are shared by all the rules:
- **That a check finds every difference is only tested.** It picks the ranges to compare by 64-bit
  checksums. The proofs say what's done with the differences that it does find.
- **That a write does just what it's asked is only tested.** The proofs say which rows or entries a command
  asks to change, and stop before the pages are written.
- **Reading arguments and CSV files is only tested,** and so is that a good request isn't refused.
- **Nothing says that the side which wins a vote is right.** A wrong row can win, and then be listed as due.
  The limits above give the known ways.

1. **No query relies on known damage.**
   - A check marks or holds every difference and every bad page that it finds, and ends no hold. A
     settled row's entries stay marked. Rebuilding a copy unmarks only the keys that were to be
     rebuilt, and not those in a page that it couldn't write or a difference that it left.
   - A query never asks a table or a copy for a key that's marked, held or in a page known to be bad.
     The parts of its answer cover each key that was asked for exactly once, and no other. None of them
     takes in a page that turned out to be bad.
   - Only tested: which entries a held row's hold covers, the marks that a write leaves, saving
     marks in the catalog, looking up an index entry's row, and turning entries into printed rows.
2. **Only sound table pages are rebuilt from.**
   - A scan reads every page that could have a wanted key, and reports just those that fail. From
     the others it hands over each wanted entry, and nothing else. A page passes only if its
     checksum is right.
   - A repair step, and a new index or summary, writes only entries that a scan of the table has
     just derived, and only if that scan reported no bad page.
   - Only tested: which rows a step scans, and that the right entries are derived from them.
3. **Rows change only when a person asks.**
   - A check writes no page, and a repair step writes only to the files of that table's indexes and
     summaries. Neither changes which pages any table has. Only `put`, `update`, `delete`,
     `restore`, `tamper` and `dispose --approved` call the code that replaces a table's pages.
   - Only tested: that each table and each copy has a file of its own.
4. **Each difference that's found is reported once.**
   - Comparing a range gives each missing, extra or altered key once, and no other. Across all the
     ranges and scans of a table, the report has exactly one line for each key found in each copy,
     and none for any other. The count of problems is that of the bad pages, differences and holds.
     Unless the output fails, every line is printed, and the exit code is 0 exactly when that count is 0.
   - The planner gives a scan as many of the waiting ranges, in order, as fit in the batch, and at
     least one.
   - Only tested: the wording of a line, and that a check of several tables takes each once.
5. **Repair erases what an index says only with cause.**
   - In an index page that passes its checks, a repair step asks to change only the differences that
     a mark blames on the index, or lists as settled. A check's new marks blame only differences that
     it found and didn't hold. Marks recognize differences by their checksums.
   - A vote lets an index's entry be erased only if the table's side has more votes. Of several votes
     on a row, the one that goes worst for the table is picked. A row is held unless the vote that's
     recorded for it blames the index.
   - A new index or summary is made only if a check, run just before, would hold no row and find no
     bad page in the table or its copies.
   - Only tested: who may vote, taking and counting the votes, telling when something would be erased,
     which rows a mark lists as settled, noticing that a settled row has changed, and gathering the
     entries that a step compares.
6. **A crash loses nothing.**
   - Writing pages succeeds only after they're synced, and a change only after the catalog is saved.
   - That this is enough is only tested, by a kill, a power cut and a failing disk at each file
     operation of every command that changes a database, apart from `tamper`. A command that goes on
     after a failed read is tested under 10.
7. **Repair doesn't spread a row that has gone wrong since the check.**
   - A repair step asks to empty a range of a copy only if the rows that it has just read match the
     checksum on record for the table.
   - Only tested: that a bad page or a summary's group is never rebuilt without passing that test,
     working out the 64-bit checksum, and keeping it in step with checks and writes.
8. **Repair doesn't act on a vote that the summaries were kept out of.**
   - A check puts on record whether it found a bad page in a table that has a summary, and while that
     stands, a repair step writes nothing to the table's copies. The next check that reads every page
     drops the earlier checks' blame before it votes.
   - Only tested: that nothing but a check changes that record, and taking those votes again.
9. **Either catalog file can be lost.**
   - A save succeeds only once it has prepared a new `catalog`, saved the same bytes as `catalog.copy`, and
     then renamed a file.
   - Only tested: writing the prepared file, that it's the one renamed, choosing between the files, and that this is enough, by losing each of them after a
     fault at each file operation of a `put`, and after two that were cut off in a row.
10. **A page that can't be read is never taken for an empty or a sound one.**
    - As under 1 and 2, a page passes only with the right checksum, and a scan reports each one that
      doesn't. A settled row's checksum is never worked out from a read that met a bad page.
    - Only tested: that a read error is treated just as a ruined page is. One that comes and goes
      is under 16.
11. **Only an approved row that's due is destroyed, straight after a clean check.**
    - Rows are listed or destroyed only in the same transaction as a check of the table, of each
      `--unless` table and of the register, which found no problem and left no hold, and with the
      catalog just as that check left it. Without `--approved`, no page is written.
    - A row is chosen for destruction only if it's on the approved list, the row that was looked up is
      the same, and it passes each `--where` and `--unless` that it's tested against. All rows are judged
      before any write, and never from a read that met a bad page. The table is asked to remove the
      chosen rows, and no others.
    - Only tested: that a row is tested against every `--where` and `--unless` that you gave, requiring
      an index, looking rows up, gathering an `--unless` table's values, that encoded values sort as
      they should, which rows are printed as due, the line that a spared row gets, and that the lock
      keeps other writers out.
12. **A disposal and its register go together.**
    - A disposal is one transaction. If it succeeds, the register was asked to add each chosen row
      whose key wasn't found there, and was asked for nothing else.
    - Only tested: that a row is spared if the register has a different row under its key, and that
      one transaction is enough in a crash, as under 6.
13. **An update changes only the named columns of the named rows.**
    - The table is asked to set the rows with the given keys and no others, and only if each was found
      there. Each is made from the row that was found: a column that's set gets its new value, and every
      other keeps its own. The key is never among the columns that are set.
    - Only tested: cutting a stored row into its columns, and joining them again.
14. **An update changes all of its rows or none.**
    - It's one transaction, which asks for all its rows in one write.
    - Only tested: that this is enough in a crash, as under 6.
15. **An update doesn't spread a disputed value.**
    - An update that keeps any column besides the key writes no row that's held or in a page known to be
      bad. Unless it judges the table unchanged since its last check, it also compares the table with
      its copies first, and writes no row that a check would hold or couldn't read. If a page of a
      copy can't be read then, it goes on only if the rows match the checksum on record.
    - Only tested: judging the table unchanged, noticing that a settled row has changed, and what
      happens when another table page can't be read. The limits above give a known gap there.
16. **A passing read error doesn't help a wrong row to outvote an index.**
    - A repair step writes only if it has looked for a page that the check missed and that reads again,
      and found none. New copies are under 5, and updates under 15.
    - Only tested: that search, taking the votes again, and that all this is enough, by failing reads in
      each command that compares or copies rows, and in `put`, beside an altered, a lost and an invented row.
17. **Writing one row doesn't cost an index another's entry.** This is only tested, on generated runs in
    which rows are shuffled, and some are then written or hidden by bad pages.
18. **One sound, up-to-date catalog file is enough.** Beyond 9, this is only tested, on generated runs in
    which commands are cut off and either file goes back to an older version.

Checked at run time: on every read, each page's checksum, its order, its range of keys and the kinds
of its cells; whenever a table or a copy is opened or changed, that its pages cover every key with no
overlap; and in a check, that no range's differences are replaced by a second look. The proofs of rules
1, 2 and 4 rest on these.

Tested besides: reports and answers against a plain model, over generated writes, damage, checks and
repairs; what repair erases from an index, and what it writes, over generated runs in which the table
goes wrong after a check; a wrong row under each pair of six kinds of copy, and after each kind of
known damage or settlement; a wrong row beside a bad table page, against a twin table with none;
generated transfers between rows that only summaries can see; disposals and updates against a
plain model; updates over generated runs in which the table goes wrong; commands running at once; and a
million rows through the built program.
