# Reviews
Since fixed: the first review's bugs 1 and 4 and its condition that isn't UTF-8, and the second's three bugs.

## 2027-01-09, of 0400ba8
Tried through the built program:
- 8,000 random runs of damage, writes, updates, checks and repairs, with random indexes, summaries and
  page sizes. None panicked or got stuck. The 6,000 with one or two faults matched a model.
- Odd keys, values and CSV, the ends of an int, the program piped into itself, links, files that were
  cut short or lost, an old `catalog`, and updates killed beside other updates, checks and queries.
- Heavy damage to up to two million rows, and two wrong rows whose errors cancel out in a summary.

### Bugs, worst first
**1. Writing one of two wrong rows makes the other win, and a record is listed for destruction early.**
The two `tamper` lines stand for one lost write that swapped two years.
```sh
candor db init --practice
candor db create-table t id:int owner:text year:int
candor db create-index i t year
candor db create-summary s t year
printf 'id,owner,year\n1,ann,2035\n2,bob,2025\n' | candor db put t -
candor db check
candor db tamper t set 1 ann 2025
candor db tamper t set 2 bob 2035
printf 'id,owner,year\n2,bob,2025\n' | candor db put t -   # row 2, with its true values
candor db check
candor db repair
candor db dispose t --where 'year<=2026'
```
- **Right:** row 1 is held, and `dispose` exits 3. That's what happens without the `put`, which says
  nothing about row 1. Neither the index nor the summary was ever damaged, and nobody gave row 1 the year
  2025. Losing a record that had to be kept is the harm that SPEC.md names.
- **Seen:** `check` says `extra in i: year=2035 id=1 -> repair i (outvoted 2 to 1)`, and holds nothing.
  `repair` erases the last true copy, and `dispose` lists `1,ann,2025` and exits 0.
- `update t 2 --set owner=bob --set year=2025` in place of the `put` does the same.
- It can make money too. Take `id,branch,balance` rows `1,x,30` and `2,x,70`, an index on `balance`, and a
  summary by `branch` that sums it. Tamper the balances to 100 and 0, as if a transfer were lost, and put
  `2,x,70`. After `check` and `repair`, `totals` gives 170 in place of 100, and `check` finds no problems.
- A bad page can stand in for the write. In the script, use `init --practice --page-size 1` and
  `create-index i t owner --include year`, and `tamper i rot 2` in place of the `put`. Row 1 is listed.

**2. Repair takes minutes after many rows are settled, and its time grows almost as their square.**
Put N rows in `t (id owner year branch size)`, with indexes on `owner` and on `year --include owner`, and a
summary by `branch`. Then run `tamper t drop`, `check`, a `put` of the same rows, and `repair`.
- **Right:** about the time that it takes to rebuild those copies whole. With two million rows and all three
  files deleted, `check` and `repair` together take 19 s.
- **Seen:** `repair` takes 12 s for 500,000 rows, 39 s for a million and 133 s for two million. Its result is
  right. `trust --all`, after a `restore --allow-changes` from an empty backup, led to a similar wait.

**3. A few valid texts can't be named as arguments, and bytes that aren't UTF-8 name them instead.**
In a table `k (n:text v:int)`, put a row whose key is U+10FEFF, a private-use character.
- **Right:** `update k $'\xf4\x8f\xbb\xbf' --set v=2` updates it, and `update k $'\xff' --set v=3` is a bad
  request, since the ticket says that only the named rows change.
- **Seen:** the first says that there's no such row, and the second prints `1 updated`.
  `find k --is $'\xf4\x8f\xbb\xbf'` prints no row, and exits 0.

**4. A full disk under standard output gives exit code 101.** Try `candor db check > /dev/full`.
- **Right:** 2, which README.md gives for a file error, and which `find` gives here.
- **Seen:** 101. So does `dispose --approved`, after it has destroyed the rows.

### For the owner to decide
Each was seen, could hurt a user, and may be deliberate. All but the last two are in README.md or NOTES.md.
- **A lone summary loses to its table.** With `1,ann,2035`, and an index and a summary on `year`, tamper the
  year to 2025 and rot the index's page. The summary still says 2035, but nothing is held. After `check` and
  `repair`, `dispose --where 'year<=2026'` lists the row. Should such a tie hold rows?
- **An update beside a bad table page can hide a wrong row.** Two summaries, by `owner` and by `year`, knew
  that row 1's `size` was 10 and not 99. With another page bad, an update of its owner and year went ahead.
  After `restore`, the check held row 3, which was sound, and not row 1.
- **Settling one row can accept another.** While rows 1 and 3 held both of those summaries, row 2's `size`
  went from 20 to 77. After `check`, a `put` of rows 1 and 3 and `repair`, the 77 stayed, with no problems.
- **A row that appears by itself is accepted** if the table has just one index and no summary. So a lost
  `delete` or disposal would be undone in the index too.
- **A query uses an entry that another has just refused.** With a false index entry for the year 2020,
  `find --by year --to 2026` exits 3, but with `--show id` it prints the row and exits 0.
- **A destroyed row's text stays readable** in the table's and the index's files.
- **A condition that isn't UTF-8 is accepted.** `--where $'owner!=M\xfcller'`, as typed in Latin-1, doesn't
  spare the rows of `Müller`, and gives no warning. `--set` refuses such a value.
- **A repeated `--approved`, `--record-in` or `--is` takes the last one,** with no warning.

## 2027-01-09, second review, of 2df9e3c
The code is as above, and that review's findings aren't repeated. Tried through the built program:
- One failed read at each of the first eight reads of each file, in `check`, `update`, `dispose`,
  `create-index` and `create-summary`, beside one wrong row. Bugs 2 and 3 came from this.
- A failure of each write, sync, rename and removal in a disposal with a register. It was always all or
  nothing. Also an old catalog after a failed or killed command, and files replaced during a write.
- 1,500 random runs on three tables, with disposals, restores and small batches, while files were flipped,
  cut, lost and put back. Every answer matched a model or was refused, and every run could be mended.
- A minute of updates, disposals, damage, repairs and queries at once. No answer was stale, and no row lost.
- 300 columns, 40 indexes, a 300 MB cell, pages of 64 bytes and 1 GB, 334,000 holds, and keys that look like
  options. Nothing panicked, and the slowest command took 19 s.

### Bugs, worst first
Each script starts from this database.
```sh
candor db init --practice --page-size 1
candor db create-table t id:int owner:text year:int
candor db create-index i t year
printf 'id,owner,year\n1,ann,2035\n2,bob,2031\n' | candor db put t -
```

**1. After a command is cut off, an out-of-date `catalog` undoes finished commands, with no warning.**
```sh
cp db/catalog old
candor db update t 2 --set year=2040
strace -f -o /dev/null -e inject=rename,renameat,renameat2:error=ENOSPC candor db check   # a full disk
cp old db/catalog
candor db dispose t --where 'year<=2031'
```
- **Right:** a warning, and no row. `catalog.copy` is sound and has the update, and NOTES.md says that if one
  file is out of date, commands use the other. That's what happens without the failed `check`. Rule 9 says
  that losing either file loses nothing, even straight after a crash.
- **Seen:** it lists `2,bob,2031` and exits 0, with no warning. It also overwrites `catalog.copy` with the
  old catalog, so the update is gone for good.
- `signal=KILL` in place of the error does the same, and the file may be many commands old. With the default
  page size, four finished `put`s were lost that way, and `check` then said `no problems`.

**2. One failed read of a sound index lets a wrong row win, and its record is listed for destruction.**
The two `rot` lines flip one bit and flip it back, and stand for a read error that doesn't recur.
```sh
candor db tamper t set 1 ann 2025
candor db tamper i rot 2; candor db check; candor db tamper i rot 2
candor db repair   # leaves 2 ranges to check first
candor db check
candor db repair
candor db dispose t --where 'year<=2026'
```
- **Right:** the second check holds row 1, and `dispose` exits 3, as it does with no read error. Unlike in the
  first review's cases, only one thing is damaged, and that check can read the true entry. Item 10 of
  README.md says that a read error which comes and goes lets no wrong row into a copy.
- **Seen:** the first `repair` adds the year 2025 to the index. The second check says
  `extra in i: year=2035 id=1 -> repair i (outvoted 2 to 1)`, though there's only one index. The true entry is
  erased, and `dispose` lists `1,ann,2025` and exits 0.
- With 5,000 rows, the default page size and a single `EIO` from `strace`, the same happened when the read
  failed in `check`, in `dispose`, in `create-index` or `create-summary` on `year`, and in
  `update t 1 --set owner=al`. The last spreads a value that it doesn't name, against rule 15.
- With a summary on `year` too, and the index's only page unreadable during the first check, `repair` rebuilds
  the summary from the wrong row. It then outvotes the index, with the same end.

**3. One failed read of the table lets a new index copy a wrong row, which then wins.**
```sh
candor db tamper t set 1 ann 2025
strace -f -o /dev/null -P "$PWD/db/t.table" -e inject=pread64:error=EIO:when=1 \
  candor db create-index j t year
candor db check
candor db repair
candor db dispose t --where 'year<=2026'
```
- **Right:** `create-index` exits 3, as it does with no read error. NOTES.md says that none can be made while
  the table has a bad page or a row that a check would hold, and that a page which fails to read even once
  counts as bad. The index `i` was sound and readable throughout.
- **Seen:** it exits 0 and says nothing. `i` is then outvoted 2 to 1 and loses the year 2035, and `dispose`
  lists `1,ann,2025`. `create-summary` does the same.

### For the owner to decide
Each was seen, could hurt a user, and may be deliberate. Only the first is in README.md or NOTES.md.
- **The next check forgets that a table changed by itself.** With a bad index page marked, a row's year went
  from 2035 to 2025. `repair` noticed and stopped, but the `check` that it asked for reported only the bad
  page. The next `repair` copied the 2025, and the row was listed. Should that check warn, or hold the table?
- **Removing `writer.lock` during a write loses a finished command.** The file is always there, so it can look
  stale. Two updates then ran at once, and both printed `1 updated`. One was lost, with `no problems`.
- **A write goes into a folder that has replaced its own.** A copy was moved into place during an `update`.
  The copy lost a row that only it had, and `check` reported only a bad index page.
- **Exit code 2 doesn't always mean that nothing changed.** If one of its last two syncs fails, or the removal
  of `.unfinished`, `dispose --approved` destroys the rows and prints only a file error.
- **A CSV file that's cut off in its last cell is accepted.** `1,ann,20` replaced the year 2035, and the row
  was then due. A warning about a last line with no line break would catch it.
- **A write that couldn't reach an index says nothing, and is later blamed.** With two index files moved away
  during an update and then put back, `check` said that the table was outvoted 2 to 1. A person who believes
  that would put the old year back.
- **An index on long texts makes every command heavy.** With 20,000 notes of 10 KB, each catalog file is
  400 MB, and finding one row by its key takes 1.1 GB of memory.
