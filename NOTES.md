# Notes

## Open questions about the spec
None.

## Rules that must always hold
1. No query relies on a range that's known to be damaged. It's answered in full from sound copies,
   or it's refused.
2. An index or a summary is rebuilt only from table pages that pass their own checks.
3. A table's rows change only when a person asks for it. Checking and repairing never rewrite them.
4. The report lists each missing, extra or altered entry that the check found, exactly once.
5. Repair never erases what an index says about a record unless it was outvoted, its page is bad, or
   a person has settled the row and the table still has it as it was settled.
6. A crash loses no finished command and no finished repair step, and leaves none half done.
7. Repair never spreads a row that has gone wrong since the last check.
8. Repair never acts on a vote that the summaries were kept out of by a bad table page.
9. Losing either catalog file loses nothing, even straight after a crash.
10. A page that can't be read is never taken for an empty or a sound one.
11. A disposal destroys a row only if it was approved as it stands, and at that moment tables and
    indexes agree on all that makes it due. No write can come between the check and the destruction.
12. A disposal happens in full or not at all, even in a crash. With a register, no row is destroyed
    without being recorded, or recorded without being destroyed, and none of its rows is replaced.
13. An update changes only the named columns of the named rows. It never adds a row.
14. An update changes all of its rows or none of them, even in a crash.
15. An update never settles or spreads a disputed value in a column that it doesn't name.
16. A read error that doesn't recur never helps a wrong row to outvote a sound index.
17. Writing one row never costs an index its true entry for another.
18. While either catalog file is sound and up to date, no finished command is lost.

## Other rules that a user would notice
- A table's first column is its key. An int has 64 bits, texts sort by their bytes, and there are no
  nulls. A CSV file names every column in its header, and is refused whole if a key appears twice.
- Tables, indexes and summaries share one set of names, of up to 247 characters, and can't be dropped.
- An index entry is known by its value and its row's key, so one that's filed under the wrong value
  is reported as one missing entry and one extra. A bad page is reported once, not entry by entry.
- The table has one vote, and so has each copy that knows the disputed column. An index that has a
  row twice votes on both sides. A range that's marked or held has no vote, apart from an index's
  differences there that nobody has ruled on, and some groups of a summary, as below. Nor can an index say that there's no such row, if the
  row's entry could be in such a range.
- A table is *confirmed* if only people have changed it since it was made or last checked. But a check
  doesn't confirm a table that wasn't already, while a copy's page that it couldn't read is still marked.
  A table from an older build isn't confirmed before its first check.
- If such a page reads again, `repair` rebuilds none of that table's copies, says so, and exits 1. If its
  copy then differs from the table, the next check votes again on every difference but those of settled rows.
- While a table isn't confirmed, a summary's marked group can vote against it, though never for it, if no
  check has blamed the group or the votes are being taken again. Where no index names the row, it can't while a
  settled row waits for repair, nor as a rule once that table has been written to.
- Wrong rows can cancel out in a summary. So while a table isn't confirmed, no summary votes for it against
  an index that has a bad page or a range that waits for a check. Nor does one against any index, if the table
  was written to meanwhile, until a check has read every page. A tie then holds the row, as usual, even
  one that a person deleted while it was wrong.
- On a tie, repair may add a missing index entry, but never erases or changes one. The row is held for
  a person to decide. A summary names no record, so one that ties with its table alone is rebuilt, and
  only the report keeps what it said.
- Summaries that are off by the same amount can outvote the table with no index. Every row in the
  groups where they cross is then held, or the whole table if rows are lost or none is there. A
  summary that groups by a column of numbers knows its total too, and so votes with, or against, one
  that sums it. Summaries whose groups are off by amounts that cancel out, as after a lost transfer,
  vote together too, and only a copy that also knows their groups can vote against them.
- A hold covers the row and all that's derived from it, and lasts until a person settles it. Each check
  widens it to wherever the row has moved. It takes in the whole of an index or a summary if no sound
  copy says where the row belongs there. A hold on a whole table is settled only by `trust --all`.
- A new index or summary copies the table as it is, and so sides with it. None can be made while the
  table has a hold or a row that a check would hold, or if any page of the table or its copies is bad or
  fails to read.
- While a table has a bad page, its summaries aren't compared, index entries for that page's rows are
  neither judged nor removed, a check clears no mark, and only single index entries are rebuilt.
- Once a check finds a bad page in a table that has a summary, none of that table's copies is rebuilt
  until a check finds no such page. That check votes again on every difference, apart from those of
  settled rows.
- `repair` acts on the last check's findings, and doesn't vote again. In an index page that passes its
  checks, it changes only the entries of settled rows, and those that a check blamed, if the entry and
  its row are as they were then. Any other damage that a write or a repair runs into is avoided at
  once, but rebuilt only after the next check. So is an index's damage that has gone by itself.
- If any row has changed, appeared or vanished by itself since the last check, `repair` leaves that
  table's bad pages and summary groups for the next check, says so, and exits 1. A person's write
  of sound rows doesn't hold it up, and one of a wrong row doesn't spare the check. If the last check
  was made by a build that didn't keep track of this, they wait for another too.
- Until a settled row's entries are rebuilt, they have no vote. If the row changes meanwhile without a
  person's write, or its page goes bad, the next check or repair step holds it again, with the
  whole of every index and summary. The same goes for a whole table that was settled, which a write may
  also hold again.
- A query that no sound copy can answer in full prints no rows, and fails.
- A query never changes the database. It goes around a bad page that it runs into, with a warning,
  and is refused if a row doesn't bear out its index entry.
- Damage to an index or a summary doesn't stop a write, unless it leaves an update's row in doubt. A
  write to a bad table page is refused.
- An update is refused, with exit code 3, if one of its rows is in doubt: it's held, it's in a page
  that's known to be bad, or a check would hold it. While a bad table page keeps the summaries from
  voting, so is any row that an index differs on. An update that sets every column but the key keeps
  nothing of its rows, so it's taken as a `put` of them is, and settles them.
- To find those rows, an update compares the table with its copies, and keeps no findings. It skips that
  if nothing is marked and only people have changed the table since its last check, and then no
  damage to a copy stops it. If it can't read a page of a copy, it's refused unless the table is
  confirmed.
- A `--set` value that isn't UTF-8 is one that its column can't hold.
- An update's bad request is refused before its damage, and names the lowest key that has no row. A held
  row that the table has lost counts as damage.
- `restore` refuses rows that aren't exactly what the bad page had, unless it's given
  `--allow-changes`. It ends with a check, and has that check's exit code.
- Writes, checks, disposals and repair steps take turns. Queries don't wait for them. A `dispose` that
  only lists rows takes a turn too, since it checks.
- `dispose` needs at least one `--where`, and `--record-in` needs `--approved`. A table with no index
  has no column in one, not even its key. A bad request or a bad list is refused before the check.
- A condition's operator is the longest that fits, and nothing is trimmed: `a<=1` never compares with
  `=1`, and `owner==x` compares with `=x`. One whose operator is `<>`, or that isn't UTF-8, is a bad request.
- With `--unless` on its own table, a row can keep itself, and so can a row that the same command destroys.
- If a table page fails after a disposal's check has passed, the disposal is refused and nothing is
  kept. If an index's or a summary's does, it goes on, as any write would.
- A register is an ordinary table, which `put` and `delete` can change. A listed row that's already
  gone isn't recorded in it.
- A missing or short file counts as bad pages, and so does whatever the disk fails to open or read
  with an I/O error, even once. A rare error that the runtime can't tell from that counts too. Any
  other error, such as a denied permission, stops the command, and so does a failed write.
- A check is refused if a page that it has read fails when it's read again. `trust` is refused if a
  row that it would settle belongs in a bad page.
- The catalog is in the files `catalog` and `catalog.copy`. If one is missing, damaged, unreadable or
  out of date, commands use the other, with a warning, and the next one that could change the
  database restores it first. If both are damaged, every command refuses.
- A command that's cut off between its two saves of the catalog hasn't happened, unless `catalog` is
  lost or goes back to an older version before the next change. Then it has, in full. The file
  `.unfinished` marks that state. If an older build left it, the command has happened too.
- A database that has only `catalog`, from an older build, gets its second file at its next change,
  with no warning. Older builds can't open it after that.
- A command that can't write its standard output exits 2, whatever its code would have been. What it did
  stays done, and the message says so if it changed any rows.
- Files reuse freed space, but don't shrink.
