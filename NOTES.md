# Notes

## Open questions about the spec
None.

## Rules that must always hold
1. No query relies on a range that's known to be damaged. It's answered in full from sound copies,
   or it's refused and prints no rows.
2. An index or a summary is rebuilt only from table pages that pass their own checks.
3. A table's rows change only when a person asks for it. Checking and repairing never rewrite them.
4. The report lists each missing, extra or altered entry that the check found, exactly once.
5. Repair never erases what an index says about a record unless it was outvoted, its page is bad, or
   a person has settled the row and the table still has it as it was settled.
6. Each step of a repair, and each other command, happens in full or not at all, even in a crash. A
   crash loses none that had finished.
7. Repair never spreads a row that has gone wrong since the last check.
8. Repair never acts on a vote that the summaries were kept out of by a bad table page.
9. While either catalog file is sound and up to date, nothing is lost, even straight after a crash.
10. A page that can't be read is never taken for an empty or a sound one, and a read error that
    doesn't recur never helps a wrong row to outvote a sound index.
11. A disposal destroys a row only if it was approved as it stands, and at that moment tables and
    indexes agree on all that makes it due. No write can come between the check and the destruction.
12. With a register, no row is destroyed without being recorded, or recorded without being destroyed,
    and none of the register's rows is replaced.
13. An update changes only the named columns of the named rows. It never adds a row, and never settles
    or spreads a disputed value in a column that it doesn't name.
14. Writing one row never costs an index its true entry for another.

## Other rules that a user would notice

### Tables and files
- An int has 64 bits, texts sort by their bytes, and there are no nulls. A table's first column is its
  key. A CSV file names every column in its header, and is refused whole if a key appears twice.
- Tables, indexes and summaries share one set of names, of up to 247 characters, and can't be dropped.
- A missing or short file counts as bad pages, and so does whatever the disk fails to open or read
  with an I/O error, even once. A rare error that the runtime can't tell from that counts too. Any
  other error, such as a denied permission, stops the command, and so does a failed write.
- If one catalog file is missing, damaged, unreadable or out of date, commands use the other, with a
  warning, and the next one that could change the database restores it first. If both are damaged,
  every command refuses.
- A command that's cut off between its two saves of the catalog hasn't happened, unless `catalog` is
  lost or goes back to an older version before the next change. Then it has, in full. The file
  `.unfinished` marks that state.
- Writes, checks, repair steps and disposals take turns, even a disposal that only lists rows. Queries
  don't wait for them.
- Files reuse freed space, but don't shrink.

### Checks and votes
- An index entry is known by its value and its row's key, so one that's filed under the wrong value
  is reported as one missing entry and one extra. A bad page is reported once, not entry by entry. A
  check is refused if a page that it has read fails when it's read again.
- The table has one vote, and so has each copy that knows the disputed column. An index that has a
  row twice votes on both sides. A summary names no record, so one that ties with its table alone is
  rebuilt, and only the report keeps what it said.
- A range that's marked or held has no vote, and nor have a settled row's entries until they're
  rebuilt. An index can't say that there's no such row if the entry could be in such a range. But an
  index's differences there do vote if nobody has ruled on them.
- Summaries can outvote the table with no index, if they're off by the same amount. One that groups by
  a column of numbers knows its total too, and so votes with, or against, one that sums it. Those whose
  groups are off by amounts that cancel out, as after a lost transfer, vote together too, and only a copy
  that also knows their groups can vote against them. Every row in the groups where they cross is then
  held, or the whole table if rows are lost or none is there.
- A table is *confirmed* if only people have changed it since it was made or last checked. But a check
  doesn't confirm a table that wasn't already, while a copy's page that it couldn't read is still marked.
  Summaries vote differently while a table isn't confirmed:
  - A marked group can vote against the table, though never for it, if no check has blamed the group or
    the votes are being taken again for a page that reads again. Where no index names the row, it can't
    while a settled row waits for repair, nor as a rule once the unconfirmed table has been written to.
  - No summary votes for the table against an index that has a bad page or a range that waits for a
    check, since wrong rows can cancel out in it. Nor does one against any index, if the table was
    written to meanwhile, until a check has read every page. A tie then holds the row, even one that a
    person deleted while it was wrong.
- While a table has a bad page, its summaries aren't compared, index entries for that page's rows are
  neither judged nor removed, a check clears no mark, and only single index entries are rebuilt.
- If a check didn't hear everyone, none of that table's copies is rebuilt until a later one has voted
  again on every difference, apart from those of settled rows. That happens in two cases:
  - It found a bad page in a table that has a summary. The first check that finds none votes again.
  - It couldn't read a copy's page of an unconfirmed table, and the page reads again. `repair` says so and
    exits 1, and the next check votes again if that copy differs from the table.

### Holds and repairs
- A hold covers the row and all that's derived from it. Each check widens it to wherever the row has
  moved. It takes in the whole of an index or a summary if no sound copy says where the row belongs there.
- A hold on a whole table is settled only by `trust --all`. `trust` is refused if a row that it would
  settle belongs in a bad page.
- If a settled row changes by itself before its entries are rebuilt, or its page goes bad, the next check
  or repair step holds it again, with the whole of every index and summary. The same goes for a whole
  table that was settled, which a write may also hold again.
- `repair` acts on the last check's findings, and doesn't vote again. In an index page that passes its
  checks, it changes only the entries of settled rows, and those that a check blamed, if the entry and
  its row are as they were then. Any other damage that a write or a repair runs into is avoided at
  once, but rebuilt only after the next check. So is an index's damage that has gone by itself.
- When `repair` finds that a row has changed, appeared or vanished by itself, it says so and exits 1. A
  person's write of sound rows doesn't hold it up, and one of a wrong row doesn't spare the check.
- `restore` refuses rows that aren't exactly what the bad page had, unless it's given
  `--allow-changes`. It ends with a check, and has that check's exit code.

### Queries and writes
- A query never changes the database. It goes around a bad page that it runs into, with a warning,
  and is refused if a row doesn't bear out its index entry.
- A write to a bad table page is refused. Damage to a copy stops a write only by leaving an update's
  row in doubt.
- A new index or summary copies the table as it is, and so sides with it. None can be made while the
  table has a hold or a row that a check would hold, or if any page of the table or its copies is bad.
- Besides the rows that README.md lists, an update refuses one that's in a page known to be bad, a held
  one that the table has lost, and one that an index differs on while a bad table page keeps the summaries
  from voting. It keeps nothing that its comparison finds, and when it skips that, no damage to a copy stops it.
- An update's bad request is refused before its damage, and names the lowest key that has no row. A
  `--set` value that isn't UTF-8 is a bad request too.

### Disposals
- `dispose` needs at least one `--where`, and `--record-in` needs `--approved`. A table with no index
  has no column in one, not even its key. A bad request or a bad list is refused before the check.
- A condition's operator is the longest that fits, and nothing is trimmed: `a<=1` never compares with
  `=1`, and `owner==x` compares with `=x`. One whose operator is `<>`, or that isn't UTF-8, is a bad request.
- With `--unless` on its own table, a row can keep itself, and so can a row that the same command destroys.
- If a table page fails after a disposal's check has passed, the disposal is refused and nothing is
  kept. If an index's or a summary's does, it goes on, as any write would.
- A register is an ordinary table, which `put` and `delete` can change. A listed row that's already
  gone isn't recorded in it.

### Databases from older builds
- One that has only `catalog` gets its second file at its next change, with no warning.
- If its build didn't keep track of who changes a table, the table isn't confirmed, and its bad pages and
  groups aren't rebuilt, until its next check.
- If an older build left `.unfinished`, the command that was cut off has happened.
