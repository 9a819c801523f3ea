// Remembers what the table said when a person settled a hold, until the derived copies are rebuilt.
//
// Those copies have no vote on a settled row, and are rebuilt from the table. But the person spoke
// only for the row as it was then, so if it changes by itself, it's held again.
import ./catalog { Hold, Table }
import ./failure { Failure }
import ./marks
import ./pages
import ./run_writer { Edit }
import ./runs { RunReader }
import ./spans { Span, SpanSet }
import ./tallies { Tally }

// Settles the holds on these rows as the table has them. Returns how many there were.
pub fn trust(folder: Path, edit source: Table, is_trusted: fn(Span) -> Bool) -> Int {
  settled = marks.settle(edit source, is_trusted)
  var reader = source.rows.open(folder)
  for rows in settled {
    source.settled[rows] = checksum_of_rows(edit reader, rows) else fail Failure.damaged(
      "a page of {source.name} fails its checks, so {rows.description()} can't be trusted"
    )
  }

  settled.size
}

// Settles the holds on the rows that a person is writing, and keeps earlier settlements in step.
// The edits are in order, and `old_values` has what the table had for each.
pub fn write(edit source: Table, edits: [Edit], old_values: [List<u8>?]) {
  settled = marks.settle(edit source, rows => rows.only_key() is some(key) and has_edit(edits, key))
  for rows in settled { source.settled[rows] = 0 }
  if source.settled.is_empty() { return }
  for at, one in edits {
    if edit source.settled.get(Span.point(one.key)) is some(checksum) {
      checksum = tallies.checksum_of(one.key, one.value)
    }

    if edit source.settled.get(Span.everything()) is some(checksum) {
      checksum = tallies.after_edit(checksum, one, old_values[at])
    }
  }
}

fn has_edit(edits: [Edit], key: [u8]) -> Bool {
  edits.get(edits.partition_point(one => one.key.less(key))) is some(found) and found.key == key
}

// Holds the rows that no longer read as they were settled. This comes before every check and every
// repair step.
pub fn review(folder: Path, edit source: Table) {
  claim identical(source.rows, old source.rows)
  claim every hold in old source.holds {
    any kept in source.holds { kept.rows == hold.rows }
  }

  if source.derived.all(derived => derived.marks.is_empty()) { source.settled.clear() }
  if source.settled.is_empty() { return }
  var reader = source.rows.open(folder), changed = Set<Span>()
  for rows, checksum in source.settled {
    if checksum_of_rows(edit reader, rows) != checksum { changed.add(rows) }
  }

  if changed.is_empty() { return }
  source.settled.retain((rows, _) => not changed.has(rows))
  source.holds.retain(hold => not changed.has(hold.rows))

  // No copy can be relied on to say where such a row belongs.
  for rows in changed {
    source.holds.push(Hold { rows, vote: none, entries: source.whole_copies() })
  }
}

// Adds up the checksums of the rows. Returns none if any of them could be in a bad page.
fn checksum_of_rows(edit reader: RunReader, rows: Span) -> u64? {
  claim if succeeds and result is not none {
    (every RunReader.get(_, _) returned found { found is not :unreadable(_) })
      and every RunReader.scan(_, _, _) returned bad { bad.is_empty() }
  }

  if rows.only_key() is some(key) {
    return match reader.get(key) {
      :found(value) => pages.entry_checksum(key, value)
      :absent => 0
      :unreadable(_) => none
    }
  }

  var tally = Tally {}
  unreadable = reader.scan(SpanSet.of([rows]), (key, value) => tally.add(key, value))
  if unreadable.is_empty() { tally.checksum } else { none }
}
