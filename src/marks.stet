// Keeps what's known to be damaged in the catalog, so that queries avoid it until it's repaired.
import ./catalog { Derived, Hold, Mark, Table }
import ./differences { Difference }
import ./pages { Entry }
import ./spans { Span, SpanSet }
import ./survey { Survey }
import ./warrants
import ./weigh { Judgement }

// A range with more differences than this is marked in stretches of this many, and not key by key,
// which keeps the catalog small when a whole index is wrong.
const stretch_size = 64

// Replaces the table's marks with what a check has found.
pub fn record(edit source: Table, found: Survey, judgement: Judgement) {
  is_table_whole = found.unreadable.is_empty()
  source.unreadable = found.unreadable
  source.holds = judgement.holds
  for at, edit derived in source.derived {
    var fresh = found.copies[at].unreadable.map(range => {
      Mark { keys: derived.run.pages[range.page].keys, size: range.size }
    })

    for range in found.copies[at].mismatched {
      at_fault = range.filter(difference => not judgement.held_keys[at].has(difference.key))
      fresh.append(marks_for(at_fault, is_table_whole))
    }

    // A check that couldn't read some rows can't clear anything, since they may be what it lacks.
    if not is_table_whole {
      marked = Set.of(fresh.map(mark => mark.keys))
      fresh.append(derived.marks.filter(mark => not marked.has(mark.keys)))
    }

    derived.marks = fresh
  }
}

// A stretch can be rebuilt only from the whole table, while one index entry needs just its row.
fn marks_for(range: [Difference], is_table_whole: Bool) -> List<Mark> {
  size = if is_table_whole and range.size > stretch_size { stretch_size } else { 1 }
  range.chunks(size).map(stretch => Mark {
    keys: span_of(stretch),
    size: stretch.size,
    faults: stretch.map(warrants.fingerprint_of),
  })
}

fn span_of(stretch: [Difference]) -> Span {
  Span { low: stretch[0].key, high: Span.point(stretch[stretch.size - 1].key).high }
}

// Returns ranges that take in all of these differences, which are in order.
pub fn ranges_of(found: [Difference]) -> List<Span> {
  marks_for(found, true).map(mark => mark.keys)
}

// Marks ranges of a derived copy that were found to be wrong outside a check.
pub fn add_unexamined(edit source: Table, at: Int, ranges: [Span]) {
  if ranges.is_empty() { return }
  known = source.suspect_keys(at)
  for keys in Set.of(ranges) {
    if not known.covers(keys) {
      source.derived[at].marks.push(Mark { keys, size: 0, is_examined: false })
    }
  }
}

// Withdraws the blame from index entries that a person's write has just made right. If the table
// were to lose that write, they'd look like the faults that they once were.
pub fn pardon(edit index: Derived, written: [Entry]) {
  blamed = SpanSet.of(index.marks.map(mark => mark.keys))
  var pardoned = Set<u64>()
  for entry in written {
    if not blamed.has(entry.key) { continue }
    pardoned.add(warrants.fingerprint(:extra, entry.key, entry.value))
    pardoned.add(warrants.fingerprint(:altered, entry.key, entry.value))
  }

  for edit mark in index.marks { mark.faults.retain(fault => not pardoned.has(fault)) }
}

// Ends the holds on these rows, since a person has said what the table should have. Whatever the
// derived copies say about them is then at fault, and will be rebuilt. Returns how many it ended.
pub fn settle(edit source: Table, is_settled: fn(Span) -> Bool) -> Int {
  var kept = List<Hold>(), released = Map<(Int, Span), List<Span>>()
  for hold in source.holds {
    if is_settled(hold.rows) {
      for entry in hold.entries { released.get_or_insert(entry, []).push(hold.rows) }
    } else {
      kept.push(hold)
    }
  }

  for (at, keys), rows in released {
    edit derived = source.derived[at]
    settled_rows = if derived.shape.role is :index { rows } else { [] }
    derived.marks.push(Mark { keys, size: 1, settled_rows })
  }

  count = source.holds.size - kept.size
  source.holds = kept
  count
}
