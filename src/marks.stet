// Keeps what's known to be damaged in the catalog, so that queries avoid it until it's repaired.
import ./belief
import ./catalog { Derived, Hold, Mark, Table, is_held, is_marked }
import ./differences { Difference }
import ./pages
import ./run_writer { Edit }
import ./runs { Run }
import ./shapes { Role }
import ./spans { Span, SpanSet, is_in, is_within }
import ./survey { CopySurvey, Range, Survey }
import ./warrants
import ./weigh { Judgement }

// A range with more differences than this is marked in stretches of this many, and not key by key,
// which keeps the catalog small when a whole index is wrong.
const stretch_size = 64

// Whether queries avoid each bad page and each difference that a check has found.
pub spec fn avoids_all(source: Table, found: Survey) -> Bool {
  (every key: List<u8> {
    if is_in(key, found.unreadable) { source.is_row_damaged(key) }
  })
    and source.derived.size == found.copies.size
    and every at, one in found.copies {
      has_bad_pages(source.derived[at].marks, source.derived[at].run, one.unreadable)
        and every range in one.by_page {
          every difference in range { source.is_entry_damaged(at, difference.key) }
        }
    }
}

spec fn has_bad_pages(marks: [Mark], run: Run, bad: [Range]) -> Bool {
  every range in bad {
    any mark in marks { run.pages.get(range.page)?.keys == mark.keys }
  }
}

// Replaces the table's marks with what a check has found.
pub fn record(edit source: Table, found: Survey, judgement: Judgement) {
  require found.copies.size == source.derived.size
  claim avoids_all(source, found) and identical(source.holds, judgement.holds)

  // A check that couldn't read some rows can't clear anything, since they may be what it lacks.
  claim found.unreadable.is_empty() or every at in 0..source.derived.size {
    keeps_marked(source.derived[at].marks, (old source).derived[at].marks)
  }

  // It's on record if a bad page kept a summary out of the votes.
  claim belief.lacks_summary_votes(source)
    == (not found.unreadable.is_empty()
      and any one in source.derived { one.shape.role is :summary })

  // A new mark lets a repair change only differences that were found, and aren't held.
  claim every at in 0..source.derived.size {
    every mark in source.derived[at].marks {
      (old source).derived[at].marks.has(mark)
        or blames_unheld(mark, found.copies[at].by_page, judgement.holds, at)
    }
  }

  is_table_whole = found.unreadable.is_empty()
  is_table_confirmed = belief.is_confirmed(source, found)
  belief.record_check(edit source, found)
  source.holds = judgement.holds
  for at in 0..found.copies.size {
    source.derived[at].marks = marks_of_copy(
      source.derived[at],
      found.copies[at],
      source.holds,
      at,
      is_table_whole,
      is_table_confirmed,
    )
  }
}

spec fn keeps_marked(marks: [Mark], before: [Mark]) -> Bool {
  every earlier in before {
    any mark in marks { mark.keys == earlier.keys }
  }
}

fn marks_of_copy(
  derived: Derived,
  found: CopySurvey,
  holds: [Hold],
  at: Int,
  is_table_whole: Bool,
  is_table_confirmed: Bool,
) -> List<Mark> {
  claim has_bad_pages(result, derived.run, found.unreadable)
  claim every range in found.by_page { are_marked_or_held(range, result, holds, at) }
  claim is_table_whole or keeps_marked(result, derived.marks)
  claim every mark in result {
    derived.marks.has(mark) or blames_unheld(mark, found.by_page, holds, at)
  }

  held = catalog.held_keys(holds, at)
  var fresh = found.unreadable.map(range => {
    keys = derived.run.pages[range.page].keys
    Mark.of_bad_page(keys, range.size, is_table_confirmed)
  })

  for range in found.by_page {
    at_fault = range.filter(difference => not held.has(difference.key))
    fresh.append(marks_for(at_fault, is_table_whole))
  }

  if is_table_whole { return fresh }
  marked = Set.of(fresh.map(mark => mark.keys))
  fresh + derived.marks.filter(mark => not marked.has(mark.keys))
}

spec fn blames_unheld(mark: Mark, by_page: [List<Difference>], holds: [Hold], at: Int) -> Bool {
  not mark.is_settled and mark.settled_rows.is_empty() and every fault in mark.blamed {
    any range in by_page {
      any one in range {
        warrants.fingerprint_of(one) == fault and not is_held(one.key, holds, at)
      }
    }
  }
}

spec fn blames_only(mark: Mark, range: [Difference]) -> Bool {
  not mark.is_settled and mark.settled_rows.is_empty() and every fault in mark.blamed {
    any one in range { warrants.fingerprint_of(one) == fault }
  }
}

spec fn are_marked_or_held(range: [Difference], marks: [Mark], holds: [Hold], at: Int) -> Bool {
  every difference in range {
    is_held(difference.key, holds, at) or is_marked(difference.key, marks)
  }
}

// A stretch can be rebuilt only from the whole table, while one index entry needs just its row.
fn marks_for(range: [Difference], is_table_whole: Bool) -> List<Mark> {
  claim every difference in range { is_marked(difference.key, result) }
  claim every mark in result { blames_only(mark, range) }

  size = if is_table_whole and range.size > stretch_size { stretch_size } else { 1 }
  var made = List<Mark>(), start = 0
  while start < range.size {
    end = min(start + size, range.size)
    made.push(mark_for(range[start..end]))
    start = end
  }

  made
}

fn mark_for(stretch: [Difference]) -> Mark {
  require not stretch.is_empty()
  claim every difference in stretch { is_within(difference.key, result.keys) }
  claim blames_only(result, stretch)

  first = stretch.min_by(one => one.key[..]) else never
  last = stretch.max_by(one => one.key[..]) else never
  keys = Span { low: first.key, high: Span.point(last.key).high }
  Mark.of_differences(keys, stretch.map(warrants.fingerprint_of))
}

pub fn ranges_of(found: [Difference]) -> List<Span> {
  claim every difference in found { is_in(difference.key, result) }

  marks_for(found, true).map(mark => mark.keys)
}

// Marks ranges of a derived copy that were found to be wrong outside a check.
pub fn add_unexamined(edit source: Table, at: Int, ranges: [Span]) {
  require 0 <= at < source.derived.size
  claim source.derived.size == old source.derived.size
  claim every key: List<u8> {
    if is_in(key, ranges) or (old source).is_entry_damaged(at, key) {
      source.is_entry_damaged(at, key)
    }
  }

  if ranges.is_empty() { return }
  known = source.suspect_keys(at)
  var added = List<Mark>()
  distinct = Set.of(ranges)
  for keys in distinct {
    invariant every span in ranges {
      _rest.has(span) or known.covers(span) or any mark in added { mark.keys == span }
    }

    if not known.covers(keys) { added.push(Mark.unexamined(keys)) }
  }

  prove every key: List<u8> {
    if is_in(key, ranges) { is_in(key, known.spans) or is_marked(key, added) }
  }

  source.derived[at].marks.append(added)
}

// Removes the marks of a derived copy that are within `rebuilt`, and marks what was `left` wrong.
pub fn clear(edit source: Table, at: Int, rebuilt: SpanSet, left: [Span]) {
  require 0 <= at < source.derived.size
  claim source.derived.size == old source.derived.size
  claim every key: List<u8> {
    if is_in(key, left)
        or ((old source).is_entry_damaged(at, key) and not is_in(key, rebuilt.spans)) {
      source.is_entry_damaged(at, key)
    }
  }

  source.derived[at].marks.retain(mark => not rebuilt.covers(mark.keys))
  add_unexamined(edit source, at, left)
}

// Makes every mark wait for another check.
pub fn suspend_all(edit source: Table) {
  for edit derived in source.derived {
    for edit mark in derived.marks { mark.suspend() }
  }
}

// Withdraws the blame from the entries that a person's write has just made right. If the table
// were to lose that write, they'd look like the faults that they once were.
pub fn pardon(edit derived: Derived, edits: [Edit]) {
  if derived.marks.is_empty() { return }
  written = Set.of(edits.map(one => pages.checksum(one.key)))
  for edit mark in derived.marks { mark.pardon(written) }
}

// Ends the holds on these rows, since a person has said what the table should have. Whatever the
// derived copies say about them is then at fault, and will be rebuilt. Returns their rows.
pub fn settle(edit source: Table, is_settled: fn(Span) -> Bool) -> List<Span> {
  // Queries go on avoiding the rows' entries until those are rebuilt.
  claim source.derived.size == old source.derived.size and every at in 0..source.derived.size {
    every key: List<u8> {
      if (old source).is_entry_damaged(at, key) { source.is_entry_damaged(at, key) }
    }
  }

  var kept = List<Hold>(), ended = List<Hold>()
  spec before = source.holds
  all = replace(edit source.holds, [])
  for done, hold in take all {
    invariant every one in before[..done] { kept.has(one) or ended.has(one) }

    if is_settled(hold.rows) { ended.push(hold) } else { kept.push(hold) }
  }

  source.holds = kept
  for at in 0..source.derived.size {
    invariant every other in 0..source.derived.size {
      every key: List<u8> {
        if is_marked(key, (old source).derived[other].marks)
            or (other < at and is_held(key, ended, other)) {
          is_marked(key, source.derived[other].marks)
        }
      }
    }

    source.derived[at].marks.append(marks_of_settled(ended, at, source.derived[at].shape.role))
  }

  ended.map(hold => hold.rows)
}

// Returns the marks that take the place of these holds in the derived copy at one position.
fn marks_of_settled(ended: [Hold], at: Int, role: Role) -> List<Mark> {
  claim every key: List<u8> {
    if is_held(key, ended, at) { is_marked(key, result) }
  }

  var rows_by_keys = Map<Span, List<Span>>()
  for done, hold in ended {
    invariant every one in ended[..done] {
      every entry in one.entries { entry.0 != at or rows_by_keys.has(entry.1) }
    }

    for position, (derived, keys) in hold.entries {
      invariant every entry in hold.entries[..position] {
        entry.0 != at or rows_by_keys.has(entry.1)
      }

      if derived != at { continue }

      // One index entry is the held row's own, but a wider range has other rows' entries too.
      edit rows = rows_by_keys.get_or_insert(keys, [])
      if role is :index and keys.only_key() is none { rows.push(hold.rows) }
    }
  }

  rows_by_keys.map((keys, rows) => Mark.of_settled(keys, rows))
}
