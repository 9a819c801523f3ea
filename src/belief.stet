// Says whether a table can be believed. Its pages' checksums don't say so, since a lost write can
// leave a wrong row in a sound page.
//
// A table is *confirmed* if two things hold:
// - Its rows are those that the last check judged, or that people have written since. The table's
//   seal shows that.
// - That check didn't miss a page of a copy that may know better.
//
// Apart from that, the last check's *votes* may have lacked a witness: such a page, or else the
// summaries, which can't be compared while the table has a bad page. Repair then waits, and once
// the witness is back, a check holds a retrial.
//
// The facts behind all this are kept in the catalog's `Table` and `Mark`.
import ./catalog { Derived, Table }
import ./seals { Seal }
import ./spans { SpanSet }
import ./survey { Survey }

// Whether all the rows, which have just been read and add up to `checksum`, are those on record.
pub fn matches_seal(source: Table, checksum: u64) -> Bool { source.seal?.rows == checksum }

// Whether the table is confirmed, going by a survey that has just read it.
pub fn is_confirmed(source: Table, found: Survey) -> Bool {
  found.unreadable.is_empty()
    and matches_seal(source, found.checksum)
    and not has_missed_page(source)
}

// The same for a command that doesn't read the whole table, and goes by its pages' checksums.
fn is_confirmed_by_pages(source: Table) -> Bool {
  source.seal is some(seal) and seal.is_intact(source.rows) and not has_missed_page(source)
}

// Whether an update can take the rows as they are. That asks more than that the table is confirmed.
// It has to have been checked, and to have no mark, which may be of a range that had no vote then.
pub fn needs_no_comparison(source: Table) -> Bool {
  source.was_read_whole
    and is_confirmed_by_pages(source)
    and source.derived.all(one => one.marks.is_empty())
}

// The keys in the copy's pages that the last check couldn't read, and that may know of a wrong row.
pub fn missed_keys(derived: Derived) -> SpanSet {
  missed = derived.marks.filter(mark => mark.is_bad_page and not mark.was_table_confirmed)
  SpanSet.of(missed.map(mark => mark.keys))
}

pub fn has_missed_page(source: Table) -> Bool {
  source.derived.any(one => not missed_keys(one).is_empty())
}

// Whether a bad page of the table kept its summaries out of the last check's votes. `unreadable`
// alone doesn't say so, since a repair step adds the pages that go bad after the check. Nor does
// `was_read_whole`, which is also false before a table's first check.
pub fn lacks_summary_votes(source: Table) -> Bool {
  not source.unreadable.is_empty()
    and not source.was_read_whole
    and source.derived.any(one => one.shape.role is :summary)
}

pub type Standing =
  | confirmed
  | in_doubt          // A row may have gone wrong.
  | written_in_doubt  // And a person may have overwritten it, which leaves its copies out of step.

pub fn standing(source: Table, found: Survey) -> Standing {
  if is_confirmed(source, found) {
    :confirmed
  } else if source.was_written_in_doubt {
    :written_in_doubt
  } else {
    :in_doubt
  }
}

// Why a check takes the last one's votes again, which might have gone another way.
pub type Retrial =
  | page_is_back        // A missed page reads again, and its copy differs from the table.
  | summaries_are_back  // The table has no bad page now, so its summaries can be compared.

pub fn retrial(source: Table, found: Survey) -> Retrial? {
  for at, derived in source.derived {
    is_back = not missed_keys(derived).without(found.unread_keys(source, at)).is_empty()
    if is_back and found.copies[at].mismatched_count() > 0 { return :page_is_back }
  }

  if lacks_summary_votes(source) and found.unreadable.is_empty() {
    :summaries_are_back
  } else {
    none
  }
}

// Puts on record what a check has read. If that was every row, it seals them as they are.
pub fn record_check(edit source: Table, found: Survey) {
  is_whole = found.unreadable.is_empty()
  source.unreadable = found.unreadable
  source.was_read_whole = is_whole
  source.seal = if is_whole { Seal.of(source.rows, found.checksum) } else { none }
  if is_whole and found.unread_copy(source) is none { source.was_written_in_doubt = false }
}

// This comes before a person's write, which takes the old rows out of the summaries as the table
// has them, right or wrong.
pub fn record_write(edit source: Table) {
  if not is_confirmed_by_pages(source) { source.was_written_in_doubt = true }
}
