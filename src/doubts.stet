// Refuses an update of a row that may be wrong.
//
// A write settles its row, and puts all of it in every derived copy, where it then outvotes or
// replaces what they said. But an update speaks only for the columns that it names.
import ./belief
import ./catalog { Table }
import ./cells
import ./check { Assessment }
import ./failure { Failure, fail_row_in_bad_page }
import ./spans { Span, SpanSet, is_in, is_within }
import ./survey { Survey }
import ./weigh

// Fails if any of these rows is held, or would be by a check, or might be by one that could read
// every page of the copies. What it finds isn't kept.
pub fn rule_out(folder: Path, source: Table, keys: [List<u8>]) {
  claim never uses files except [files.read]
  claim if succeeds {
    every key in keys { not source.is_row_damaged(key) }
  }

  claim if succeeds and not belief.needs_no_comparison(source) {
    last survey.of_table(_, scanned, _) returned found
      and identical(scanned.rows, source.rows)
      and last weigh.judge(_, _, weighed) returned judged
      and identical(weighed, found)
      and (source.seal?.rows == found.checksum
        or every one in found.copies { one.unreadable.is_empty() })
      and every key in keys {
        not is_in(key, found.unreadable)
          and every hold in judged.holds { not is_within(key, hold.rows) }
      }
  }

  refuse_known(source, keys)
  if belief.needs_no_comparison(source) { return }

  var reviewed = copy source
  Assessment { found, judgement } = check.assess(folder, edit reviewed, check.default_batch, :go_on)
  held = judgement.holds.map(hold => hold.rows)
  doubted = SpanSet.of(held + unjudged_rows(source, found))
  for key in keys {
    if doubted.has(key) {
      fail Failure.damaged(
        "{source.name} may be wrong about row {cells.quoted_text(key)}; run check"
      )
    }
  }

  if not belief.is_confirmed(source, found) and found.unread_copy(source) is some(name) {
    fail Failure.damaged(
      "a page of {name} fails its checks, and may know of a wrong row; run check and repair"
    )
  }
}

// The rows in bad pages, and those that an index differs on while the summaries can't vote.
fn unjudged_rows(source: Table, found: Survey) -> List<Span> {
  var rows = found.unreadable
  if found.copies.all(one => one.is_compared) { return rows }
  for at, derived in source.derived {
    for range in found.copies[at].by_page {
      rows.append(range.map(difference => derived.shape.rows_behind(Span.point(difference.key))))
    }
  }

  rows
}

fn refuse_known(source: Table, keys: [List<u8>]) {
  suspect = source.suspect_rows()
  for key in keys {
    if suspect.has(key) { fail_held_or_unreadable(source, key) }
  }
}

pub fn fail_held_or_unreadable(source: Table, key: [u8]) -> never {
  if not source.holds.any(hold => hold.rows.has(key)) { fail_row_in_bad_page(source.name, key) }
  fail Failure.damaged("row {cells.quoted_text(key)} of {source.name} is held until it's settled")
}
