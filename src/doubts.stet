// Refuses an update of a row that may be wrong.
//
// A write settles its row, and puts all of it in every derived copy, where it then outvotes or
// replaces what they said. But an update speaks only for the columns that it names.
import ./arguments
import ./catalog { Table }
import ./cells
import ./failure { Failure }
import ./settlements
import ./spans { SpanSet }
import ./survey
import ./weigh
import ./writes

// Fails if any of these rows is held, or would be by a check. What it finds isn't kept.
pub fn rule_out(folder: Path, source: Table, keys: [List<u8>]) {
  refuse_known(source, keys)

  var reviewed = copy source
  settlements.review(folder, edit reviewed)
  surveyed = survey.of_table(folder, reviewed, arguments.check_batch)
  held = SpanSet.of(weigh.judge(folder, reviewed, surveyed).holds.map(hold => hold.rows))
  for key in keys {
    if held.has(key) {
      fail Failure.damaged(
        "{source.name} may be wrong about row {cells.quoted_text(key)}; run check"
      )
    }
  }
}

fn refuse_known(source: Table, keys: [List<u8>]) {
  suspect = source.suspect_rows()
  for key in keys {
    if suspect.has(key) { fail_suspect(source, key) }
  }
}

pub fn fail_suspect(source: Table, key: [u8]) -> never {
  if not source.holds.any(hold => hold.rows.has(key)) { writes.fail_unreadable(source, key) }
  fail Failure.damaged("row {cells.quoted_text(key)} of {source.name} is held until it's settled")
}
