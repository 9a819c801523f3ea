// Changes a table's rows at the user's request.
import ./catalog { Table }
import ./cells
import ./failure { Failure }
import ./run_writer { Change, Edit, RunWriter }

// Sets or removes rows. The edits are in order, with no key twice. Returns how many of the rows
// were there before.
pub fn write_rows(
  folder: Path,
  edit writer: RunWriter,
  edit source: Table,
  take edits: List<Edit>,
) -> Int {
  old_values = current_values(folder, source, edits)
  skipped = writer.apply(edit source.rows, Change { edits })
  if not skipped.is_empty() {
    fail Failure.damaged("a page of {source.name} has just failed")
  }

  old_values.count(value => value is not none)
}

fn current_values(folder: Path, source: Table, edits: [Edit]) -> List<List<u8>?> {
  var reader = source.rows.open(folder)
  edits.map(one => match take reader.get(one.key) {
    :found(value) => some(value)
    :absent => none
    :unreadable(_) => fail Failure.damaged(
      "row {cells.quoted_text(one.key)} belongs in a page of {source.name} that fails its checks"
    )
  })
}
