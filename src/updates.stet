// Sets some columns of rows that a table already has, and keeps the rest of each row.
import system
import ./catalog { Table }
import ./cells
import ./doubts
import ./failure { Failure }
import ./input
import ./pages { Entry }
import ./run_writer { Edit, RunWriter }
import ./writes

// The new cell for each column that's set, by the column's position.
pub type Assignments = Map<Int, List<u8>>

// Reads assignments such as `year=2040`.
pub fn parse_assignments(source: Table, texts: [Text]) -> Assignments {
  var assignments: Assignments = Map()
  for text in texts {
    (name, some(value)) = text.cut('=') else fail Failure.invalid("{text} isn't COLUMN=VALUE")
    column = source.column_named(name)
    if column == 0 {
      fail Failure.invalid("{name} is the key of {source.name}, and can't be set")
    }

    if assignments.has(column) { fail Failure.invalid("{name} is set twice") }

    // Some bytes of an argument arrive escaped, and mustn't be stored that way.
    typed = system.raw_name_bytes(value).into_text()
      else fail Failure.invalid("the value of {name} isn't UTF-8")
    assignments[column] = input.cell(source.columns[column], typed)
  }

  assignments
}

// The keys are in order, with none twice. Returns how many rows were updated.
pub fn apply(
  folder: Path,
  edit writer: RunWriter,
  edit source: Table,
  keys: [List<u8>],
  assignments: Assignments,
) -> Int {
  rows = stored_rows(folder, source, keys)
  keeps_some_column = assignments.size < source.columns.size - 1
  unheard = if keeps_some_column { doubts.rule_out(folder, source, keys) } else { [] }
  edits = rows.map(row => Edit { key: row.key, value: updated_value(row, assignments) })
  updated = writes.write_rows(folder, edit writer, edit source, edits)
  doubts.require_untouched(source, unheard)
  updated
}

// A key that's known to have no row is a bad request, whatever damage the others have.
fn stored_rows(folder: Path, source: Table, keys: [List<u8>]) -> List<Entry> {
  var reader = source.rows.open(folder)
  lookups = keys.map(key => reader.get(key))
  suspect = source.suspect_rows()
  for at, key in keys {
    if lookups[at] is :absent and not suspect.has(key) {
      fail Failure.invalid("{source.name} has no row {cells.quoted_text(key)}")
    }
  }

  List.filled_by(keys.size, at => match lookups[at] {
    :found(value) => Entry { key: keys[at], value }
    :absent => doubts.fail_suspect(source, keys[at])
    :unreadable(_) => writes.fail_unreadable(source, keys[at])
  })
}

fn updated_value(row: Entry, assignments: Assignments) -> List<u8> {
  stored = cells.split(row.key, row.value)
  var value = List<u8>()
  for column in 1..stored.size {
    if assignments.get(column) is some(cell) {
      value.extend(cell)
    } else {
      value.extend(stored[column])
    }
  }

  value
}
