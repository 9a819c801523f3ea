// Sets some columns of rows that a table already has, and keeps the rest of each row.
import ./catalog { Table }
import ./cells
import ./doubts
import ./failure { Failure, fail_row_in_bad_page }
import ./input
import ./pages { Entry }
import ./run_writer { Edit, RunWriter }
import ./runs { Run, RunReader }
import ./writes

// The new cell for each column that's set, by the column's position.
pub type Assignments = Map<Int, List<u8>>

// Reads assignments such as `year=2040`.
pub fn parse_assignments(source: Table, texts: [Text]) -> Assignments {
  claim if succeeds { result.size == texts.size and not result.has(0) }

  var assignments: Assignments = Map()
  for text in texts {
    (name, some(value)) = text.cut('=') else fail Failure.invalid("{text} isn't COLUMN=VALUE")
    column = source.column_named(name)
    if column == 0 {
      fail Failure.invalid("{name} is the key of {source.name}, and can't be set")
    }

    if assignments.has(column) { fail Failure.invalid("{name} is set twice") }

    typed = input.as_typed(value) else fail Failure.invalid("the value of {name} isn't UTF-8")
    assignments[column] = input.cell(source.columns[column], typed)
  }

  assignments
}

// The keys are in order, with none twice. Returns how many rows were updated.
pub fn apply(
  folder: Path,
  edit writer: RunWriter,
  edit source: Table,
  keys: [List<u8>],
  assignments: Assignments,
) -> Int {
  claim never uses files except [stored_rows, doubts.rule_out, writes.write_rows]
  claim writes.write_rows.calls.size <= 1 and if succeeds { writes.write_rows returned _ }

  // It writes each of the named rows and no other, and makes each from what the table had.
  claim before writes.write_rows(_, _, written, edits) {
    identical(written, old source)
      and last stored_rows(_, seen, _) returned rows
      and identical(seen, old source)
      and edits.size == keys.size
      and rows.size == keys.size
      and every at, one in edits {
        one.key == keys[at] and one.value == updated_value(rows[at], assignments)
      }
  }

  // Nothing is kept of a row that's in doubt.
  claim before writes.write_rows(_, _, _, _) {
    assignments.size >= (old source).columns.size - 1
      or any doubts.rule_out(_, seen, cleared) returned _ {
        identical(seen, old source) and cleared == keys
      }
  }

  rows = stored_rows(folder, source, keys)
  keeps_some_column = assignments.size < source.columns.size - 1
  if keeps_some_column { doubts.rule_out(folder, source, keys) }
  edits = rows.map(row => Edit { key: row.key, value: updated_value(row, assignments) })
  writes.write_rows(folder, edit writer, edit source, edits)
}

// A key that's known to have no row is a bad request, whatever damage the others have.
fn stored_rows(folder: Path, source: Table, keys: [List<u8>]) -> List<Entry> {
  claim never uses files except [Run.open, RunReader.get]
  claim before Run.open(run, _) { identical(run, source.rows) }
  claim if succeeds { result.map(row => row.key) == keys }

  // No row is made up.
  claim if succeeds {
    every row in result {
      any RunReader.get(_, key) returned found { key == row.key and found == :found(row.value) }
    }
  }

  var reader = source.rows.open(folder)
  lookups = keys.map(key => reader.get(key))
  suspect = source.suspect_rows()
  for at, key in keys {
    if lookups[at] is :absent and not suspect.has(key) {
      fail Failure.invalid("{source.name} has no row {cells.quoted_text(key)}")
    }
  }

  List.filled_by(keys.size, at => match lookups[at] {
    :found(value) => Entry { key: keys[at], value }
    :absent => doubts.fail_held_or_unreadable(source, keys[at])
    :unreadable(_) => fail_row_in_bad_page(source.name, keys[at])
  })
}

fn updated_value(row: Entry, assignments: Assignments) -> List<u8> {
  assigned(cells.split(row.key, row.value), assignments)[1..].flat_map(cell => copy cell)
}

fn assigned(row: [[u8]], assignments: Assignments) -> List<List<u8>> {
  // Each named column gets its new cell, and every other keeps its own.
  claim result.size == row.size
  claim every column, cell in assignments { result.get(column) == cell }
  claim every column, cell in row { assignments.has(column) or result[column] == cell }

  var changed: List<List<u8>> = row.map(cell => copy cell)
  for column, cell in assignments { changed[column] = cell }
  changed
}
