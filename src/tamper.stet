// Damages one copy on purpose, behind the backs of the others, so that there's something to find.
// This only works in a database that was made for practice.
import io
import ./arguments { Tampering }
import ./catalog { Catalog, Column }
import ./failure { Failure }
import ./input
import ./run_writer { Change, Edit, RunWriter }
import ./runs { Run }
import ./spans { Span, SpanSet }

pub fn apply(
  folder: Path,
  edit writer: RunWriter,
  edit current: Catalog,
  name: Str,
  how: Tampering,
) {
  if not current.is_practice {
    fail Failure.invalid("only a database that was made by init --practice can be tampered with")
  }

  if current.derived_named(name) is some((table_at, at)) {
    edit source = current.tables[table_at]
    columns = source.columns_of(source.derived[at].shape)
    damage(folder, edit writer, edit source.derived[at].run, columns, how)
  } else {
    edit source = current.tables[current.table_named(name)]
    damage(folder, edit writer, edit source.rows, source.columns, how)
  }
}

fn damage(folder: Path, edit writer: RunWriter, edit run: Run, columns: [Column], how: Tampering) {
  key_size = run.layout.key.size
  change = match how {
    :set(values) => {
      if values.size != columns.size { fail_with_names("an entry has", columns) }
      key = cells_of(columns, values[..key_size])
      Change { edits: [Edit { key, value: cells_of(columns[key_size..], values[key_size..]) }] }
    }
    :drop(values) => {
      if values.size > key_size { fail_with_names("a key has", columns[..key_size]) }
      start = cells_of(columns, values)
      Change { edits: [], cleared: SpanSet.of([Span.of_cells(start, start)]) }
    }
    :rot(page) => return flip_bit(folder, run, page)
  }

  if not writer.apply(edit run, change).is_empty() {
    fail Failure.damaged("that page fails its checks already")
  }
}

fn fail_with_names(start: Str, columns: [Column]) -> never {
  fail Failure.invalid("{start} {columns.map(column => column.name).join(", ")}")
}

fn cells_of(columns: [Column], values: [Text]) -> List<u8> {
  var out = List<u8>()
  for at, value in values { out.extend(input.cell(columns[at], value)) }
  out
}

fn flip_bit(folder: Path, run: Run, page_number: Int) {
  if not 1 <= page_number <= run.pages.size or run.pages[page_number - 1].size == 0 {
    fail Failure.invalid("there's no page {page_number} with anything in it")
  }

  ref = run.pages[page_number - 1]
  at = ref.offset + ref.size / 2
  file = io.open_to_write("{folder}/{run.file_name}")
  byte = file.read_exact(at, 1) else fail Failure.damaged("that page is gone already")
  file.write_at(at, [byte[0] ^ 1])
  file.sync()
}
