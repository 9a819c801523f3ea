// Runs each command, and prints its answer.
import csv
import io
import ./arguments { Command, Find }
import ./catalog { Catalog, Column, Name }
import ./cells { Kind }
import ./database
import ./failure { Failure }
import ./input
import ./queries
import ./run_writer { Edit }
import ./spans { Span }
import ./status
import ./writes

// Returns the exit code.
pub fn run(folder: Path, command: Command) -> u8 {
  match command {
    :init(options) => database.create(folder, Catalog { page_size: options.page_size })
    :create_table(name, columns) => create_table(folder, name, columns)
    :put(name, file) => put(folder, name, io.reader_or_stdin(file.path()).read_all())
    :delete(name, keys) => delete(folder, name, keys)
    :find(name, options) => find(folder, name, options)
    :status => print_lines(database.read(folder, current => status.lines(current)))
  }

  0
}

fn print_lines(lines: [Text]) {
  for line in lines { Console.print(line) }
}

fn create_table(folder: Path, name: Name, definitions: [Text]) {
  columns = definitions.map(definition => {
    parse_column(definition) else fail Failure.invalid("{definition} isn't NAME:int or NAME:text")
  })

  database.change(folder, (edit current, edit _writer) => current.add_table(name, columns))
}

fn parse_column(definition: Str) -> Column? {
  (name, kind) = definition.cut(':')
  Column { name: try Name.of(copy name), kind: try Kind.from_name(try kind) }
}

fn put(folder: Path, name: Str, file: [u8]) {
  (given, replaced) = database.change(folder, (edit current, edit writer) => {
    edit source = current.tables[current.table_named(name)]
    var edits = List<Edit>()
    for row in take input.entries(file, source.columns, 1) {
      edits.push(Edit { key: row.key, value: row.value })
    }

    (edits.size, writes.write_rows(folder, edit writer, edit source, edits))
  })

  Console.print("{given - replaced} added, {replaced} replaced")
}

fn delete(folder: Path, name: Str, keys: [Text]) {
  deleted = database.change(folder, (edit current, edit writer) => {
    edit source = current.tables[current.table_named(name)]
    var encoded = keys.map(key => input.cell(source.columns[0], key)).sorted()
    encoded.dedup()
    writes.write_rows(folder, edit writer, edit source, encoded.map(key => Edit {
      key,
      value: none,
    }))
  })

  Console.print("{deleted} deleted")
}

fn find(folder: Path, name: Str, options: Find) {
  io.write_stdout(database.read(folder, current => {
    source = current.tables[current.table_named(name)]
    wanted = wanted_span(source.columns[0], options.equal_to, options.first, options.last)
    var out = ""
    add_csv_row(edit out, source.columns.map(column => column.name))
    for row in queries.find(folder, source, wanted) {
      add_csv_row(edit out, cells.split(row.key, row.value).map(cells.plain_text))
    }

    out
  }))
}

fn wanted_span(column: Column, equal_to: Text?, first: Text?, last: Text?) -> Span {
  Span.of_cells(
    (equal_to else first).map(text => input.cell(column, text)),
    (equal_to else last).map(text => input.cell(column, text)),
  )
}

fn add_csv_row(edit out: Text, row: [Text]) { csv.add_exact_row(edit out, row, ',', :lf) }
