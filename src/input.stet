// Turns what the user gives, as arguments or as CSV, into columns, cells and entries.
import csv
import system
import ./catalog { Column, Name }
import ./cells { Kind }
import ./failure { Failure }
import ./pages { Entry }

// Reads a definition such as `year:int`.
pub fn parse_column(definition: Str) -> Column {
  column_of(definition) else fail Failure.invalid("{definition} isn't NAME:int or NAME:text")
}

fn column_of(definition: Str) -> Column? {
  (name, kind) = definition.cut(':')
  Column { name: try Name.of(copy name), kind: try Kind.from_name(try kind) }
}

pub fn cell(column: Column, text: Str) -> List<u8> {
  value = cells.parse(column.kind, text)
    else fail Failure.invalid("{column.name} has to be a 64-bit whole number, and isn't: {text}")
  cells.encode(value)
}

// Returns an argument as it was typed, or none if that isn't UTF-8. Some bytes arrive escaped.
pub fn as_typed(argument: Str) -> Text? { system.raw_name_bytes(argument).into_text() }

// Returns the keys in order, each once.
pub fn keys(column: Column, texts: [Text]) -> List<List<u8>> {
  var encoded = texts.map(text => cell(column, text)).sorted()
  encoded.dedup()
  encoded
}

// Reads CSV whose header names each of the columns, in any order. Returns the rows in order.
pub fn rows(file: [u8], columns: [Column]) -> List<Entry> {
  text = file.utf8() else fail Failure.invalid("the input isn't UTF-8")
  var found = unsorted_rows(text, columns) catch csv.ParseError(error) {
    fail Failure.invalid("{error}")
  }

  found.sort_by(entry => entry.key[..])
  for at in 1..found.size {
    if found[at - 1].key == found[at].key {
      fail Failure.invalid("the input has the key {cells.key_text(found[at].key)} twice")
    }
  }

  found
}

fn unsorted_rows(text: Str, columns: [Column]) -> List<Entry> {
  var reader = csv.named_reader(text, ',')
  positions = columns.filter_map(column => reader.names.find(column.name))
  if positions.size != columns.size or reader.names.size != columns.size {
    fail Failure.invalid("the header has to name {columns.map(column => column.name).join(", ")}")
  }

  var found = List<Entry>()
  while reader.next() {
    var entry = Entry { key: [], value: [] }
    for at, column in columns {
      encoded = cell(column, reader.row[positions[at]]) catch Failure(:invalid(message)) {
        fail Failure.invalid("line {reader.line}: {message}")
      }

      if at == 0 { entry.key.extend(encoded) } else { entry.value.extend(encoded) }
    }

    found.push(entry)
  }

  found
}
