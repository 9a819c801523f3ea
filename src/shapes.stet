// Says what an index should hold, given its table's rows. A row here is a list of its cells.
import ./cells
import ./pages { Entry }

// An index has an entry for each row. Its key is the row's cell in `column` and then the row's key,
// and its value is the row's cells in the `others`.
pub data Shape { column: Int, others: List<Int> }

// The table's columns that an index entry's cells come from, in order.
pub fn Shape.entry_columns(self) -> List<Int> { [@column, 0] + @others }

pub fn Shape.write_index_key(self, row: [[u8]], edit key: List<u8>) {
  key.clear()
  key.extend(row[@column])
  key.extend(row[0])
}

pub fn Shape.index_entry(self, row: [[u8]]) -> Entry {
  Entry { key: concat([row[@column], row[0]]), value: cells_in(row, @others) }
}

pub fn cells_in(row: [[u8]], columns: [Int]) -> List<u8> {
  var out = List<u8>()
  for column in columns { out.extend(row[column]) }
  out
}

// Returns the key of the row that an index entry stands for.
pub fn row_key_of(index_key: [u8]) -> [u8] { cells.cut(index_key).1 }
