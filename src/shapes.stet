// Says what an index or a summary should hold, given its table's rows. A row here is a list of its
// cells.
import ./cells
import ./pages { Entry }
import ./spans { Span }

// An index has an entry for each row. Its key is the row's cell in `column` and then the row's key,
// and its value is the row's cells in the `others`.
//
// A summary has an entry for each group of rows with the same cell in `column`, which is its key.
// Its value is the group's measures: how many rows it has, and their total in each of the `others`.
pub data Shape { role: Role, column: Int, others: List<Int> }

pub type Role = index | summary

// The number of cells in an entry's key.
pub fn Shape.key_size(self) -> Int {
  if @role is :index { 2 } else { 1 }
}

// The table's columns that an index entry's cells come from, in order.
pub fn Shape.entry_columns(self) -> List<Int> { [@column, 0] + @others }

pub fn Shape.write_index_key(self, row: [[u8]], edit key: List<u8>) {
  key.clear()
  key.extend(row[@column])
  key.extend(row[0])
}

pub fn Shape.index_entry(self, row: [[u8]]) -> Entry {
  Entry { key: concat([row[@column], row[0]]), value: cells_in(row, @others) }
}

pub fn cells_in(row: [[u8]], columns: [Int]) -> List<u8> {
  var out = List<u8>()
  for column in columns { out.extend(row[column]) }
  out
}

// Returns the key of the row that an index entry stands for.
pub fn row_key_of(index_key: [u8]) -> [u8] { cells.cut(index_key).1 }

// One index entry comes from one row, but any row could belong in a wider range or in a group.
pub fn Shape.rows_behind(self, keys: Span) -> Span {
  if @role is :index and keys.only_key() is some(key) { return Span.point(row_key_of(key)) }
  Span.everything()
}

// Adds one row to the measures of its group.
pub fn Shape.add_measures(self, row: [[u8]], edit measures: [i128]) {
  measures[0] += 1
  for at, column in @others { measures[at + 1] += cells.decode_int(row[column]) }
}

// Reads the value of a summary's entry. A group that has no entry measures zero.
pub fn Shape.measures_of(self, value: List<u8>?) -> List<i128> {
  stored = value else return List.filled(@others.size + 1, i128(0))
  cells.split([], stored).map(cells.decode_int)
}

pub fn value_of_measures(measures: [i128]) -> List<u8> {
  var value = List<u8>()
  for measure in measures { cells.add_int(edit value, measure) }
  value
}
