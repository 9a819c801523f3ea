// The catalog describes a whole database: its tables, and where each of their pages is. Saving it
// is the one step that commits a change.
import bytes { Bytes }
import ./cells { Kind }
import ./failure { Failure }
import ./pages { Layout }
import ./runs { Run }
import ./seals { Seal }
import ./shapes { Shape }
import ./spans { Span, SpanSet, is_in }
import ./votes { Vote }
import ./warrants { Fingerprint }

// Names go into file names, so they have to be safe there, even on a disk that ignores case.
pub type Name = Text where is_name(it), "must be made of lower-case letters, digits and _"

fn is_name(text: Str) -> Bool {
  not text.is_empty() and text.bytes.all(byte => byte is 'a'..='z' | '0'..='9' | '_')
}

pub type PageSize = Int where 1 <= it <= 1 << 30

pub data Catalog {
  page_size: PageSize,
  is_practice: Bool = false,
  tables: List<Table> = [],
  generation: Size = 0,  // Counts the saves since it was first kept in two files.
}

Catalog is Bytes { is_saved = true }

pub data Column { name: Name, kind: Kind }

// The first column is the primary key. It's the key of a row's entry, and the rest are its value.
pub data Table {
  name: Name,
  columns: List<Column>,
  rows: Run,
  derived: List<Derived> = [],
  unreadable: List<Span> = [],  // The ranges of the pages that are known to fail their checks.
  holds: List<Hold> = [],
  settled: Map<Span, u64> = Map(),  // The checksum of the rows of each hold that was settled.

  // The facts from which belief.stet works out whether the rows can be believed.
  seal: Seal? = none,  // There's none if the last check missed a row, nor once it's broken.
  was_read_whole: Bool = false,  // Whether the last check is known to have found no bad page.

  // Whether a person may have overwritten a wrong row, since the last check that read every page.
  was_written_in_doubt: Bool = false,
}

// Whether each table has the pages that it had before.
pub spec fn has_same_rows(tables: [Table], before: [Table]) -> Bool {
  tables.size == before.size
    and every at in 0..tables.size { identical(tables[at].rows, before[at].rows) }
}

// Rows that may be wrong though their pages pass, and that only a person can settle.
pub data Hold {
  rows: Span,
  vote: Vote?,  // There was none if the rows are held for having changed since they were settled.
  entries: List<(Int, Span)>,  // Where the rows belong in the derived copy at each position.
}

// The entries of a hold whose rows could belong anywhere.
pub fn Table.whole_copies(self) -> List<(Int, Span)> {
  List.filled_by(@derived.size, at => (at, Span.everything()))
}

pub fn held_keys(holds: [Hold], derived: Int) -> SpanSet {
  claim every key: List<u8> { is_in(key, result.spans) == is_held(key, holds, derived) }

  SpanSet.of(
    holds.flat_map(hold => hold.entries.filter(entry => entry.0 == derived).map(entry => entry.1))
  )
}

// Whether this key of a derived copy is one where a held row belongs.
pub spec fn is_held(key: [u8], holds: [Hold], derived: Int) -> Bool {
  any hold in holds {
    any entry in hold.entries { entry.0 == derived and spans.is_within(key, entry.1) }
  }
}

// An index or a summary: a copy of some of what a table says, which can be derived from it again.
pub data Derived { name: Name, shape: Shape, run: Run, marks: List<Mark> = [] }

// A range of a derived copy that's known to be wrong, at least in part. Each mark has one cause,
// and only the fields of that cause are ever set. There's a function below to make each kind.
pub type Mark {
  pub readonly keys: Span,
  pub readonly size: Size,  // About how many entries there are to rebuild.

  // Whether it may be repaired without another check. A mark of any kind can lose this.
  pub readonly is_examined: Bool = true,

  // For a page that a check couldn't read, and so compared none of.
  pub readonly is_bad_page: Bool = false,
  pub readonly was_table_confirmed: Bool = false,  // If it was, the page knew of no wrong row.

  // For differences that a check blamed on the copy.
  pub readonly blamed: List<Fingerprint> = [],

  // For a hold that was settled: either all that's in the range, or just these rows in it.
  pub readonly is_settled: Bool = false,
  pub readonly settled_rows: List<Span> = [],
}

pub Mark is Bytes {
  was_table_confirmed as "was_needless"
  removed = ["faults"]
}

pub fn Mark.of_bad_page(keys: Span, size: Size, was_table_confirmed: Bool) -> Mark {
  Mark { keys, size, is_bad_page: true, was_table_confirmed }
}

pub fn Mark.of_differences(take keys: Span, take blamed: List<Fingerprint>) -> Mark {
  Mark { keys, size: blamed.size, blamed }
}

// With no `rows`, all that's in the range is settled.
pub fn Mark.of_settled(keys: Span, take rows: List<Span>) -> Mark {
  Mark { keys, size: 1, is_settled: rows.is_empty(), settled_rows: rows }
}

// For damage that a write or a repair has run into, which no check has seen.
pub fn Mark.unexamined(keys: Span) -> Mark { Mark { keys, size: 0, is_examined: false } }

// Makes it wait for another check.
pub fn Mark.suspend(edit self) { @is_examined = false }

// Withdraws the blame for the keys that have these checksums.
pub fn Mark.pardon(edit self, keys: Set<u64>) { @blamed.retain(fault => not keys.has(fault.key)) }

pub spec fn is_marked(key: [u8], marks: [Mark]) -> Bool {
  any mark in marks { spans.is_within(key, mark.keys) }
}

// Whether a row is in a page that's known to be bad, or is held.
pub spec fn Table.is_row_damaged(self, key: [u8]) -> Bool {
  is_in(key, @unreadable) or any hold in @holds { spans.is_within(key, hold.rows) }
}

// Whether a key of the derived copy at this position is marked or held.
pub spec fn Table.is_entry_damaged(self, at: Int, key: [u8]) -> Bool {
  is_held(key, @holds, at) or is_marked(key, @derived[at].marks)
}

// The keys of the rows that a query mustn't rely on.
pub fn Table.suspect_rows(self) -> SpanSet {
  claim every key: List<u8> { is_in(key, result.spans) == @is_row_damaged(key) }

  SpanSet.of(@unreadable + @holds.map(hold => hold.rows))
}

// The keys of a derived copy that a query mustn't rely on.
pub fn Table.suspect_keys(self, at: Int) -> SpanSet {
  require 0 <= at < @derived.size
  claim every key: List<u8> { is_in(key, result.spans) == @is_entry_damaged(at, key) }

  SpanSet.of(@derived[at].marks.map(mark => mark.keys) + held_keys(@holds, at).spans)
}

// A catalog file is a checksum, a size and the catalog's bytes.
pub fn encode(catalog: Catalog) -> List<u8> {
  body = bytes.encode(catalog)
  concat([pages.checksum(body).le_bytes(), u64(body.size).le_bytes(), body])
}

// A file of generation 0 has all that twice. Returns none if it has no sound catalog.
pub fn decode(file: [u8]) -> Catalog? { decode_one(file) else decode_one(file[file.size / 2..]) }

// Whether a file of generation 0 that can be decoded still has both of its halves.
pub fn has_both_halves(file: [u8]) -> Bool { file[..file.size / 2] == file[file.size / 2..] }

fn decode_one(from_start: [u8]) -> Catalog? {
  size = try Size.of(try from_start.le64(8))
  body = try from_start.slice(16, 16 + size)
  if from_start.le64(0) != pages.checksum(body) { return none }
  bytes.try_decode<Catalog>(body)
}

pub fn Catalog.table_named(self, name: Str) -> Int {
  @tables.find_where(one => one.name == name) else fail Failure.invalid("there's no table {name}")
}

pub fn Table.column_named(self, name: Str) -> Int {
  @columns.find_where(column => column.name == name)
    else fail Failure.invalid("{@name} has no column {name}")
}

pub fn Table.columns_named(self, names: [Text]) -> List<Int> {
  names.map(name => @column_named(name))
}

// A file's name can have 255 bytes.
const max_name_size = 255 - ".summary".size

pub fn Catalog.require_available(self, name: Str) {
  if name.size > max_name_size {
    fail Failure.invalid("a name can't have more than {max_name_size} characters")
  }

  if @tables.any(one => one.name == name) or @derived_named(name) is not none {
    fail Failure.invalid("the name {name} is taken")
  }
}

pub fn Catalog.add_table(edit self, name: Name, columns: [Column]) {
  require not columns.is_empty()

  @require_available(name)
  if Set.of(columns.map(column => column.name)).size < columns.size {
    fail Failure.invalid("two columns have the same name")
  }

  layout = Layout { key: [columns[0].kind], value: columns[1..].map(column => column.kind) }
  rows = Run.new("{name}.table", layout)
  @tables.push(Table { name, columns, rows, seal: Seal.of(rows, 0) })
}

// Returns a derived copy for this table, with nothing in it yet.
pub fn Table.new_derived(self, name: Name, shape: Shape) -> Derived {
  named = if shape.role is :index { shape.others + [shape.column] } else { shape.others }
  if Set.of(named).size < named.size { fail Failure.invalid("a column is named twice") }
  if shape.role is :index and shape.others.has(0) {
    fail Failure.invalid("an index has the table's key already")
  }

  if shape.role is :summary and shape.others.any(column => @columns[column].kind is :text) {
    fail Failure.invalid("only a column of numbers can be summed")
  }

  kinds = @columns_of(shape).map(column => column.kind)
  layout = Layout { key: kinds[..shape.key_size()], value: kinds[shape.key_size()..] }
  Derived { name, shape, run: Run.new("{name}.{shape.role.name}", layout) }
}

// Describes the cells of a derived copy's entries.
pub fn Table.columns_of(self, shape: Shape) -> List<Column> {
  match shape.role {
    :index => shape.entry_columns().map(column => @columns[column])
    :summary => [@columns[shape.column], Column { name: "count", kind: :int }]
      + shape.others.map(column => Column { name: "sum_{@columns[column].name}", kind: :int })
  }
}

// Returns the position of the derived copy's table, and its own position there.
pub fn Catalog.derived_named(self, name: Str) -> (Int, Int)? {
  for at, source in @tables {
    if source.derived.find_where(one => one.name == name) is some(found) { return (at, found) }
  }

  none
}
