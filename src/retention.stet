// Says which rows are due to be destroyed. A row here is a list of its cells.
import ./catalog { Catalog, Table }
import ./cells
import ./failure { Failure }
import ./input
import ./pages { Entry }

// A symbol comes before any shorter one that it starts with, since the first that fits is taken.
pub table Operator | symbol: Str {
  at_most          | "<="
  at_least         | ">="
  unequal          | "!="
  below            | "<"
  above            | ">"
  equal            | "="
}

pub data Condition { column: Int, operator: Operator, cell: List<u8> }

const operator_starts = ascii_set("=!<>")

// Reads a condition such as `year<=2026`.
pub fn parse_condition(source: Table, argument: Str) -> Condition {
  text = input.as_typed(argument) else fail Failure.invalid("a condition isn't UTF-8")
  start = text.find_in(operator_starts) else text.size
  rest = text[start..]
  if rest.starts_with("<>") {
    fail Failure.invalid("<> isn't an operator; use != in {text}")
  }

  operator = Operator.all.first_where(one => start > 0 and rest.starts_with(one.symbol))
    else fail Failure.invalid("{text} isn't a column, then =, !=, <, <=, > or >=, then a value")
  column = indexed_column(source, text[..start])
  Condition {
    column,
    operator,
    cell: input.cell(source.columns[column], rest[operator.symbol.size..]),
  }
}

// Keeps each row whose cell in `column` is in a column of the table at position `other`.
pub data Exemption { column: Int, other: Int, other_column: Int }

// Reads an exemption such as `owner=orders.customer`.
pub fn parse_exemption(current: Catalog, source: Table, text: Str) -> Exemption {
  (name, rest) = text.cut('=')
  some((table_name, some(other_name))) =
    rest?.cut('.') else fail Failure.invalid("{text} isn't COLUMN=OTHER.COLUMN")
  column = indexed_column(source, name)
  other = current.table_named(table_name)
  other_column = indexed_column(current.tables[other], other_name)
  if source.columns[column].kind != current.tables[other].columns[other_column].kind {
    fail Failure.invalid("{name} and {table_name}.{other_name} aren't of one kind")
  }

  Exemption { column, other, other_column }
}

// Only an index lets a check confirm a column row by row.
fn indexed_column(source: Table, name: Str) -> Int {
  column = source.column_named(name)
  is_indexed = source.derived.any(one => {
    one.shape.role is :index and one.shape.entry_columns().has(column)
  })

  if not is_indexed {
    fail Failure.invalid("{name} isn't in any index of {source.name}")
  }

  column
}

spec fn meets(row: [[u8]], condition: Condition) -> Bool {
  row.get(condition.column) is some(cell)
    and if cell == condition.cell {
      condition.operator is :equal | :at_most | :at_least
    } else if cell.less(condition.cell) {
      condition.operator is :unequal | :below | :at_most
    } else {
      condition.operator is :unequal | :above | :at_least
    }
}

// Cells sort as their values do.
fn Condition.is_met_by(self, row: [[u8]]) -> Bool {
  claim result == meets(row, self)

  cell = row[@column]
  match @operator {
    :at_most => not @cell.less(cell)
    :at_least => not cell.less(@cell)
    :unequal => cell != @cell
    :below => cell.less(@cell)
    :above => @cell.less(cell)
    :equal => cell == @cell
  }
}

// An exemption, with every cell that its other table has in the column that it names.
pub data Keeper { column: Int, table_name: Text, cells: Set<List<u8>> }

pub data Policy { conditions: List<Condition>, keepers: List<Keeper> }

pub type Objection = fails_condition | kept_by(table_name: Text)

pub spec fn Policy.is_due(self, row: [[u8]]) -> Bool {
  (every one in @conditions { meets(row, one) }) and every one in @keepers {
    row.get(one.column) is some(cell) and not one.cells.has(cell)
  }
}

// Returns the first reason why a row isn't due, or none if it is.
pub fn Policy.objection(self, row: [[u8]]) -> Objection? {
  claim (result is none) == @is_due(row)

  if not @conditions.all(one => one.is_met_by(row)) { return :fails_condition }
  keeper = try @keepers.first_where(one => one.cells.has(row[one.column]))
  :kept_by(keeper.table_name)
}

// A row that was approved, and what its table and the register have under its key.
pub data Listed { row: Entry, stored: List<u8>?, recorded: Record? }

pub data Record { register_name: Text, value: List<u8> }

pub type Fate =
  | destroyed
  | already_gone
  | changed
  | not_due(Objection)
  | recorded_differently(register_name: Text)

pub fn Policy.fate(self, listed: Listed) -> Fate {
  claim (result is :destroyed)
    == (listed.stored == listed.row.value
      and @is_due(cells.split(listed.row.key, listed.row.value))
      and (listed.recorded is none or listed.recorded?.value == listed.row.value))

  value = listed.stored else return :already_gone
  if value != listed.row.value { return :changed }
  if @objection(cells.split(listed.row.key, value)) is some(reason) { return :not_due(reason) }
  if listed.recorded is some(record) and record.value != value {
    return :recorded_differently(record.register_name)
  }

  :destroyed
}
