// Says which rows are due to be destroyed. A row here is a list of its cells.
import ./catalog { Table }
import ./failure { Failure }
import ./input

// A symbol comes before any shorter one that it starts with, since the first that fits is taken.
pub table Operator | symbol: Str {
  at_most          | "<="
  at_least         | ">="
  unequal          | "!="
  below            | "<"
  above            | ">"
  equal            | "="
}

pub data Condition { column: Int, operator: Operator, cell: List<u8> }

const operator_starts = ascii_set("=!<>")

// Reads a condition such as `year<=2026`.
pub fn parse_condition(source: Table, text: Str) -> Condition {
  start = text.find_in(operator_starts) else text.size
  rest = text[start..]
  operator = Operator.all.first_where(one => start > 0 and rest.starts_with(one.symbol))
    else fail Failure.invalid("{text} isn't a column, then =, !=, <, <=, > or >=, then a value")
  column = indexed_column(source, text[..start])
  Condition {
    column,
    operator,
    cell: input.cell(source.columns[column], rest[operator.symbol.size..]),
  }
}

// Only an index lets a check confirm a column row by row.
fn indexed_column(source: Table, name: Str) -> Int {
  column = source.column_named(name)
  is_indexed = source.derived.any(one => {
    one.shape.role is :index and one.shape.entry_columns().has(column)
  })

  if not is_indexed {
    fail Failure.invalid("{name} isn't in any index of {source.name}")
  }

  column
}

// Cells sort as their values do.
pub fn Condition.is_met_by(self, row: [[u8]]) -> Bool {
  cell = row[@column]
  match @operator {
    :at_most => not @cell.less(cell)
    :at_least => not cell.less(@cell)
    :unequal => cell != @cell
    :below => cell.less(@cell)
    :above => @cell.less(cell)
    :equal => cell == @cell
  }
}
