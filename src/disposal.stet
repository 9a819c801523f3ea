// Lists the rows that are due. The tables have just passed a check, so their indexes agree with all
// that's read from them here.
import ./arguments { Dispose }
import ./catalog { Catalog, Table }
import ./cells
import ./pages { Entry }
import ./retention { Condition }
import ./spans { SpanSet }
import ./survey

// A table is given by its position in the catalog.
pub data Request { source: Int, conditions: List<Condition> }

pub fn request(current: Catalog, name: Str, options: Dispose) -> Request {
  at = current.table_named(name)
  source = current.tables[at]
  Request {
    source: at,
    conditions: options.conditions.map(text => retention.parse_condition(source, text)),
  }
}

// The tables that have to pass a check first.
pub fn Request.tables(self) -> List<Int> { [@source] }

// Returns the rows in order, each with all of its cells as its value.
pub fn due_rows(folder: Path, current: Catalog, asked: Request) -> List<Entry> {
  var due = List<Entry>()
  each_row(folder, current.tables[asked.source], (key, value) => {
    row = cells.split(key, value)
    if asked.conditions.all(one => one.is_met_by(row)) {
      due.push(Entry { key: copy key, value: concat([key, value]) })
    }
  })

  due
}

fn each_row(folder: Path, source: Table, visit: fn([u8], [u8])) {
  unreadable = source.rows.open(folder).scan(SpanSet.everything(), visit)
  if not unreadable.is_empty() { survey.fail_unsteady(source.name) }
}
