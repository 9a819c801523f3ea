// Lists the rows that are due. The tables have just passed a check, so their indexes agree with all
// that's read from them here.
import ./arguments { Dispose }
import ./catalog { Catalog, Table }
import ./cells
import ./pages { Entry }
import ./retention { Condition, Exemption, Keeper, Policy }
import ./spans { SpanSet }
import ./survey

// A table is given by its position in the catalog.
pub data Request { source: Int, conditions: List<Condition>, exemptions: List<Exemption> }

pub fn request(current: Catalog, name: Str, options: Dispose) -> Request {
  at = current.table_named(name)
  source = current.tables[at]
  Request {
    source: at,
    conditions: options.conditions.map(text => retention.parse_condition(source, text)),
    exemptions: options.exemptions.map(text => retention.parse_exemption(current, source, text)),
  }
}

// The tables that have to pass a check first.
pub fn Request.tables(self) -> List<Int> { [@source] + @exemptions.map(one => one.other) }

// Returns the rows in order, each with all of its cells as its value.
pub fn due_rows(folder: Path, current: Catalog, asked: Request) -> List<Entry> {
  policy = read_policy(folder, current, asked)
  var due = List<Entry>()
  each_row(folder, current.tables[asked.source], (key, value) => {
    if policy.objection(cells.split(key, value)) is none {
      due.push(Entry { key: copy key, value: concat([key, value]) })
    }
  })

  due
}

fn read_policy(folder: Path, current: Catalog, asked: Request) -> Policy {
  keepers = asked.exemptions.map(one => read_keeper(folder, current.tables[one.other], one))
  Policy { conditions: asked.conditions, keepers }
}

fn read_keeper(folder: Path, other: Table, exemption: Exemption) -> Keeper {
  var found = Set<List<u8>>()
  each_row(folder, other, (key, value) => {
    found.add(cells.split(key, value)[exemption.other_column])
  })

  Keeper { column: exemption.column, table_name: other.name, cells: found }
}

fn each_row(folder: Path, source: Table, visit: fn([u8], [u8])) {
  unreadable = source.rows.open(folder).scan(SpanSet.everything(), visit)
  if not unreadable.is_empty() { survey.fail_unsteady(source.name) }
}
