// Lists the rows that are due, and destroys those that were approved. The tables have just passed a
// check, so their indexes agree with all that's read from them here.
import ./arguments { Dispose }
import ./catalog { Catalog, Table }
import ./cells
import ./input
import ./pages { Entry }
import ./retention { Condition, Exemption, Fate, Keeper, Policy }
import ./run_writer { Edit, RunWriter }
import ./runs { RunReader }
import ./spans { SpanSet }
import ./survey
import ./writes

// A table is given by its position in the catalog.
pub data Request {
  source: Int,
  conditions: List<Condition>,
  exemptions: List<Exemption>,
  approved: List<Entry>?,  // In order. There are none if the due rows are only to be listed.
}

pub fn request(current: Catalog, name: Str, options: Dispose, list: List<u8>?) -> Request {
  at = current.table_named(name)
  source = current.tables[at]
  Request {
    source: at,
    conditions: options.conditions.map(text => retention.parse_condition(source, text)),
    exemptions: options.exemptions.map(text => retention.parse_exemption(current, source, text)),
    approved: list.map(file => input.rows(file, source.columns)),
  }
}

// The tables that have to pass a check first.
pub fn Request.tables(self) -> List<Int> { [@source] + @exemptions.map(one => one.other) }

// Returns the rows in order, each with all of its cells as its value.
pub fn due_rows(folder: Path, current: Catalog, asked: Request) -> List<Entry> {
  policy = read_policy(folder, current, asked)
  var due = List<Entry>()
  each_row(folder, current.tables[asked.source], (key, value) => {
    if policy.objection(cells.split(key, value)) is none {
      due.push(Entry { key: copy key, value: concat([key, value]) })
    }
  })

  due
}

pub data Verdict { row: Entry, fate: Fate }

// Returns a verdict on each approved row. All are reached before anything is written.
pub fn destroy(
  folder: Path,
  edit writer: RunWriter,
  edit current: Catalog,
  asked: Request,
  approved: [Entry],
) -> List<Verdict> {
  verdicts = judge(folder, current, asked, approved)
  destroyed = verdicts.filter(one => one.fate is :destroyed)
  removals = destroyed.map(one => Edit { key: one.row.key, value: none })
  _ = writes.write_rows(folder, edit writer, edit current.tables[asked.source], removals)
  verdicts
}

fn judge(folder: Path, current: Catalog, asked: Request, approved: [Entry]) -> List<Verdict> {
  policy = read_policy(folder, current, asked)
  source = current.tables[asked.source]
  var reader = source.rows.open(folder)
  approved.map(row => Verdict {
    row,
    fate: policy.fate(row, value_in(source, edit reader, row.key)),
  })
}

fn value_in(source: Table, edit reader: RunReader, key: [u8]) -> List<u8>? {
  match take reader.get(key) {
    :found(value) => value
    :absent => none
    :unreadable(_) => survey.fail_unsteady(source.name)
  }
}

fn read_policy(folder: Path, current: Catalog, asked: Request) -> Policy {
  keepers = asked.exemptions.map(one => read_keeper(folder, current.tables[one.other], one))
  Policy { conditions: asked.conditions, keepers }
}

fn read_keeper(folder: Path, other: Table, exemption: Exemption) -> Keeper {
  var found = Set<List<u8>>()
  each_row(folder, other, (key, value) => {
    found.add(cells.split(key, value)[exemption.other_column])
  })

  Keeper { column: exemption.column, table_name: other.name, cells: found }
}

fn each_row(folder: Path, source: Table, visit: fn([u8], [u8])) {
  unreadable = source.rows.open(folder).scan(SpanSet.everything(), visit)
  if not unreadable.is_empty() { survey.fail_unsteady(source.name) }
}
