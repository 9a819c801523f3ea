// Lists the rows that are due, and destroys those that were approved. The tables have to pass a
// check first, so their indexes agree with all that's read from them here.
import ./arguments { Dispose }
import ./catalog { Catalog, Table }
import ./cells
import ./check
import ./database
import ./failure { Failure, fail_unsteady }
import ./input
import ./pages { Entry }
import ./report { Report }
import ./retention { Condition, Exemption, Fate, Keeper, Listed, Policy, Record }
import ./run_writer { Edit, RunWriter }
import ./runs { RunReader }
import ./spans { SpanSet }
import ./writes

pub type Outcome =
  | refused(Report)
  | listed(header: List<Text>, rows: List<Entry>)
  | done(List<Verdict>)

// Whether the catalog is as a check left it, which found no problem in the request's tables.
spec fn has_just_passed(current: Catalog, asked: Request) -> Bool {
  any check.tables(_, checked, chosen, _) returned found {
    identical(checked, current) and found.problem_count == 0 and chosen == asked.tables()
  }
}

// `list` is the file of approved rows. The check is part of the same transaction, so no write can
// come after it. A refusal isn't a failure of that transaction, since the findings have to be kept.
pub fn run(folder: Path, name: Str, options: Dispose, list: List<u8>?) -> Outcome {
  database.change(folder, (edit current, edit writer) => {
    claim before due_rows(_, seen, asked) { has_just_passed(seen, asked) }
    claim before destroy(_, _, seen, asked, _) { has_just_passed(seen, asked) }

    request = parse_request(current, name, options, list)
    found = check.tables(folder, edit current, request.tables(), check.default_batch)
    if found.problem_count != 0 { return :refused(found) }
    if request.approved is some(approved) {
      return :done(destroy(folder, edit writer, edit current, request, approved))
    }

    header: List<Text> = current.tables[request.source].columns.map(column => column.name)
    :listed(header, due_rows(folder, current, request))
  })
}

// A table is given by its position in the catalog.
data Request {
  source: Int,
  conditions: List<Condition>,
  exemptions: List<Exemption>,
  register: Int?,
  approved: List<Entry>?,  // In order. There are none if the due rows are only to be listed.
}

fn parse_request(current: Catalog, name: Str, options: Dispose, list: List<u8>?) -> Request {
  at = current.table_named(name)
  source = current.tables[at]
  Request {
    source: at,
    conditions: options.conditions.map(text => retention.parse_condition(source, text)),
    exemptions: options.exemptions.map(text => retention.parse_exemption(current, source, text)),
    register: options.register.map(log => register_for(current, source, log)),
    approved: list.map(file => input.rows(file, source.columns)),
  }
}

fn register_for(current: Catalog, source: Table, name: Str) -> Int {
  at = current.table_named(name)
  if name == source.name { fail Failure.invalid("{name} can't be its own register") }
  if current.tables[at].columns != source.columns {
    fail Failure.invalid("{name} has to have the columns of {source.name}, in the same order")
  }

  at
}

// The tables that have to pass a check first.
fn Request.tables(self) -> List<Int> {
  claim result.has(@source) and every one in @exemptions { result.has(one.other) }
  claim if @register is some(at) { result.has(at) }

  var named = [@source] + @exemptions.map(one => one.other)
  if @register is some(at) { named.push(at) }
  named
}

// Returns the rows in order, each with all of its cells as its value.
fn due_rows(folder: Path, current: Catalog, asked: Request) -> List<Entry> {
  claim never uses files except [files.read]
  claim if succeeds {
    every RunReader.scan(_, _, _) returned bad { bad.is_empty() }
  }

  policy = read_policy(folder, current, asked)
  var due = List<Entry>()
  each_row(folder, current.tables[asked.source], (key, value) => {
    if policy.objection(cells.split(key, value)) is none {
      due.push(Entry { key: copy key, value: concat([key, value]) })
    }
  })

  due
}

pub data Verdict { listed: Listed, fate: Fate }

// Whether the edits remove the rows that are to be destroyed, and do nothing else.
spec fn removes_doomed(edits: [Edit], verdicts: [Verdict]) -> Bool {
  (every one in edits {
    one.value is none and any verdict in verdicts {
      verdict.fate is :destroyed and verdict.listed.row.key == one.key
    }
  })
    and every verdict in verdicts {
      verdict.fate is not :destroyed or any one in edits { one.key == verdict.listed.row.key }
    }
}

// Whether the edits add those of them that the register has no row for, and do nothing else.
spec fn records_doomed(edits: [Edit], verdicts: [Verdict]) -> Bool {
  (every one in edits {
    any verdict in verdicts { is_to_record(verdict) and sets_row(one, verdict.listed.row) }
  })
    and every verdict in verdicts {
      not is_to_record(verdict) or any one in edits { sets_row(one, verdict.listed.row) }
    }
}

spec fn is_to_record(verdict: Verdict) -> Bool {
  verdict.fate is :destroyed and verdict.listed.recorded is none
}

spec fn sets_row(one: Edit, row: Entry) -> Bool { one.key == row.key and one.value == row.value }

// Returns a verdict on each approved row. All are reached before anything is written.
fn destroy(
  folder: Path,
  edit writer: RunWriter,
  edit current: Catalog,
  asked: Request,
  approved: [Entry],
) -> List<Verdict> {
  claim never uses files except [judge, write]
  claim before judge(_, seen, _, rows) { identical(seen, old current) and rows == approved }
  claim if succeeds { last judge returned verdicts and identical(result, verdicts) }
  claim before write(_, _, _, at, edits) {
    last judge returned verdicts
      and ((at == asked.source and removes_doomed(edits, verdicts))
        or (asked.register == at and records_doomed(edits, verdicts)))
  }

  claim if succeeds {
    any write(_, _, _, at, edits) returned _ {
      at == asked.source and removes_doomed(edits, result)
    }
  }

  claim if succeeds and asked.register is some(register) {
    any write(_, _, _, at, edits) returned _ { at == register and records_doomed(edits, result) }
  }

  verdicts = judge(folder, current, asked, approved)
  doomed = verdicts.filter(one => one.fate is :destroyed).map(one => one.listed)
  if asked.register is some(at) {
    unrecorded = doomed.filter(one => one.recorded is none)
    additions = unrecorded.map(one => Edit { key: one.row.key, value: one.row.value })
    write(folder, edit writer, edit current, at, additions)
  }

  removals = doomed.map(one => Edit { key: one.row.key, value: none })
  write(folder, edit writer, edit current, asked.source, removals)
  verdicts
}

// Both writes go through here, so that `destroy` can claim which table each is to.
fn write(folder: Path, edit writer: RunWriter, edit current: Catalog, at: Int, edits: [Edit]) {
  _ = writes.write_rows(folder, edit writer, edit current.tables[at], edits)
}

fn judge(folder: Path, current: Catalog, asked: Request, approved: [Entry]) -> List<Verdict> {
  claim never uses files except [files.read]
  claim if succeeds { result.map(one => one.listed.row) == approved }

  // A row is destroyed only if it's due, and its table has it just as it was approved.
  claim if succeeds {
    last read_policy returned policy and every verdict in result {
      verdict.fate is not :destroyed
        or (verdict.listed.stored == verdict.listed.row.value
          and policy.is_due(cells.split(verdict.listed.row.key, verdict.listed.row.value)))
    }
  }

  // No row is taken for gone, unrecorded or not kept because a page couldn't be read.
  claim if succeeds {
    (every RunReader.get(_, _) returned found { found is not :unreadable(_) })
      and every RunReader.scan(_, _, _) returned bad { bad.is_empty() }
  }

  policy = read_policy(folder, current, asked)
  stored = values_in(folder, current.tables[asked.source], approved)
  recorded = match asked.register {
    some(at) => records_in(folder, current.tables[at], approved)
    none => List.filled<Record?>(approved.size, none)
  }

  List.filled_by(approved.size, at => {
    listed = Listed { row: approved[at], stored: stored[at], recorded: recorded[at] }
    Verdict { listed, fate: policy.fate(listed) }
  })
}

fn records_in(folder: Path, register: Table, rows: [Entry]) -> List<Record?> {
  values_in(folder, register, rows)
    .map(found => found.map(value => Record { register_name: register.name, value }))
}

// Returns what a table has under the key of each of these rows.
fn values_in(folder: Path, source: Table, rows: [Entry]) -> List<List<u8>?> {
  source.rows.values_under(folder, rows, row => row.key[..], _ => fail_unsteady(source.name))
}

fn read_policy(folder: Path, current: Catalog, asked: Request) -> Policy {
  keepers = asked.exemptions.map(one => read_keeper(folder, current.tables[one.other], one))
  Policy { conditions: asked.conditions, keepers }
}

fn read_keeper(folder: Path, other: Table, exemption: Exemption) -> Keeper {
  var found = Set<List<u8>>()
  each_row(folder, other, (key, value) => {
    found.add(cells.split(key, value)[exemption.other_column])
  })

  Keeper { column: exemption.column, table_name: other.name, cells: found }
}

fn each_row(folder: Path, source: Table, visit: fn([u8], [u8])) {
  unreadable = source.rows.open(folder).scan(SpanSet.everything(), visit)
  if not unreadable.is_empty() { fail_unsteady(source.name) }
}
