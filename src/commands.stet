// Runs each command, by handing its request to the module for the job, and the answer to `output`.
import io
import ./arguments { Command, Dispose, Find, Repair, Totals }
import ./catalog { Catalog, Column, Name, Table }
import ./check
import ./database
import ./disposal
import ./failure { Failure }
import ./input
import ./output
import ./queries { Answer }
import ./repair
import ./report { Report }
import ./restore
import ./run_writer { Edit, RunWriter }
import ./settlements
import ./shapes { Role, Shape }
import ./spans { Span }
import ./status
import ./tamper
import ./updates
import ./writes

// Returns the exit code.
pub fn run(folder: Path, command: Command) -> u8 {
  // A table's pages are replaced only by the commands with which a person asks for that.
  claim never uses RunWriter.apply except [
    writes.write_rows,
    restore.bad_pages,
    tamper.apply,
    writes.add_derived,
    repair.step,
  ]
  claim before writes.write_rows(_, _, _, _) {
    command is :put(_, _) | :update(_, _, _) | :delete(_, _)
      or (command is :dispose(_, options) and options.approved is not none)
  }

  claim before restore.bad_pages(_, _, _, _, _) { command is :restore(_, _, _) }
  claim before tamper.apply(_, _, _, _, _) { command is :tamper(_, _) }

  // Nothing is printed in a way that can't fail, since the output could then be lost unnoticed.
  claim never uses Console except [io.with_stdout, io.write_stdout]

  // A query changes nothing.
  claim before database.change(_, _) { command is not :find(_, _) | :totals(_, _) | :status }

  match command {
    :init(options) => database.create(folder, Catalog {
      page_size: options.page_size,
      is_practice: options.practice,
    })
    :create_table(name, columns) => create_table(folder, name, columns)
    :create_index(name, table_name, column, options) =>
      create_derived(folder, :index, name, table_name, column, options.include)
    :create_summary(name, table_name, column, options) =>
      create_derived(folder, :summary, name, table_name, column, options.sum)
    :put(name, file) => put(folder, name, io.reader_or_stdin(file.path()).read_all())
    :update(name, keys, options) => update(folder, name, keys, options.assignments)
    :delete(name, keys) => delete(folder, name, keys)
    :dispose(name, options) => return dispose(folder, name, options)
    :find(name, options) => find(folder, name, options)
    :totals(name, options) => totals(folder, name, options)
    :check(names, options) => return check_tables(folder, names, options.batch)
    :repair(options) => return repair_tables(folder, options)
    :trust(name, keys, options) => trust(folder, name, keys, options.all)
    :restore(name, backup, options) => {
      file = io.reader_or_stdin(backup.path()).read_all()
      return restore_table(folder, name, file, options.allow_changes)
    }
    :status => output.print_lines(database.read(folder, current => status.lines(current)))
    :tamper(name, how) => database.change(folder, (edit current, edit writer) => {
      tamper.apply(folder, edit writer, edit current, name, how)
    })
  }

  0
}

fn create_table(folder: Path, name: Name, definitions: [Text]) {
  columns = definitions.map(definition => input.parse_column(definition))
  database.change(folder, (edit current, edit _writer) => current.add_table(name, columns))
}

fn create_derived(
  folder: Path,
  role: Role,
  name: Name,
  table_name: Str,
  column: Str,
  others: [Text],
) {
  database.change(folder, (edit current, edit writer) => {
    current.require_available(name)
    edit source = current.tables[current.table_named(table_name)]
    shape = Shape {
      role,
      column: source.column_named(column),
      others: source.columns_named(others),
    }

    writes.add_derived(folder, edit writer, edit source, source.new_derived(name, shape))
  })
}

fn put(folder: Path, name: Str, file: [u8]) {
  (given, replaced) = database.change(folder, (edit current, edit writer) => {
    edit source = current.tables[current.table_named(name)]
    edits = run_writer.setting(input.rows(file, source.columns))
    (edits.size, writes.write_rows(folder, edit writer, edit source, edits))
  })

  output.print_outcome("{given - replaced} added, {replaced} replaced", given > 0)
}

fn update(folder: Path, name: Str, keys: [Text], assignments: [Text]) {
  claim database.change.calls.size <= 1

  updated = database.change(folder, (edit current, edit writer) => {
    edit source = current.tables[current.table_named(name)]
    parsed = updates.parse_assignments(source, assignments)
    updates.apply(folder, edit writer, edit source, input.keys(source.columns[0], keys), parsed)
  })

  output.print_outcome("{updated} updated", updated > 0)
}

fn delete(folder: Path, name: Str, keys: [Text]) {
  deleted = database.change(folder, (edit current, edit writer) => {
    edit source = current.tables[current.table_named(name)]
    removals = input.keys(source.columns[0], keys).map(key => Edit { key, value: none })
    writes.write_rows(folder, edit writer, edit source, removals)
  })

  output.print_outcome("{deleted} deleted", deleted > 0)
}

fn dispose(folder: Path, name: Str, options: Dispose) -> u8 {
  claim database.change.calls.size <= 1
  claim if options.approved is none { RunWriter.apply never called }

  list = options.approved.map(file => io.reader_or_stdin(file.path()).read_all())
  match take disposal.run(folder, name, options, list) {
    :refused(found) => {
      output.print_refusal(found)
      3
    }
    :listed(header, rows) => {
      output.print_answer(header, Answer { lines: rows }, is_explained: false)
      0
    }
    :done(verdicts) => output.print_verdicts(verdicts)
  }
}

fn find(folder: Path, name: Str, options: Find) {
  (names, answer) = database.read(folder, current => {
    source = current.tables[current.table_named(name)]
    column = if options.column is some(named) { source.column_named(named) } else { 0 }
    wanted = wanted_span(source.columns[column], options.equal_to, options.first, options.last)
    shown = if options.show.is_empty() {
      List.filled_by(source.columns.size, at => at)
    } else {
      source.columns_named(options.show)
    }

    header: List<Text> = shown.map(at => source.columns[at].name)
    (header, queries.find(folder, source, column, wanted, shown))
  })

  output.print_answer(names, answer, options.explain)
}

fn totals(folder: Path, name: Str, options: Totals) {
  (names, answer) = database.read(folder, current => {
    (table_at, at) =
      current.derived_named(name) else fail Failure.invalid("there's no summary {name}")
    source = current.tables[table_at]
    summary = source.derived[at]
    if summary.shape.role is :index { fail Failure.invalid("{name} is an index, not a summary") }
    columns = source.columns_of(summary.shape)
    wanted = wanted_span(columns[0], options.equal_to, options.first, options.last)
    header: List<Text> = columns.map(column => column.name)
    (header, queries.totals(folder, source, at, wanted))
  })

  output.print_answer(names, answer, options.explain)
}

fn wanted_span(column: Column, equal_to: Text?, first: Text?, last: Text?) -> Span {
  Span.of_cells(
    (equal_to else first).map(text => input.cell(column, text)),
    (equal_to else last).map(text => input.cell(column, text)),
  )
}

// Checks the named tables, or all of them if there are no names.
fn check_tables(folder: Path, names: [Text], batch: Size) -> u8 {
  found = database.change(folder, (edit current, edit _writer) => {
    claim catalog.has_same_rows(current.tables, old current.tables)

    chosen = names.map(name => current.table_named(name))
    check.tables(folder, edit current, chosen, batch)
  })

  output.print_report(found)
}

fn repair_tables(folder: Path, options: Repair) -> u8 {
  var step_count = 0
  while options.steps != step_count {
    step = repair.next_step(folder, options.batch) else break
    step_count += 1
    output.print_step(step_count, step)
  }

  left = database.read(folder, current => status.work_left(current))
  output.print_work_left(left)
}

fn trust(folder: Path, name: Str, keys: [Text], is_for_all: Bool) {
  if keys.is_empty() != is_for_all { fail Failure.invalid("give either some keys or --all") }
  settled = database.change(folder, (edit current, edit _writer) => {
    edit source = current.tables[current.table_named(name)]
    named = Set.of(keys.map(key => Span.point(input.cell(source.columns[0], key))))
    unheld = named.difference(Set.of(source.holds.map(hold => hold.rows))).keys()
    if unheld.first() is some(rows) { fail Failure.invalid("{rows.description()} has no hold") }
    settlements.trust(folder, edit source, rows => is_for_all or named.has(rows))
  })

  output.print_lines(["{settled.with_noun("hold", "holds")} settled"])
}

// The check is part of the same transaction, so no query sees restored rows that it would hold.
fn restore_table(folder: Path, name: Str, file: [u8], allows_changes: Bool) -> u8 {
  (restored, checked) = database.change(folder, (edit current, edit writer) => {
    edit source = current.tables[current.table_named(name)]
    backup = input.rows(file, source.columns)
    count = restore.bad_pages(folder, edit writer, edit source, backup, allows_changes)
    var found = Report([output.restored_text(count)])
    check.one_table(folder, edit source, check.default_batch, edit found)
    (count, found)
  })

  output.print_restore_report(checked, restored)
}
