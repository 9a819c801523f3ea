// Answers queries. Each part of a query's range goes to the best copy that's sound there, and
// the table is the last resort. An answer is complete, or else the query fails.
import ./catalog { Derived, Table }
import ./cells
import ./derive { Request }
import ./failure { Failure }
import ./pages { Entry }
import ./runs { Run, RunReader }
import ./shapes { Shape }
import ./spans { Span, SpanSet, is_in }

pub data Answer {
  lines: List<Entry> = [],  // A key gives a line's place in the order, and its value has its cells.
  sources: List<Text> = [],  // What was read.
  warnings: List<Text> = [],
}

// Finds the rows whose cell in `column` is in `wanted`, and gives their cells in `shown`.
pub fn find(folder: Path, source: Table, column: Int, wanted: Span, shown: [Int]) -> Answer {
  claim never uses files except [read_derived, read_table, fetch_rows]

  var answer = Answer {}, remaining = SpanSet.of([wanted])
  for at in indexes_to_try(source, column, shown) {
    if remaining.is_empty() { break }
    index = source.derived[at]
    entries = read_derived(folder, source, at, edit remaining, edit answer)
    answer.lines.append(
      if covers(index, shown) {
        entries.map(entry => project(index, entry, shown))
      } else {
        fetch_rows(folder, source, index, entries, shown)
      }
    )
  }

  if not remaining.is_empty() {
    rows = if column == 0 { copy remaining } else { SpanSet.everything() }
    request = Request { shape: Shape { role: :index, column, others: shown }, keys: remaining }
    read_table(folder, source, rows, request, edit answer)
  }

  answer.lines.sort_by(line => line.key[..])
  answer
}

// Gives each group in `wanted`, with its measures.
pub fn totals(folder: Path, source: Table, at: Int, wanted: Span) -> Answer {
  claim never uses files except [read_derived, read_table]

  var answer = Answer {}, remaining = SpanSet.of([wanted])
  entries = read_derived(folder, source, at, edit remaining, edit answer)
  answer.lines.append(entries)
  if not remaining.is_empty() {
    request = Request { shape: source.derived[at].shape, keys: remaining }
    read_table(folder, source, SpanSet.everything(), request, edit answer)
  }

  answer.lines.sort_by(line => line.key[..])
  for edit line in answer.lines { line.value = line.key + line.value }
  answer
}

// An index that has every column to be shown comes first, since it doesn't need the table.
fn indexes_to_try(source: Table, column: Int, shown: [Int]) -> List<Int> {
  var found = List<Int>()
  for at, derived in source.derived {
    if column != 0 and derived.shape.role is :index and derived.shape.column == column {
      found.push(at)
    }
  }

  found.sorted_by(at => not covers(source.derived[at], shown))
}

fn covers(index: Derived, shown: [Int]) -> Bool {
  shown.all(column => index.shape.entry_columns().has(column))
}

// Returns the entries among the `remaining` keys that this copy can give, and leaves the other keys
// in `remaining`.
fn read_derived(
  folder: Path,
  source: Table,
  at: Int,
  edit remaining: SpanSet,
  edit answer: Answer,
) -> List<Entry> {
  require 0 <= at < source.derived.size
  claim never uses files except [Run.open, RunReader.scan]
  claim before Run.open(run, _) { identical(run, source.derived[at].run) }
  claim before RunReader.scan(_, asked, _) {
    every key: List<u8> {
      not (is_in(key, asked.spans) and source.is_entry_damaged(at, key))
    }
  }

  derived = source.derived[at]
  sound = remaining.without(source.suspect_keys(at))
  var entries = List<Entry>()
  unreadable = derived.run.open(folder)
    .scan(sound, (key, value) => { entries.push(Entry { key: copy key, value: copy value }) })

  answer.sources.push("{derived.name}: {entries.size.with_noun("entry", "entries")}")
  if not unreadable.is_empty() {
    answer.warnings.push("went around a page of {derived.name} that fails its checks")
  }

  remaining = remaining.without(sound.without(SpanSet.of(unreadable)))
  entries
}

fn read_table(folder: Path, source: Table, rows: SpanSet, request: Request, edit answer: Answer) {
  claim never uses files except [derive.from_table]
  claim before derive.from_table(_, _, asked, _) {
    every key: List<u8> { not (is_in(key, asked.spans) and source.is_row_damaged(key)) }
  }

  // An answer never lacks the rows of a page that turned out to be bad.
  claim if succeeds {
    last derive.from_table returned derived and derived.unreadable.is_empty()
  }

  suspect = source.suspect_rows()
  for span in rows.spans {
    if suspect.overlaps(span) { fail_suspect(source, span) }
  }

  var derivation = derive.from_table(folder, source, rows, [request])
  if not derivation.unreadable.is_empty() { fail_unreadable(source) }
  found = derivation.entries.remove(0)
  answer.sources.push("{source.name}: a scan, for {found.size.with_noun("line", "lines")}")
  answer.lines.append(found)
}

fn project(index: Derived, entry: Entry, shown: [Int]) -> Entry {
  columns = index.shape.entry_columns()
  positions = shown.map(column => columns.find(column) else panic("the index covers the query"))
  Entry { key: entry.key, value: shapes.cells_in(cells.split(entry.key, entry.value), positions) }
}

// Looks up the row of each index entry, and fails if one doesn't bear its entry out, since either
// of the two could be the one that's wrong.
fn fetch_rows(
  folder: Path,
  source: Table,
  index: Derived,
  take entries: List<Entry>,
  shown: [Int],
) -> List<Entry> {
  claim never uses files except [Run.open, RunReader.get]
  claim before Run.open(run, _) { identical(run, source.rows) }
  claim before RunReader.get(_, key) { not source.is_row_damaged(key) }

  entries.sort_by(entry => shapes.row_key_of(entry.key))
  suspect = source.suspect_rows()
  var reader = source.rows.open(folder)
  entries.map(entry => {
    row_key = shapes.row_key_of(entry.key)
    if suspect.has(row_key) { fail_suspect(source, Span.point(row_key)) }
    value = fetch_row(source, edit reader, row_key) else fail_disagreement(source, index, row_key)
    row = cells.split(row_key, value)
    if index.shape.index_entry(row) != entry { fail_disagreement(source, index, row_key) }
    Entry { key: entry.key, value: shapes.cells_in(row, shown) }
  })
}

fn fetch_row(source: Table, edit reader: RunReader, row_key: [u8]) -> List<u8>? {
  match take reader.get(row_key) {
    :found(value) => value
    :absent => none
    :unreadable(_) => fail_unreadable(source)
  }
}

fn fail_suspect(source: Table, needed: Span) -> never {
  hold = source.holds.first_where(one => not one.rows.intersection(needed).is_empty())
    else fail_unreadable(source)
  fail Failure.damaged(
    "the answer depends on {hold.rows.description()} of {source.name}, which is held until it's settled"
  )
}

fn fail_unreadable(source: Table) -> never {
  fail Failure.damaged("the answer needs a page of {source.name} that fails its checks")
}

fn fail_disagreement(source: Table, index: Derived, row_key: [u8]) -> never {
  fail Failure.damaged(
    "{source.name} and {index.name} disagree about row {cells.quoted_text(row_key)}; run check"
  )
}
