// Answers queries. Each part of a query's range goes to the best copy that's sound there, and
// the table is the last resort. An answer is complete, or else the query fails.
import ./catalog { Derived, Table }
import ./cells
import ./derive { Request }
import ./failure { Failure }
import ./pages { Entry }
import ./runs { Run, RunReader }
import ./shapes { Shape }
import ./spans { Span, SpanSet, is_in, is_within }

pub data Answer {
  lines: List<Entry> = [],  // A key gives a line's place in the order, and its value has its cells.
  sources: List<Text> = [],  // What was read.
  warnings: List<Text> = [],
}

// The lines that one copy gave for some of a query's keys.
data Part { keys: SpanSet, lines: List<Entry> }

spec fn times_answered(key: [u8], parts: [Part]) -> Int {
  parts.count(part => is_in(key, part.keys.spans))
}

// Whether each wanted key is either in one part or still `remaining`, and no other key is.
spec fn share_out(wanted: Span, parts: [Part], remaining: [Span]) -> Bool {
  every key: List<u8> {
    times_answered(key, parts) + (if is_in(key, remaining) { 1 } else { 0 })
      == if is_within(key, wanted) { 1 } else { 0 }
  }
}

// Whether each part has the keys of a read that was made, and as many lines.
spec fn were_read(parts: [Part]) -> Bool {
  every part in parts {
    (any read_derived(_, _, _, _, _) returned given {
      identical(given.keys, part.keys) and given.lines.size == part.lines.size
    }) or any read_table(_, _, _, _, _) returned given { identical(given, part) }
  }
}

// Finds the rows whose cell in `column` is in `wanted`, and gives their cells in `shown`.
pub fn find(folder: Path, source: Table, column: Int, wanted: Span, shown: [Int]) -> Answer {
  claim never uses files except [read_derived, read_table, fetch_rows]
  claim before join(whole, parts) { whole == wanted and were_read(parts) }
  claim if succeeds { last join returned lines and result.lines == lines }

  var answer = Answer {}, parts = List<Part>(), remaining = SpanSet.of([wanted])
  for at in indexes_to_try(source, column, shown) {
    invariant share_out(wanted, parts, remaining.spans)

    if remaining.is_empty() { break }
    index = source.derived[at]
    Part { keys, lines: entries } = read_derived(folder, source, at, remaining, edit answer)
    remaining = remaining.without(keys)
    lines = if covers(index, shown) {
      entries.map(entry => project(index, entry, shown))
    } else {
      fetch_rows(folder, source, index, entries, shown)
    }

    parts.push(Part { keys, lines })
  }

  if not remaining.is_empty() {
    rows = if column == 0 { copy remaining } else { SpanSet.everything() }
    request = Request { shape: Shape { role: :index, column, others: shown }, keys: remaining }
    parts.push(read_table(folder, source, rows, request, edit answer))
  }

  answer.lines = join(proof_only(wanted), parts)
  answer
}

// Gives each group in `wanted`, with its measures.
pub fn totals(folder: Path, source: Table, at: Int, wanted: Span) -> Answer {
  claim never uses files except [read_derived, read_table]
  claim before join(whole, parts) { whole == wanted and were_read(parts) }
  claim if succeeds {
    last join returned lines and result.lines.map(line => line.key) == lines.map(line => line.key)
  }

  var answer = Answer {}
  all = SpanSet.of([wanted])
  var parts: List<Part> = [read_derived(folder, source, at, all, edit answer)]
  remaining = all.without(parts[0].keys)
  if not remaining.is_empty() {
    request = Request { shape: source.derived[at].shape, keys: remaining }
    parts.push(read_table(folder, source, SpanSet.everything(), request, edit answer))
  }

  answer.lines = join(proof_only(wanted), parts)
    .map(line => Entry { key: line.key, value: line.key + line.value })
  answer
}

// Returns the lines of all the parts, in order.
fn join(wanted: ProofOnly<Span>, take parts: List<Part>) -> List<Entry> {
  // The parts cover each key that was asked for exactly once, and no other.
  proved require share_out(wanted, parts, [])
  claim is_permutation(result, (old parts).flat_map(part => part.lines))

  var lines = List<Entry>()
  for part in take parts { lines.append(part.lines) }
  lines.sort_by(line => line.key[..])
  lines
}

// An index that has every column to be shown comes first, since it doesn't need the table.
fn indexes_to_try(source: Table, column: Int, shown: [Int]) -> List<Int> {
  var found = List<Int>()
  for at, derived in source.derived {
    if column != 0 and derived.shape.role is :index and derived.shape.column == column {
      found.push(at)
    }
  }

  found.sorted_by(at => not covers(source.derived[at], shown))
}

fn covers(index: Derived, shown: [Int]) -> Bool {
  shown.all(column => index.shape.entry_columns().has(column))
}

// Returns those of the `remaining` keys that this copy can answer for, with its entries among them.
fn read_derived(
  folder: Path,
  source: Table,
  at: Int,
  remaining: SpanSet,
  edit answer: Answer,
) -> Part {
  require 0 <= at < source.derived.size
  claim never uses files except [Run.open, RunReader.scan]
  claim before Run.open(run, _) { identical(run, source.derived[at].run) }
  claim before RunReader.scan(_, asked, _) {
    every key: List<u8> {
      not (is_in(key, asked.spans) and source.is_entry_damaged(at, key))
    }
  }

  // It answers for each of those keys that's neither known to be damaged nor in a bad page.
  claim if succeeds {
    last RunReader.scan(_, asked, _) returned bad and every key: List<u8> {
      is_in(key, result.keys.spans) == (is_in(key, asked.spans) and not is_in(key, bad))
        and is_in(key, asked.spans)
          == (is_in(key, remaining.spans) and not source.is_entry_damaged(at, key))
    }
  }

  derived = source.derived[at]
  sound = remaining.without(source.suspect_keys(at))
  var entries = List<Entry>()
  unreadable = derived.run.open(folder)
    .scan(sound, (key, value) => { entries.push(Entry { key: copy key, value: copy value }) })

  answer.sources.push("{derived.name}: {entries.size.with_noun("entry", "entries")}")
  if not unreadable.is_empty() {
    answer.warnings.push("went around a page of {derived.name} that fails its checks")
  }

  Part { keys: sound.without(SpanSet.of(unreadable)), lines: entries }
}

fn read_table(
  folder: Path,
  source: Table,
  rows: SpanSet,
  request: Request,
  edit answer: Answer,
) -> Part {
  // Any row could lead to a requested key, unless those are the rows' own keys.
  proved require (request.shape.column == 0 and identical(rows, request.keys))
    or every key: List<u8> { is_in(key, rows.spans) == is_within(key, Span.everything()) }
  claim never uses files except [derive.from_table]
  claim before derive.from_table(_, _, asked, _, _) {
    every key: List<u8> { not (is_in(key, asked.spans) and source.is_row_damaged(key)) }
  }

  // An answer never lacks the rows of a page that turned out to be bad.
  claim if succeeds {
    last derive.from_table(_, _, scanned, requests, _) returned derived
      and derived.unreadable.is_empty()
      and identical(scanned, rows)
      and requests.size == 1
      and identical(requests[0], request)
      and identical(result.keys, request.keys)
      and derived.entries.first() == result.lines
  }

  suspect = source.suspect_rows()
  for span in rows.spans {
    if suspect.overlaps(span) { fail_needs_suspect_rows(source, span) }
  }

  var derivation = derive.from_table(folder, source, rows, [request])
  if not derivation.unreadable.is_empty() { fail_needs_bad_page(source) }
  found = derivation.entries.remove(0)
  answer.sources.push("{source.name}: a scan, for {found.size.with_noun("line", "lines")}")
  Part { keys: request.keys, lines: found }
}

fn project(index: Derived, entry: Entry, shown: [Int]) -> Entry {
  columns = index.shape.entry_columns()
  positions = shown.map(column => columns.find(column) else panic("the index covers the query"))
  Entry { key: entry.key, value: shapes.cells_in(cells.split(entry.key, entry.value), positions) }
}

// Looks up the row of each index entry, and fails if one doesn't bear its entry out, since either
// of the two could be the one that's wrong.
fn fetch_rows(
  folder: Path,
  source: Table,
  index: Derived,
  take entries: List<Entry>,
  shown: [Int],
) -> List<Entry> {
  claim never uses files except [Run.open, RunReader.get]
  claim before Run.open(run, _) { identical(run, source.rows) }
  claim before RunReader.get(_, key) { not source.is_row_damaged(key) }
  claim if succeeds { result.size == (old entries).size }

  entries.sort_by(entry => shapes.row_key_of(entry.key))
  suspect = source.suspect_rows()
  var reader = source.rows.open(folder)
  entries.map(entry => {
    row_key = shapes.row_key_of(entry.key)
    if suspect.has(row_key) { fail_needs_suspect_rows(source, Span.point(row_key)) }
    value = fetch_row(source, edit reader, row_key) else fail_disagreement(source, index, row_key)
    row = cells.split(row_key, value)
    if index.shape.index_entry(row) != entry { fail_disagreement(source, index, row_key) }
    Entry { key: entry.key, value: shapes.cells_in(row, shown) }
  })
}

fn fetch_row(source: Table, edit reader: RunReader, row_key: [u8]) -> List<u8>? {
  match take reader.get(row_key) {
    :found(value) => value
    :absent => none
    :unreadable(_) => fail_needs_bad_page(source)
  }
}

fn fail_needs_suspect_rows(source: Table, needed: Span) -> never {
  hold = source.holds.first_where(one => not one.rows.intersection(needed).is_empty())
    else fail_needs_bad_page(source)
  fail Failure.damaged(
    "the answer depends on {hold.rows.description()} of {source.name}, which is held until it's settled"
  )
}

fn fail_needs_bad_page(source: Table) -> never {
  fail Failure.damaged("the answer needs a page of {source.name} that fails its checks")
}

fn fail_disagreement(source: Table, index: Derived, row_key: [u8]) -> never {
  fail Failure.damaged(
    "{source.name} and {index.name} disagree about row {cells.quoted_text(row_key)}; run check"
  )
}
