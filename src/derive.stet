// Works out what a table's derived copies should hold.
import ./catalog { Table }
import ./cells
import ./pages { Entry }
import ./runs { Run, RunReader }
import ./shapes { Shape }
import ./spans { Span, SpanSet }
import ./tallies { Tally }

// Some of the keys of one derived copy.
pub data Request { shape: Shape, keys: SpanSet }

// Is given rows, and keeps the entries that they lead to among the keys of a request.
pub type Collector {
  request: Request,
  entries: List<Entry> = [],
  groups: Map<List<u8>, List<i128>> = Map(),
  scratch: List<u8> = [],
}

pub fn Collector.new(request: Request) -> Collector { Collector { request } }

pub fn Collector.add_row(edit self, row: [[u8]]) {
  shape = @request.shape
  match shape.role {
    :index => {
      shape.write_index_key(row, edit @scratch)
      if @request.keys.has(@scratch) { @entries.push(shape.index_entry(row)) }
    }
    :summary => if @request.keys.has(row[shape.column]) {
      edit measures = @groups.get_or_insert_by(row[shape.column], () => shape.measures_of(none))
      shape.add_measures(row, edit measures)
    }
  }
}

// Returns the entries in order.
pub fn Collector.finish(take self) -> List<Entry> {
  claim pages.are_sorted(result)

  var entries = take @entries
  for key, measures in @groups {
    entries.push(Entry { key, value: shapes.value_of_measures(measures) })
  }

  entries.sort_by(entry => entry.key[..])
  entries
}

pub data Derivation {
  entries: List<List<Entry>>,  // For each request.
  unreadable: List<Span>,  // The ranges of the table's pages that failed, and so gave no entries.
  checksum: u64,  // The sum of the checksums of the rows that were read, if it was asked for.
}

// Serves all the requests with one scan of the rows whose keys are in `rows`.
pub fn from_table(
  folder: Path,
  source: Table,
  rows: SpanSet,
  requests: [Request],
  wants_checksum: Bool = false,
) -> Derivation {
  // It reads nothing but those rows of that table, and passes on which pages were bad.
  claim never uses files except [Run.open, RunReader.scan]
  claim before Run.open(run, _) { identical(run, source.rows) }
  claim before RunReader.scan(_, asked, _) { identical(asked, rows) }
  claim if succeeds {
    last RunReader.scan returned bad and result.unreadable == bad
  }

  claim if succeeds {
    every entries in result.entries { pages.are_sorted(entries) }
  }

  var collectors = requests.map(request => Collector.new(request))
  var all_rows = Tally {}
  unreadable = source.rows.open(folder).scan(rows, (key, value) => {
    if wants_checksum { all_rows.add(key, value) }
    row = cells.split(key, value)
    for edit collector in collectors {
      if not collector.request.keys.is_empty() { collector.add_row(row) }
    }
  })

  var entries = List<List<Entry>>()
  for collector in take collectors { entries.push(collector.finish()) }
  Derivation { entries, unreadable, checksum: all_rows.checksum }
}
