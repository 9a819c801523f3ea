import system { FakeDisk }
import ./cells
import ./pages { Layout }

with Fs, Disk, FileInfo, FileControl = FakeDisk.new()

type Key = Int where 0 <= it < 40

fn cell(number: Int) -> List<u8> { cells.encode(:int(number)) }

fn new_run() -> Run { Run.new("run", Layout { key: [:int], value: [:int] }) }

fn change_of(values: Map<Key, u8?>) -> Change {
  edits = values.map((key, value) => Edit { key: cell(key), value: value.map(n => cell(n)) })
  Change { edits: edits.sorted_by(one => one.key[..]) }
}

fn setting_all(value: u8) -> Change {
  Change { edits: List.filled_by(40, key => Edit { key: cell(key), value: cell(value) }) }
}

fn apply_alone(edit run: Run, change: Change, may_reuse_space: Bool = true) -> List<Span> {
  var writer = RunWriter.new(".", 16, may_reuse_space)
  writer.apply(edit run, change)
}

fn contents(run: Run) -> List<(Int, Int)> {
  var found = List<(Int, Int)>()
  unreadable = run.open(".").scan(SpanSet.everything(), (key, value) => {
    found.push((Int(cells.decode_int(key)), Int(cells.decode_int(value))))
  })

  expect unreadable == []
  found
}

test "a run agrees with a map, and a transaction leaves the run before it intact" (
  transactions: List<(Map<Key, u8?>, Map<Key, u8?>)>,
) {
  var run = new_run(), model = Map<Int, Int>()
  for (first, second) in transactions.first_items(6) {
    before = copy run
    contents_before = contents(before)
    var writer = RunWriter.new(".", 16, true)
    for values in [first, second] {
      expect writer.apply(edit run, change_of(values)) == []
      for key, value in values {
        if value is some(number) { model[key] = number } else { _ = model.swap_remove(key) }
      }
    }

    expect contents(run) == model.map((key, value) => (key, value)).sorted()
    expect contents(before) == contents_before
    var reader = run.open(".")
    for key in 0..40 {
      expect reader.get(cell(key))
        == if model.get(key) is some(n) { :found(cell(n)) } else { :absent }
    }
  }
}

test "space is reused, unless a query may still be reading it" {
  var run = new_run()
  for value in 1..10 { _ = apply_alone(edit run, setting_all(u8(value))) }
  expect io.read("run").size <= 3 * 16 * run.pages.size

  snapshot = copy run
  for value in 10..13 {
    _ = apply_alone(edit run, setting_all(u8(value)), may_reuse_space: false)
  }

  expect contents(snapshot).all(((_, value)) => value == 9)
}

test "an unreadable page is left alone unless it's expendable" {
  var run = new_run()
  _ = apply_alone(edit run, setting_all(1))
  damaged = copy run.pages[1]
  io.open_to_write("run").write_at(damaged.offset, [0xee])
  expect apply_alone(edit run, setting_all(2)) == [damaged.keys]
  expect run.pages[1] == damaged
  expect run.open(".").scan(SpanSet.everything(), (_, _) => {}) == [damaged.keys]

  change = Change { ..setting_all(3), expendable: SpanSet.of([damaged.keys]) }
  expect apply_alone(edit run, change) == []
  expect contents(run) == List.filled_by(40, key => (key, 3))
}

test "clearing a range removes its entries, and empty pages are joined" {
  var run = new_run()
  _ = apply_alone(edit run, setting_all(1))
  cleared = SpanSet.of([Span.of_cells(cell(1), none)])
  _ = apply_alone(edit run, Change { edits: [], cleared })
  expect contents(run) == [(0, 1)] and run.pages.size == 2
}

test "pages that leave a gap, overlap or stop short are noticed" {
  var run = new_run()
  _ = apply_alone(edit run, setting_all(1))
  refs = run.pages
  expect runs.cover_every_key(refs)
  for wrong in [
    refs[1..],
    refs[..refs.size - 1],
    refs[..1] + refs[2..],
    refs[..2] + refs[1..],
    [],
  ] {
    expect not runs.cover_every_key(wrong)
  }
}
