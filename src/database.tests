import system { FakeDisk }
import ./catalog { Column }
import ./cells
import ./queries
import ./run_writer { Edit }
import ./spans { Span }
import ./writes

with Fs, Disk, FileInfo, FileControl = FakeDisk.new()

fn set_row(value: Int) {
  change("db", (edit current, edit writer) => {
    row = Edit { key: cells.encode(:int(1)), value: cells.encode(:int(value)) }
    _ = writes.write_rows("db", edit writer, edit current.tables[0], [row])
  })
}

fn value_in(current: Catalog) -> i128 {
  cells.decode_int(queries.find("db", current.tables[0], 0, Span.everything(), [1]).lines[0].value)
}

test "a slow query keeps its pages through many changes, and their space is reused afterwards" {
  var empty = Catalog { page_size: 64 }
  empty.add_table("t", [Column { name: "id", kind: :int }, Column { name: "value", kind: :int }])
  create("db", empty)
  set_row(1)
  read("db", snapshot => {
    for value in 2..6 { set_row(value) }
    expect value_in(snapshot) == 1
  })

  size = io.read("db/t.table").size
  for value in 6..20 { set_row(value) }
  expect read("db", value_in) == 19 and io.read("db/t.table").size == size
}
