// Describes what the catalog knows, without reading any page.
import ./catalog { Catalog, Derived, Table }
import ./repair { Readiness }
import ./report
import ./runs { Run }
import ./spans { SpanSet }

pub fn lines(current: Catalog) -> List<Text> {
  var out = List<Text>()
  for source in current.tables {
    columns = source.columns.map(column => "{column.name}:{column.kind.name}").join(" ")
    out.push("table {source.name} ({columns}): {size_text(source.rows, "row", "rows")}")
    for derived in source.derived {
      out.push("  {definition(source, derived)}: {size_text(derived.run, "entry", "entries")}")
    }

    for keys in source.unreadable {
      out.push("  unreadable in {source.name}: {keys.description()}")
    }

    for hold in source.holds { out.push("  {report.hold_text(source, hold)}") }
    for derived in source.derived {
      for mark in derived.marks {
        out.push("  suspect in {derived.name}: {mark.keys.description()}")
      }
    }
  }

  out
}

fn definition(source: Table, derived: Derived) -> Text {
  var text =
    "{derived.shape.role.name} {derived.name} on {source.columns[derived.shape.column].name}"
  for column in derived.shape.others { text.add(", with {source.columns[column].name}") }
  text
}

fn size_text(run: Run, one: Str, many: Str) -> Text {
  "{run.count().with_noun(one, many)} in {run.pages.size.with_noun("page", "pages")}"
}

// Counts each kind of known damage that's still there.
pub fn work_left(current: Catalog) -> List<Text> {
  var states = List<Readiness>()
  for source in current.tables {
    unreadable = SpanSet.of(source.unreadable)
    for derived in source.derived {
      states.append(derived.marks.map(mark => repair.readiness(source, derived, mark, unreadable)))
    }
  }

  counts = [
    (states.count(state => state is :ready), "range to rebuild", "ranges to rebuild"),
    (states.count(state => state is :needs_check), "range to check first", "ranges to check first"),
    (
      states.count(state => state is :needs_table),
      "range that needs bad table pages",
      "ranges that need bad table pages",
    ),
    (current.tables.sum(source => source.unreadable.size), "bad table page", "bad table pages"),
    (current.tables.sum(source => source.holds.size), "hold", "holds"),
  ]

  counts
    .filter(((count, _, _)) => count > 0)
    .map(((count, one, many)) => count.with_noun(one, many))
}
