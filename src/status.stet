// Describes what the catalog knows, without reading any page.
import ./catalog { Catalog, Derived, Table }
import ./report
import ./runs { Run }

pub fn lines(current: Catalog) -> List<Text> {
  var out = List<Text>()
  for source in current.tables {
    columns = source.columns.map(column => "{column.name}:{column.kind.name}").join(" ")
    out.push("table {source.name} ({columns}): {size_text(source.rows, "row", "rows")}")
    for derived in source.derived {
      out.push("  {definition(source, derived)}: {size_text(derived.run, "entry", "entries")}")
    }

    for keys in source.unreadable {
      out.push("  unreadable in {source.name}: {keys.description()}")
    }

    for hold in source.holds { out.push("  {report.hold_text(source, hold)}") }
    for derived in source.derived {
      for mark in derived.marks {
        out.push("  suspect in {derived.name}: {mark.keys.description()}")
      }
    }
  }

  out
}

fn definition(source: Table, derived: Derived) -> Text {
  var text =
    "{derived.shape.role.name} {derived.name} on {source.columns[derived.shape.column].name}"
  for column in derived.shape.others { text.add(", with {source.columns[column].name}") }
  text
}

fn size_text(run: Run, one: Str, many: Str) -> Text {
  "{run.count().with_noun(one, many)} in {run.pages.size.with_noun("page", "pages")}"
}
