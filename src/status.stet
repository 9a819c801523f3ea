// Describes what the catalog knows, without reading any page.
import ./catalog { Catalog }
import ./runs { Run }

pub fn lines(current: Catalog) -> List<Text> {
  var out = List<Text>()
  for source in current.tables {
    columns = source.columns.map(column => "{column.name}:{column.kind.name}").join(" ")
    out.push("table {source.name} ({columns}): {size_text(source.rows, "row", "rows")}")
  }

  out
}

fn size_text(run: Run, one: Str, many: Str) -> Text {
  "{run.count().with_noun(one, many)} in {run.pages.size.with_noun("page", "pages")}"
}
