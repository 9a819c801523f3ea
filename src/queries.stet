// Answers queries. An answer is complete, or else the query fails.
import ./catalog { Table }
import ./failure { Failure }
import ./pages { Entry }
import ./spans { Span, SpanSet }

// Returns the rows whose keys are in `wanted`.
pub fn find(folder: Path, source: Table, wanted: Span) -> List<Entry> {
  var found = List<Entry>()
  unreadable = source.rows.open(folder).scan(SpanSet.of([wanted]), (key, value) => {
    found.push(Entry { key: copy key, value: copy value })
  })

  if not unreadable.is_empty() {
    fail Failure.damaged("the answer needs a page of {source.name} that fails its checks")
  }

  found
}
