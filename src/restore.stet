// Replaces a table's bad pages with rows from a backup, at a person's request.
import ./catalog { Table }
import ./failure { Failure }
import ./pages { Entry }
import ./run_writer { Change, RunWriter }
import ./spans { SpanSet }

// The rows of `backup` that belong in sound pages are ignored. The derived copies aren't changed,
// so that a check can use them to judge what was restored. Returns how many pages were replaced.
pub fn bad_pages(
  folder: Path,
  edit writer: RunWriter,
  edit source: Table,
  backup: [Entry],
  allows_changes: Bool,
) -> Int {
  unreadable = source.rows.open(folder).scan(SpanSet.everything(), (_, _) => {})
  var restored = List<Entry>()
  for keys in unreadable {
    rows = pages.entries_within(backup, keys)
    position = source.rows.page_of(keys.low)

    // The catalog still has the lost page's checksum, which tells a stale backup from a good one.
    ref = source.rows.pages[position]
    if not allows_changes and pages.checksum(pages.encode(rows)) != ref.checksum {
      fail Failure.invalid(
        "the backup's rows aren't the ones that were in page {position + 1} (it has {rows.size} "
          + "for {ref.count}); use --allow-changes to take them anyway"
      )
    }

    restored.extend(rows)
  }

  change = Change { edits: run_writer.setting(restored), expendable: SpanSet.of(unreadable) }
  _ = writer.apply(edit source.rows, change)  // It skips only pages that aren't expendable.
  unreadable.size
}
