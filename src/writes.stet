// Changes a table at the user's request, and keeps its derived copies in step.
import ./belief
import ./catalog { Derived, Table }
import ./cells
import ./check
import ./derive { Collector, Request }
import ./failure { Failure, fail_bad_page, fail_row_in_bad_page }
import ./marks
import ./pages { Entry }
import ./rebuild
import ./run_writer { Change, Edit, RunWriter }
import ./seals { Seal }
import ./settlements
import ./shapes
import ./spans { Span, SpanSet }
import ./survey
import ./weigh

// Fills a new derived copy from the table, and adds it.
pub fn add_derived(folder: Path, edit writer: RunWriter, edit source: Table, take added: Derived) {
  claim identical(source.rows, old source.rows)
  claim before RunWriter.apply(_, run, change) {
    identical(run, (old added).run)
      and last derive.from_table returned derived
      and derived.unreadable.is_empty()
      and any entries in derived.entries { rebuild.sets_only(change.edits, entries) }
  }

  // It's made only if a check would read every page, and hold no row.
  claim before RunWriter.apply(_, _, _) {
    settlements.review returned _
      and last survey.of_table(_, scanned, _) returned found
      and identical(scanned.rows, (old source).rows)
      and found.unreadable.is_empty()
      and (every one in found.copies { one.unreadable.is_empty() })
      and last weigh.judge(_, _, weighed) returned judged
      and identical(weighed, found)
      and judged.holds.is_empty()
  }

  // The new copy would repeat the table's side of each dispute, and then have a vote on it.
  assessed = check.assess(folder, edit source, check.default_batch, :refuse)
  if assessed.judgement.holds.first() is some(hold) {
    fail Failure.damaged("{source.name} may be wrong about {hold.rows.description()}; run check")
  }

  request = Request { shape: added.shape, keys: SpanSet.everything() }
  var derivation = derive.from_table(folder, source, SpanSet.everything(), [request])
  if not derivation.unreadable.is_empty() { fail_bad_page(source.name) }
  _ = writer.apply(edit added.run, Change {
    edits: run_writer.setting(derivation.entries.remove(0)),
  })

  source.derived.push(added)
}

// Sets or removes rows, which settles any that were held. The edits are in order, with no key
// twice. Returns how many of the rows were there before.
pub fn write_rows(
  folder: Path,
  edit writer: RunWriter,
  edit source: Table,
  take edits: List<Edit>,
) -> Int {
  old_values = source.rows.values_under(
    folder,
    edits,
    one => one.key[..],
    key => { fail_row_in_bad_page(source.name, key) },
  )

  sealed_rows = source.seal?.rows_after(source.rows, edits, old_values)
  belief.record_write(edit source)

  // A whole table's settlement is a sum like the seal's, and mustn't have a wrong row taken out.
  if sealed_rows is none and source.settled.has(Span.everything()) {
    settlements.review(folder, edit source)
  }

  for at in 0..source.derived.size {
    edit derived = source.derived[at]
    (before, after) = entries_before_and_after(derived, edits, old_values)

    // Damage to a derived copy doesn't stop a write. What can't be kept in step is marked.
    var left_behind = List<Span>()
    derived_edits = match derived.shape.role {
      :index => index_edits(before, after)
      :summary => summary_edits(folder, derived, before, after, edit left_behind)
    }

    marks.pardon(edit derived, derived_edits)
    left_behind.append(writer.apply(edit derived.run, Change { edits: derived_edits }))
    marks.add_unexamined(edit source, at, left_behind)
  }

  settlements.write(edit source, edits, old_values)
  skipped = writer.apply(edit source.rows, Change { edits })
  if not skipped.is_empty() {
    fail Failure.damaged("a page of {source.name} has just failed")
  }

  source.seal = sealed_rows.map(rows => Seal.of(source.rows, rows))
  old_values.count(value => value is not none)
}

// Returns the entries that the edited rows led to, and those that they lead to now.
fn entries_before_and_after(
  derived: Derived,
  edits: [Edit],
  old_values: [List<u8>?],
) -> (List<Entry>, List<Entry>) {
  request = Request { shape: derived.shape, keys: SpanSet.everything() }
  var before = Collector.new(request), after = Collector.new(request)
  for at, one in edits {
    if old_values[at] is some(value) { before.add_row(cells.split(one.key, value)) }
    if one.value is some(value) { after.add_row(cells.split(one.key, value)) }
  }

  (before.finish(), after.finish())
}

fn index_edits(before: [Entry], take after: List<Entry>) -> List<Edit> {
  var edits = run_writer.setting(after)
  for entry in before { edits.push(Edit { key: entry.key, value: none }) }

  // The sort is stable, so where a key is both set and removed, the edit that sets it is kept.
  edits.sort_by(one => one.key[..])
  edits.dedup_by(one => one.key[..])
  edits
}

// Takes the measures of the old rows out of their groups, and adds those of the new ones.
fn summary_edits(
  folder: Path,
  summary: Derived,
  before: [Entry],
  after: [Entry],
  edit left_behind: List<Span>,
) -> List<Edit> {
  old_values = Map.of(before, entry => (entry.key, entry.value))
  new_values = Map.of(after, entry => (entry.key, entry.value))
  var groups = (old_values.keys() + new_values.keys()).sorted()
  groups.dedup()
  var reader = summary.run.open(folder), edits = List<Edit>()
  for key in groups {
    stored: List<u8>? = match take reader.get(key) {
      :found(value) => value
      :absent => none
      :unreadable(keys) => {
        left_behind.push(keys)
        continue
      }
    }

    measures = adjusted(
      summary.shape.measures_of(stored),
      summary.shape.measures_of(old_values.get(key)),
      summary.shape.measures_of(new_values.get(key)),
    ) else {
      left_behind.push(Span.point(key))
      continue
    }

    value = if measures[0] == 0 { none } else { some(shapes.value_of_measures(measures)) }
    edits.push(Edit { key, value })
  }

  edits
}

// Returns none if the stored measures can't have included the removed ones.
fn adjusted(stored: [i128], removed: [i128], added: [i128]) -> List<i128>? {
  if stored[0] < removed[0] or (stored[0] == removed[0] and stored != removed) { return none }
  List.filled_by(stored.size, at => stored[at] - removed[at] + added[at])
}
