// Finds faults in a table that only its summaries show. When no index has the damaged column,
// several summaries may still be off by the same amount, and so outvote the table without naming a
// row.
import ./catalog { Derived, Hold, Table }
import ./cells
import ./drift { Drift }
import ./failure { fail_unsteady }
import ./hearing { Voice }
import ./spans { Span, SpanSet }
import ./survey { Survey }
import ./votes { Vote }

type Question =
  | row_count
  | total(column: Int)
  | group_sizes(column: Int)
  | transfer(column: Int)  // Whether some rows have gained just what others have lost.

// How far a summary's answer is from the table's, by group or overall. It's empty if they agree.
type Answer = List<(List<u8>, i128)>

// Returns a hold for each row that could explain a vote that the table loses. The drifts leave out
// what other holds already explain.
pub fn holds(
  folder: Path,
  source: Table,
  found: Survey,
  voices: [Voice],
  drifts: [Drift],
) -> List<Hold> {
  var questions: List<Question> = [:row_count], made = List<Hold>()
  for at, column in source.columns {
    if column.kind is :int { questions.push(:total(at)) }
    questions.push(:group_sizes(at))
    if column.kind is :int { questions.push(:transfer(at)) }
  }

  for question in questions {
    answers = drifts.map(summary => answer_of(summary, question))
    for answer in Set.of(answers.filter_map(given => given)) {
      if answer.is_empty() { continue }
      dissenters = drifts.filter(summary => answer_of(summary, question) == answer)
      for_table = 1 + supporters(source, found, voices, drifts, question, dissenters)
      vote = Vote { for_table, against: dissenters.size, would_erase: false }
      if vote.fault() is :derived_copy { continue }

      // Rows that the table has lost could have had any key, and changes that cancel out in some
      // groups can leave no row where the others cross.
      has_lost_rows = question is :row_count and answer[0].1 > 0
      crossing = hold_rows_in_groups(folder, source, voices, dissenters, question, vote)
      if has_lost_rows or crossing.is_empty() {
        return [Hold { rows: Span.everything(), vote, entries: source.whole_copies() }]
      }

      made.append(crossing)
    }
  }

  made
}

// Returns none if the summary has no answer.
fn answer_of(summary: Drift, question: Question) -> Answer? {
  // A wrong number of rows puts everything else off too, so that's the only question then.
  if summary.net[0] != 0 and question is not :row_count { return none }
  var amounts: Answer = match question {
    :row_count => [([], summary.net[0])]
    :total(column) => [([], try total_drift(summary, column))]
    :group_sizes(column) if column == summary.shape.column => size_drifts(summary)
    :group_sizes(_) => return none
    :transfer(column) => [([], i128(Int(try shows_transfer(summary, column))))]
  }

  amounts.retain(((_, amount)) => amount != 0)
  amounts
}

fn size_drifts(summary: Drift) -> Answer {
  summary.by_group.map((group, measures) => (group, measures[0])).sorted()
}

// A summary knows the total of a column of numbers if it sums that column, or groups by it.
fn total_drift(summary: Drift, column: Int) -> i128? {
  if summary.shape.others.find(column) is some(summed) { return summary.net[1 + summed] }
  if summary.shape.column == column { implied_total(size_drifts(summary)) } else { none }
}

// Returns none if the summary doesn't know the column, or is off in a way that no transfer
// explains.
fn shows_transfer(summary: Drift, column: Int) -> Bool? {
  if total_drift(summary, column) != 0 { return none }
  has_other_sizes = summary.by_group.any((_, measures) => measures[0] != 0)
  if summary.shape.column == column { return has_other_sizes }
  if has_other_sizes { return none }
  summed = try summary.shape.others.find(column)
  summary.by_group.any((_, measures) => measures[1 + summed] != 0)
}

// How far these drifts in the sizes of groups move the total of the column that's grouped by.
// Returns none if that overflows, which takes sizes that no table could have.
fn implied_total(sizes: Answer) -> i128? {
  var total: i128 = 0
  for (group, amount) in sizes {
    total = try total.checked_add(try cells.decode_int(group).checked_mul(amount))
  }

  total
}

fn column_of(question: Question) -> Int {
  match question {
    :row_count => 0
    :total(column) | :group_sizes(column) | :transfer(column) => column
  }
}

// Counts the derived copies that were heard in full, and side with the table against `dissenters`.
fn supporters(
  source: Table,
  found: Survey,
  voices: [Voice],
  drifts: [Drift],
  question: Question,
  dissenters: [Drift],
) -> Size {
  // Rows that have swapped groups look just like a transfer.
  var columns: List<Int> = [column_of(question)]
  if question is :transfer(_) { columns.append(dissenters.map(one => one.shape.column)) }

  var count = drifts.count(one => one.damaged.is_empty() and backs_table(one, question, dissenters))
  for at, derived in source.derived {
    is_sound = voices[at].damaged.is_empty() and found.copies[at].is_sound()
    has_columns = columns.all(column => derived.shape.entry_columns().has(column))
    if derived.shape.role is :index and is_sound and has_columns { count += 1 }
  }

  count
}

fn backs_table(summary: Drift, question: Question, dissenters: [Drift]) -> Bool {
  // A summary with other groups could have both ends of a transfer in one of them.
  has_same_groups = dissenters.any(one => one.shape.column == summary.shape.column)
  if question is :transfer(_) and not has_same_groups { return false }
  if answer_of(summary, question) is some(own) { return own.is_empty() }

  // A summary that sums the column can't tell its groups' sizes, but can tell if its total moved.
  question is :group_sizes(column)
    and answer_of(summary, :total(column)) == []
    and implied_total(size_drifts(dissenters[0])) != 0
}

// A wrong row puts its group off in each of the summaries that noticed, so only the rows that are
// in such a group of every one of them are held.
fn hold_rows_in_groups(
  folder: Path,
  source: Table,
  voices: [Voice],
  dissenters: [Drift],
  question: Question,
  vote: Vote,
) -> List<Hold> {
  var made = List<Hold>()
  unreadable = source.rows.open(folder).scan(SpanSet.everything(), (key, value) => {
    row = cells.split(key, value)
    if dissenters.all(summary => summary.by_group.has(row[summary.shape.column])) {
      entries = List.filled_by(source.derived.size, at => {
        (at, keys_in_doubt(source.derived[at], voices[at], row, column_of(question)))
      })

      made.push(Hold { rows: Span.point(key), vote, entries })
    }
  })

  if not unreadable.is_empty() { fail_unsteady(source.name) }
  made
}

// An index entry stays where it is, unless the column that it's sorted by may be wrong, or the
// index couldn't say where it is.
fn keys_in_doubt(derived: Derived, voice: Voice, row: [[u8]], column: Int) -> Span {
  if derived.shape.role is :summary or derived.shape.column == column { return Span.everything() }
  if voice.hidden_rows.has(row[0]) { return Span.everything() }
  Span.point(derived.shape.index_entry(row).key)
}
