// Finds faults in a table that only its summaries show. When no index has the damaged column,
// several summaries may still be off by the same amount, and so outvote the table without naming a
// row.
import ./catalog { Derived, Hold, Table }
import ./cells
import ./drift { Drift }
import ./spans { Span, SpanSet }
import ./survey { Survey }
import ./votes { Vote }

type Question = row_count | total(column: Int) | group_sizes(column: Int)

// How far a summary's answer is from the table's, by group or overall. It's empty if they agree.
type Answer = List<(List<u8>, i128)>

// Returns a hold for each row that could explain a vote that the table loses. The drifts leave out
// what other holds already explain.
pub fn holds(folder: Path, source: Table, found: Survey, drifts: [Drift]) -> List<Hold> {
  var questions: List<Question> = [:row_count], made = List<Hold>()
  for column in 0..source.columns.size { questions.extend([:total(column), :group_sizes(column)]) }
  for question in questions {
    answers = drifts.map(summary => answer_of(summary, question))
    for answer in Set.of(answers.filter_map(given => given)) {
      if answer.is_empty() { continue }
      dissenters = drifts.filter(summary => answer_of(summary, question) == answer)
      for_table = 1 + supporters(source, found, drifts, question)
      vote = Vote { for_table, against: dissenters.size, would_erase: false }
      if vote.fault() is :derived_copy { continue }

      // Rows that the table has lost could have had any key.
      if question is :row_count and answer[0].1 > 0 {
        entries = List.filled_by(source.derived.size, at => (at, Span.everything()))
        return [Hold { rows: Span.everything(), vote, entries }]
      }

      made.append(hold_rows_in_groups(folder, source, dissenters, question, vote))
    }
  }

  made
}

// Returns none if the summary has no answer.
fn answer_of(summary: Drift, question: Question) -> Answer? {
  // A wrong number of rows puts everything else off too, so that's the only question then.
  if summary.net[0] != 0 and question is not :row_count { return none }
  var amounts: Answer = match question {
    :row_count => [([], summary.net[0])]
    :total(column) => [([], summary.net[1 + try summary.shape.others.find(column)])]
    :group_sizes(column) if column == summary.shape.column =>
      summary.by_group.map((group, measures) => (group, measures[0])).sorted()
    :group_sizes(_) => return none
  }

  amounts.retain(((_, amount)) => amount != 0)
  amounts
}

fn column_of(question: Question) -> Int {
  match question {
    :row_count => 0
    :total(column) | :group_sizes(column) => column
  }
}

// Counts the derived copies that know the answer, were heard in full, and agree with the table.
fn supporters(source: Table, found: Survey, drifts: [Drift], question: Question) -> Size {
  var count = drifts.count(one => one.unheard.is_empty() and answer_of(one, question) == [])
  for at, derived in source.derived {
    is_sound = found.copies[at].unreadable.is_empty() and found.copies[at].mismatched.is_empty()
    has_column = derived.shape.entry_columns().has(column_of(question))
    if derived.shape.role is :index and is_sound and has_column { count += 1 }
  }

  count
}

// A wrong row puts its group off in each of the summaries that noticed, so only the rows that are
// in such a group of every one of them are held.
fn hold_rows_in_groups(
  folder: Path,
  source: Table,
  dissenters: [Drift],
  question: Question,
  vote: Vote,
) -> List<Hold> {
  var made = List<Hold>()
  unreadable = source.rows.open(folder).scan(SpanSet.everything(), (key, value) => {
    row = cells.split(key, value)
    if dissenters.all(summary => summary.by_group.has(row[summary.shape.column])) {
      entries = List.filled_by(source.derived.size, at => {
        (at, keys_in_doubt(source.derived[at], row, column_of(question)))
      })

      made.push(Hold { rows: Span.point(key), vote, entries })
    }
  })

  if not unreadable.is_empty() { survey.fail_unsteady(source.name) }
  made
}

// An index entry stays where it is, unless the column that it's sorted by may be wrong.
fn keys_in_doubt(derived: Derived, row: [[u8]], column: Int) -> Span {
  if derived.shape.role is :summary or derived.shape.column == column { return Span.everything() }
  Span.point(derived.shape.index_entry(row).key)
}
