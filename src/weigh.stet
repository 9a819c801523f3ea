// Locates the fault behind each difference, by the agreement among a table's copies.
//
// A difference is the derived copy's fault if the vote says so. Otherwise the row is held: neither
// it nor anything derived from it is used or repaired until a person settles it.
import ./catalog { Hold, Table }
import ./cells
import ./differences { Difference }
import ./disputes { Dispute }
import ./drift { Drift }
import ./failure { fail_unsteady }
import ./hearing { Voice }
import ./shapes { Shape }
import ./spans { Span, SpanSet, is_within }
import ./survey { Survey }
import ./unnamed_rows
import ./votes { Vote }

pub type Ruling =
  | repair(Vote?)  // The derived copy is at fault. There's no vote if none was needed.
  | held

pub data Judgement {
  // A hold from an earlier check stays, since the table can't have mended itself.
  holds: List<Hold>,
  held_keys: List<SpanSet>,             // For each derived copy.
  vote_by_row: Map<List<u8>, Vote>,     // The worst of the row's votes.
  erasure_by_row: Map<List<u8>, Vote>,  // The worst that would erase, where that's another one.
}

pub fn Judgement.ruling(self, source: Table, derived: Int, difference: Difference) -> Ruling {
  if @held_keys[derived].has(difference.key) { return :held }
  if source.derived[derived].shape.role is :summary { return :repair(none) }
  row_key = shapes.row_key_of(difference.key)
  if difference.stored is not none and @erasure_by_row.get(row_key) is some(vote) {
    return :repair(vote)
  }

  :repair(@vote_by_row.get(row_key))
}

pub fn judge(folder: Path, source: Table, found: Survey) -> Judgement {
  // No hold ends, and each row whose vote doesn't blame the derived copy is held.
  claim if succeeds {
    every hold in source.holds {
      any kept in result.holds { kept.rows == hold.rows }
    }
  }

  claim if succeeds {
    every row, vote in result.vote_by_row {
      vote.fault() is :derived_copy or any hold in result.holds { is_within(row, hold.rows) }
    }
  }

  voices = hearing.voices_in(source, found)
  earlier = follow_held_rows(folder, source, SpanSet.of(found.unreadable))
  var drifts = drift.of_summaries(source, found, voices, earlier, :named_row)
  if not drifts.is_empty() {
    disputes.each_dispute(folder, source, found, voices, dispute => {
      for edit summary in drifts { summary.foresee(dispute) }
    })
  }

  var by_rows = Map.of(earlier, hold => (hold.rows, hold))
  var vote_by_row = Map<List<u8>, Vote>(), erasure_by_row = Map<List<u8>, Vote>()
  disputes.each_dispute(folder, source, found, voices, dispute => {
    rows = Span.point(dispute.row_key)
    taken = votes_on(dispute, voices, drifts)
    if votes.worst(taken) is some(vote) {
      vote_by_row[dispute.row_key] = vote
      if not vote.would_erase and votes.worst(taken.filter(one => one.would_erase)) is some(other) {
        erasure_by_row[dispute.row_key] = other
      }

      if vote.fault() is not :derived_copy and not by_rows.has(rows) {
        entries = entries_of_row(source, found, voices, dispute)
        by_rows[rows] = Hold { rows, vote, entries }
      }
    }

    if edit by_rows.get(rows) is some(hold) {
      for (derived, key) in dispute.entries { hold.entries.push_unique((derived, Span.point(key))) }
    }
  })

  unexplained = drift.of_summaries(source, found, voices, by_rows.values(), :unnamed_rows)
  for hold in unnamed_rows.holds(folder, source, found, voices, unexplained) {
    invariant has_holds(by_rows, source.holds, vote_by_row)

    _ = by_rows.get_or_insert(hold.rows, hold)
  }

  holds = by_rows.values()
  held_keys = List.filled_by(source.derived.size, at => catalog.held_keys(holds, at))
  Judgement { holds, held_keys, vote_by_row, erasure_by_row }
}

// Returns the table's holds, which now also cover wherever their rows have moved since the last
// check. Otherwise a repair would spread a held row that has gone wrong a second time. `lost` is
// the keys of the pages that this check has found to be bad.
fn follow_held_rows(folder: Path, source: Table, lost: SpanSet) -> List<Hold> {
  claim if succeeds {
    result.map(hold => hold.rows) == source.holds.map(hold => hold.rows)
  }

  var reader = source.rows.open(folder)
  source.holds.map(hold => {
    var entries = hold.entries
    if hold.rows.only_key() is some(key) and not lost.has(key) {
      match reader.get(key) {
        :found(value) => {
          row = cells.split(key, value)
          for at, derived in source.derived {
            place = place_of(derived.shape, row[derived.shape.column], key)
            entries.push_unique((at, place))
          }
        }
        :absent => {}
        :unreadable(_) => fail_unsteady(source.name)
      }
    }

    Hold { ..hold, entries }
  })
}

// Where a row belongs in a derived copy, if it has this cell in the copy's column.
fn place_of(shape: Shape, cell: [u8], row_key: [u8]) -> Span {
  if shape.role is :index { Span.point(concat([cell, row_key])) } else { Span.point(cell) }
}

spec fn has_holds(
  by_rows: Map<Span, Hold>,
  earlier: [Hold],
  vote_by_row: Map<List<u8>, Vote>,
) -> Bool {
  (every rows, hold in by_rows { hold.rows == rows })
    and (every hold in earlier { by_rows.has(hold.rows) })
    and every row, vote in vote_by_row {
      vote.fault() is :derived_copy or any rows, _ in by_rows { is_within(row, rows) }
    }
}

// Takes a vote on each cell in which an index contradicts the table. A copy that doesn't have the
// column has no say, however well it agrees with the table otherwise.
fn votes_on(dispute: Dispute, voices: [Voice], drifts: [Drift]) -> List<Vote> {
  var taken = List<Vote>()
  for account in dispute.accounts {
    for column in dispute.contradicted(account) {
      may_know_more = voices[account.witness].may_know_more
      sides = drifts.map(summary => summary.side(dispute, account, column, may_know_more))
      taken.push(Vote {
        for_table: 1
          + dispute.witnesses_for(column, dispute.in_table[column])
          + sides.count(side => side is :with_table),
        against: dispute.witnesses_for(column, account.version[column])
          + sides.count(side => side is :with_index),
        would_erase: account.version[column] != disputes.no_row,
      })
    }
  }

  taken
}

// Returns everywhere that the row belongs in a derived copy, whichever version of it is true.
fn entries_of_row(
  source: Table,
  found: Survey,
  voices: [Voice],
  dispute: Dispute,
) -> List<(Int, Span)> {
  var entries = List<(Int, Span)>()
  for at, derived in source.derived {
    column = derived.shape.column
    candidates = dispute.candidates(column)

    // If only the table says where the row belongs, its true place could be one that wasn't heard
    // from, or any wrong group.
    is_doubtful = voices[at].hidden_rows.has(dispute.row_key)
      or (derived.shape.role is :summary and not found.copies[at].is_sound())
    could_be_anywhere =
      is_doubtful and dispute.accounts.all(account => account.version[column] is none)
    if candidates.is_empty() or could_be_anywhere { entries.push((at, Span.everything())) }
    for cell in candidates {
      entries.push((at, place_of(derived.shape, cell, dispute.row_key)))
    }
  }

  entries
}
