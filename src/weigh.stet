// Locates the fault behind each difference, by the agreement among a table's copies.
//
// A difference is the derived copy's fault if the vote says so. Otherwise the row is held: neither
// it nor anything derived from it is used or repaired until a person settles it.
import ./catalog { Hold, Table }
import ./disputes { Dispute, Silence }
import ./drift { Drift }
import ./spans { Span, SpanSet }
import ./survey { Survey }
import ./votes { Vote }

pub type Ruling =
  | repair(Vote?)  // The derived copy is at fault. There's no vote if none was needed.
  | held

pub data Judgement {
  holds: Map<Span, Hold>,  // By their rows. A hold from an earlier check stays.
  rulings: Map<(Int, List<u8>), Ruling> = Map(),  // By the derived copy and the entry's key.
}

pub fn Judgement.ruling(self, derived: Int, key: [u8]) -> Ruling {
  @rulings.get((derived, copy key)) else panic("every difference is given a ruling")
}

pub fn judge(folder: Path, source: Table, found: Survey) -> Judgement {
  silences = List.filled_by(source.derived.size, at => disputes.silence_of(source, found, at))
  var drifts = drift.of_summaries(source, found, silences)
  if not drifts.is_empty() {
    disputes.each_dispute(folder, source, found, silences, dispute => {
      for edit summary in drifts { summary.foresee(dispute) }
    })
  }

  var judgement = Judgement { holds: Map.of(source.holds, hold => (hold.rows, hold)) }
  disputes.each_dispute(folder, source, found, silences, dispute => {
    judgement.rule_on_row(source, found, dispute, votes.worst(votes_on(dispute, drifts)))
  })

  judgement.rule_on_summaries(source, found)
  judgement
}

// Takes a vote on each cell in which an index contradicts the table. A copy that doesn't have the
// column has no say, however well it agrees with the table otherwise.
fn votes_on(dispute: Dispute, drifts: [Drift]) -> List<Vote> {
  var taken = List<Vote>()
  for account in dispute.accounts {
    for column in dispute.contradicted(account) {
      sides = drifts.map(summary => summary.side(dispute, account, column))
      taken.push(Vote {
        for_table: 1
          + dispute.witnesses_for(column, dispute.in_table[column])
          + sides.count(side => side is :with_table),
        against: dispute.witnesses_for(column, account.version[column])
          + sides.count(side => side is :with_index),
        would_erase: account.version[column] != disputes.no_row,
      })
    }
  }

  taken
}

fn Judgement.rule_on_row(edit self, source: Table, found: Survey, dispute: Dispute, vote: Vote?) {
  rows = Span.point(dispute.row_key)
  if vote is some(taken) and taken.fault() is not :derived_copy and not @holds.has(rows) {
    @holds[rows] = Hold { rows, vote: taken, entries: entries_of_row(source, found, dispute) }
  }

  var ruling = Ruling.repair(vote)
  if edit @holds.get(rows) is some(hold) {
    for (derived, key) in dispute.entries { hold.entries.push_unique((derived, Span.point(key))) }
    ruling = :held
  }

  for entry in dispute.entries { @rulings[entry] = ruling }
}

// Returns everywhere that the row belongs in a derived copy, whichever version of it is true.
fn entries_of_row(source: Table, found: Survey, dispute: Dispute) -> List<(Int, Span)> {
  var entries = List<(Int, Span)>()
  for at, derived in source.derived {
    column = derived.shape.column
    candidates = dispute.candidates(column)

    // If only the table says which group the row is in, any wrong group could be the row's true
    // one.
    could_be_anywhere = derived.shape.role is :summary
      and not found.copies[at].mismatched.is_empty()
      and dispute.accounts.all(account => account.version[column] is none)
    if candidates.is_empty() or could_be_anywhere { entries.push((at, Span.everything())) }
    for cell in candidates {
      key = if derived.shape.role is :index { concat([cell, dispute.row_key]) } else { cell }
      entries.push((at, Span.point(key)))
    }
  }

  entries
}

// A summary's difference is held if a held row could explain it.
fn Judgement.rule_on_summaries(edit self, source: Table, found: Survey) {
  holds = @holds.values()
  for at, derived in source.derived {
    if derived.shape.role is :index { continue }
    held = catalog.held_keys(holds, at)
    for range in found.copies[at].mismatched {
      for difference in range {
        @rulings[(at, difference.key)] = if held.has(difference.key) {
          :held
        } else {
          :repair(none)
        }
      }
    }
  }
}
