// Lets a summary take part in a dispute about a row. A summary doesn't name rows, but if an index
// is right about one, the summary's measures differ from the table's in a way that can be foreseen.
import ./catalog { Hold, Table }
import ./cells
import ./disputes { Account, Dispute }
import ./hearing { Ballot, Voice }
import ./shapes { Shape }
import ./spans { SpanSet }
import ./survey { Survey }

// Stands for all of a summary's groups together. No real group has this key.
const all_groups: List<u8> = []

// How one summary differs from its table.
pub data Drift {
  shape: Shape,
  damaged: SpanSet,  // The groups that can't vote for the table.
  silent: SpanSet,  // Those of them that have no vote at all, and are left out of `by_group`.
  by_group: Map<List<u8>, List<i128>> = Map(),  // The stored measures less the table's.
  net: List<i128>,  // The same, for all the groups together.

  // How far a measure would have drifted if all that an index says were true. The key is the index,
  // the group and the measure.
  foreseen: Map<(Int, List<u8>, Int), i128> = Map(),
}

// Returns the drift of each summary that was compared, apart from the groups that are held.
pub fn of_summaries(
  source: Table,
  found: Survey,
  voices: [Voice],
  holds: [Hold],
  ballot: Ballot,
) -> List<Drift> {
  var drifts = List<Drift>()
  for at, derived in source.derived {
    if derived.shape.role is :index or not found.copies[at].is_compared { continue }
    held = catalog.held_keys(holds, at)
    damaged = SpanSet.of(voices[at].damaged.spans + held.spans)
    silent = voices[at].silent_groups(ballot, held)
    var drift = Drift {
      shape: derived.shape,
      damaged,
      silent,
      net: derived.shape.measures_of(none),
    }

    for range in found.copies[at].by_page {
      for difference in range {
        if silent.has(difference.key) { continue }
        stored = derived.shape.measures_of(difference.stored)
        expected = derived.shape.measures_of(difference.expected)
        amounts = List.filled_by(stored.size, measure => stored[measure] - expected[measure])
        for measure, amount in amounts { drift.net[measure] += amount }
        drift.by_group[difference.key] = amounts
      }
    }

    drifts.push(drift)
  }

  drifts
}

// A change in one measure of one group.
data Shift { group: List<u8>, measure: Int, amount: i128 }

// Returns what this summary would show if the account were right about a column, and the table
// wrong.
fn Drift.shifts(self, dispute: Dispute, account: Account, column: Int) -> List<Shift> {
  claimed = account.version[column] else panic("an account contradicts only what it knows")
  if dispute.in_table[0] == disputes.no_row {
    // The table has no such row, so only the indexes can say which group it's in.
    known = dispute.candidates(@shape.column)
    return [
      Shift { group: if known.size == 1 { known[0] } else { all_groups }, measure: 0, amount: 1 },
    ]
  }

  group = dispute.cell_in_table(@shape.column)
  leaves = Shift { group, measure: 0, amount: -1 }
  if column == 0 { return [leaves] }
  if column == @shape.column {
    return [leaves, Shift { group: claimed, measure: 0, amount: 1 }]
  }

  summed = @shape.others.find(column) else return []
  actual = dispute.cell_in_table(column)
  [
    Shift {
      group,
      measure: summed + 1,
      amount: cells.decode_int(claimed) - cells.decode_int(actual),
    },
  ]
}

// This has to be given every dispute before `side` is asked about any.
pub fn Drift.foresee(edit self, dispute: Dispute) {
  for account in dispute.accounts {
    for column in dispute.contradicted(account) {
      for shift in @shifts(dispute, account, column) {
        for group in Set.of([shift.group, copy all_groups]) {
          @foreseen.get_or_insert((account.witness, group, shift.measure), 0) += shift.amount
        }
      }
    }
  }
}

pub type Side = with_table | with_index | neither

// If the index `may_know_more`, it may have had other claims, which weren't foreseen.
pub fn Drift.side(
  self,
  dispute: Dispute,
  account: Account,
  column: Int,
  may_know_more: Bool,
) -> Side {
  shifts = @shifts(dispute, account, column)
  if shifts.is_empty() or shifts.any(shift => has_group(@silent, shift.group)) { return :neither }
  is_borne_out = shifts.all(shift => @measured(shift).sign() == shift.amount.sign())

  // A write that corrects a row leaves its old entry in an index, and may leave its old group
  // marked. Those two aren't a case against the new row.
  if shifts.any(shift => has_group(@damaged, shift.group)) {
    return if is_borne_out and not dispute.has_twice(account.witness) {
      :with_index
    } else {
      :neither
    }
  }

  if is_borne_out { return :with_index }

  // If the index's claims cancel out, as when two rows have swapped groups, a summary that matches
  // the table matches the index just as well. That takes all of its claims to rule out.
  is_telling = not may_know_more
    and shifts.all(shift => @foreseen.get((account.witness, shift.group, shift.measure)) != 0)
  if is_telling and shifts.all(shift => @matches_table(shift.group)) {
    :with_table
  } else {
    :neither
  }
}

fn has_group(groups: SpanSet, group: [u8]) -> Bool {
  if group == all_groups { not groups.is_empty() } else { groups.has(group) }
}

fn Drift.matches_table(self, group: [u8]) -> Bool {
  if group == all_groups { @by_group.is_empty() } else { not @by_group.has(group) }
}

fn Drift.measured(self, shift: Shift) -> i128 {
  if shift.group == all_groups { return @net[shift.measure] }
  measures = @by_group.get(shift.group) else return 0
  measures[shift.measure]
}
