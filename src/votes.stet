// Decides which side of a disagreement is at fault. Only pages that pass their checks have a vote.
// A page that fails them is at fault whatever the others say.

// The copies on each side of one question about the table.
pub data Vote {
  for_table: Size,    // This counts the table itself.
  against: Size,      // The derived copies that all give the same other answer.
  would_erase: Bool,  // Whether siding with the table would lose what an index says about a row.
}

// From the least serious to the most. Only the first can be repaired without a person.
pub type Fault = derived_copy | undecided | source_table

pub fn Vote.fault(self) -> Fault {
  claim (result is :source_table) == (@against > @for_table)
  claim if @for_table > @against { result is :derived_copy }
  claim if @for_table == @against and not @would_erase { result is :derived_copy }

  // What an index says about a row is never erased unless it's outvoted.
  claim if @would_erase and result is :derived_copy { @for_table > @against }

  if @against > @for_table {
    :source_table
  } else if @against == @for_table and @would_erase {
    :undecided
  } else {
    :derived_copy
  }
}

// Returns the vote that goes worst for the table, which decides for a row with several questions.
pub fn worst(votes: [Vote]) -> Vote? {
  claim (result is none) == votes.is_empty()
  claim if result is some(chosen) {
    votes.has(chosen) and every vote in votes { Int(vote.fault()) <= Int(chosen.fault()) }
  }

  votes.max_by(vote => Int(vote.fault()))
}
