// Tells whether a table has changed by itself since its last check, or since it was made.
//
// A bad page or a summary's group is rebuilt from the rows with nothing to compare them with, and
// the copy then votes for them. So they have to be the rows that the check judged, or that people
// have written since.
import ./run_writer { Edit }
import ./runs { Run }
import ./tallies

pub data Seal {
  rows: u64,   // The sum of the checksums that the rows should have.
  pages: u64,  // The same for the pages that the check, or the last write, left them in.
}

pub fn Seal.of(run: Run, rows: u64) -> Seal { Seal { rows, pages: checksum_of_pages(run) } }

// Whether the pages are those that the check, or the last write, left.
pub fn Seal.is_intact(self, run: Run) -> Bool { @pages == checksum_of_pages(run) }

// Returns what the rows should add up to after a person's write, or none if the seal is broken.
// `old_values` has what the table had for each edit.
pub fn Seal.rows_after(self, run: Run, edits: [Edit], old_values: [List<u8>?]) -> u64? {
  // A write can't tell if the row that it replaces is wrong. If that were taken out of the sum, the
  // sum would match again once the table lost the write.
  if not @is_intact(run) { return none }

  var sum = @rows
  for at, one in edits { sum = tallies.after_edit(sum, one, old_values[at]) }
  sum
}

fn checksum_of_pages(run: Run) -> u64 {
  var sum: u64 = 0
  for ref in run.pages {
    if ref.count > 0 { sum = sum +% ref.checksum }
  }

  sum
}
