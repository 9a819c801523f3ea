// Adds up entries' checksums. The sum doesn't depend on their order, since a table gives its rows
// in another order than an index's, and it can be kept in step as rows change.
import ./pages
import ./run_writer { Edit }

pub data Tally { count: Size = 0, checksum: u64 = 0 }

pub fn Tally.add(edit self, key: [u8], value: [u8]) {
  @count += 1
  @checksum = @checksum +% pages.entry_checksum(key, value)
}

// A row that isn't there adds nothing to a sum.
pub fn checksum_of(key: [u8], value: List<u8>?) -> u64 {
  if value is some(given) { pages.entry_checksum(key, given) } else { 0 }
}

// Returns what a sum becomes when an edit replaces `old_value`.
pub fn after_edit(sum: u64, one: Edit, old_value: List<u8>?) -> u64 {
  sum +% checksum_of(one.key, one.value) -% checksum_of(one.key, old_value)
}
