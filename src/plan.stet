// Plans shared scans. A scan of a table costs the same however many ranges it serves, from however
// many derived copies, so each scan takes on as many as fit in memory.

// Each job is a range, with the number of entries that it has to hold. Returns how many of the
// first jobs can share one scan. A job that's over the budget by itself gets a scan of its own.
pub fn jobs_in_scan(sizes: [Size], budget: Size) -> Int {
  claim 0 <= result <= sizes.size
  claim sizes.is_empty() or result > 0
  claim result == 1 or sizes[..result].sum() <= budget
  claim result == sizes.size or sizes[..result + 1].sum() > budget

  var used = 0
  for at, size in sizes {
    if at > 0 and used + size > budget { return at }
    used += size
  }

  sizes.size
}

expect jobs_in_scan([3, 4, 3, 1], 10) == 3
expect jobs_in_scan([30, 0, 1], 10) == 1
expect jobs_in_scan([], 10) == 0
