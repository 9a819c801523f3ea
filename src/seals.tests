// Tests for a table that goes wrong between a check and its repair.
import server/scenarios
import ./helpers { candor, ok, problems, refusal, with_ann_and_bob }

// A second copy that knows the year, and the damage that a check then finds.
const damaged_copies: List<(Text, Text)> = [
  ("create-index j t owner --include year", "tamper i rot 1"),
  ("create-summary s t owner --sum year", "tamper s drop ann"),
]

test "a row that goes wrong after a check is held, and doesn't win" with scenarios {
  with_ann_and_bob(() => {
    (definition, damage) = each(damaged_copies)
    _ = ok("create-index i t year")
    _ = ok(definition)
    _ = ok(damage)
    expect problems().size == 1
    _ = ok("tamper t set 1 ann 2025")
    refused = candor("repair")
    expect refused.exit_code == 1 and refused.stdout.ends_with("\nleft: 1 range to check first\n")
    expect problems().last() == "held in t: key 1"
    expect candor("repair").exit_code == 1
    expect problems().any(line => line.contains("year=2031"))
    expect candor("find t --by year --to 2026")
      == refusal(3, "the answer depends on key 1 of t, which is held until it's settled")
  })
}
