import server/scenarios
import ./helpers { candor, ok, problems, rulings, with_records_and }

// One index and one summary, so that the summary has the deciding vote.
const two_copies: List<Text> = [
  "create-index by_size records size --include branch",
  "create-summary branches records branch --sum size",
]

test "a summary can outvote an index" with scenarios {
  with_records_and(two_copies, () => {
    _ = ok("tamper by_size {each("set 10 1 south", "set 90 9 west", "drop 10 1")}")
    expect rulings() == ["repair by_size (outvoted 2 to 1)"]
  })
}

test "a summary and an index can outvote the table" with scenarios {
  with_records_and(two_copies, () => {
    lie = each(
      "drop 1",
      "set 9 eve 2031 north 5",
      "set 1 ann 2031 west 10",
      "set 1 ann 2031 north 11",
    )
    _ = ok("tamper records {lie}")
    found = rulings()
    expect found.last() == "the table is outvoted 2 to 1"
    expect found[..found.size - 1].all(ruling => ruling == "held")
  })
}

test "a summary that fits both sides has no vote" with scenarios {
  with_records_and(two_copies, () => {
    _ = ok("tamper records set 1 ann 2031 north 40")
    _ = ok("tamper records set 4 cy 2028 north 10")
    expect rulings().count(ruling => ruling == "the vote is tied 1 to 1") == 2
  })
}

test "a summary that's wrong in some other way has no vote" with scenarios {
  with_records_and(two_copies, () => {
    _ = ok("tamper by_size set 90 9 east")
    _ = ok("tamper branches set east 1 7")
    expect rulings().last() == "the vote is tied 1 to 1"
  })
}

test "a summary has no vote on a move to a group that's waiting for repair" with scenarios {
  with_records_and(two_copies, () => {
    _ = ok("tamper branches set south 2 51")
    expect rulings() == ["repair branches"]
    _ = ok("tamper by_size set 10 1 south")
    expect rulings().last() == "the vote is tied 1 to 1"
  })
}

test "a summary that disagrees is held whole if no index knows a held row's group" with scenarios {
  copies: List<Text> = [
    "create-index by_owner records owner",
    "create-summary branches records branch",
  ]
  with_records_and(copies, () => {
    _ = ok("tamper records set 3 eve 2035 west 30")
    expect problems().size == 5 and not rulings().has("repair branches")
    expect candor("totals branches --is south").exit_code == 3
  })
}
