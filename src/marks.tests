import server/scenarios { CommandResult }
import ./helpers { candor, header, ok, problems, refusal, with_records }

test "once a check has found a missing entry, queries go around it" with scenarios {
  with_records(() => {
    _ = ok("tamper by_owner drop ann 3")
    expect ok("find records --by owner --is ann --show id") == "id\n1\n"
    expect problems().size == 1
    expect candor("find records --by owner --is ann --show id --explain") == CommandResult {
      stdout: "id\n1\n3\n",
      stderr: "read by_owner: 1 entry\nread records: a scan, for 1 line\n",
    }

    expect candor("find records --by owner --is bob --explain").stderr
      == "read by_owner: 2 entries\n"
    expect ok("status").contains(`suspect in by_owner: key ("ann", 3)`)
  })
}

test "another index on the column stands in for a suspect range" with scenarios {
  with_records(() => {
    _ = ok("create-index spare records owner")
    _ = ok("tamper by_owner drop ann 3")
    _ = problems()
    expect candor("find records --by owner --is ann --explain").stderr
      == "read by_owner: 1 entry\nread spare: 1 entry\n"
  })
}

test "a wrong total is worked out from the table" with scenarios {
  with_records(() => {
    sound = ok("totals branches")
    _ = ok(
      each(
        "tamper branches set east 1 51",
        "tamper branches drop east",
        "tamper branches set x 1 1",
      )
    )
    _ = problems()
    expect ok("totals branches") == sound
  })
}

test "a mark outlives a check that can't read the row behind it" with scenarios {
  with_records(() => {
    _ = ok("tamper by_owner drop ann 3")
    _ = problems()
    _ = ok("tamper records rot 2")
    _ = problems()
    expect candor("find records --by owner --is ann --show id")
      == refusal(3, "the answer needs a page of records that fails its checks")
    expect ok("find records --by owner --is bob --show id") == "id\n2\n6\n"
  })
}

test "a write goes past a bad index page, which isn't trusted if it reads again" with scenarios {
  with_records(() => {
    _ = ok("tamper by_owner rot 1")
    _ = ok("put records -", header + "7,ann,2050,west,1\n")
    _ = ok("tamper by_owner rot 1")
    expect ok("find records --by owner --is ann --show id") == "id\n1\n3\n7\n"
  })
}

test "a write marks a group that can't have counted the row" with scenarios {
  with_records(() => {
    _ = ok("tamper branches set south 1 5")
    _ = ok("delete records 2")
    expect ok("totals branches --is south") == "branch,count,sum_size\nsouth,1,30\n"
  })
}

test "many differences in one range are marked in stretches" {
  range = List.filled_by(130, n => Difference { key: [u8(n)], expected: [], stored: none })
  stretches = marks_for(range, true)
  expect stretches.map(mark => mark.size) == [64, 64, 2]
  expect range.all(one => stretches.count(mark => mark.keys.has(one.key)) == 1)
  expect marks_for(range, false).all(mark => mark.keys.only_key() is not none)
}
