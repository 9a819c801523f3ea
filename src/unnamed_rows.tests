import server/scenarios
import ./helpers { candor, header, ok, problems, rulings, sample_rows, with_machine }

fn with_two_summaries(scene: fn()) {
  with_machine(() => {
    _ = ok("init --practice")
    _ = ok("create-table records id:int owner:text keep_until:int branch:text size:int")
    _ = ok("put records -", header + sample_rows)
    _ = ok("create-summary branches records branch --sum size")
    _ = ok("create-summary owners records owner --sum size")
    scene()
  })
}

test "two summaries that are off alike point to the row where their groups cross" with scenarios {
  with_two_summaries(() => {
    _ = ok("create-index by_year records keep_until")
    _ = ok("tamper records set 3 ann 2035 south 31")
    expect rulings() == ["held", "held", "the table is outvoted 2 to 1"]
    expect problems().last() == "held in records: key 3"
    expect ok("find records --by keep_until --is 2031 --show size") == "size\n10\n"

    _ = ok("put records -", header + "3,ann,2035,south,30\n")
    _ = ok("repair")
    expect problems() == []
  })
}

test "summaries that are off by different amounts are each at fault" with scenarios {
  with_two_summaries(() => {
    _ = ok("tamper branches set south 2 51")
    _ = ok("tamper owners set ann 2 42")
    expect rulings() == ["repair branches", "repair owners"]
  })
}

test "an index with the column clears the table" with scenarios {
  with_two_summaries(() => {
    _ = ok("create-index by_size records size")
    _ = ok("tamper branches set south 2 51")
    _ = ok("tamper owners set ann 2 41")
    expect rulings() == ["repair branches", "repair owners"]
  })
}

test "a row that has changed its group is noticed by two summaries on that column" with scenarios {
  with_two_summaries(() => {
    _ = ok("create-summary branch_counts records branch")
    _ = ok("tamper records set 5 dee 2040 west 50")
    expect problems().last() == "held in records: key 5"
    expect not rulings().any(ruling => ruling.starts_with("repair"))
  })
}

test "a lost row that no index can name holds the whole table" with scenarios {
  with_two_summaries(() => {
    _ = ok("tamper records drop 3")
    expect problems().last() == "held in records: all keys"
    expect candor("find records --is 1").exit_code == 3
    _ = ok("put records -", header + "3,ann,2035,south,30\n")
    expect ok("trust records --all") == "1 hold settled\n"
    _ = ok("repair")
    expect problems() == [] and ok("find records") == header + sample_rows
  })
}
