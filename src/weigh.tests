import server/scenarios { check_all_or_nothing }
import ./helpers { candor, header, ok, problems, refusal, rulings, with_records }

const row_3_is_held = "the answer depends on key 3 of records, which is held until it's settled"

test "an index that's outvoted is at fault" with scenarios {
  with_records(() => {
    _ = ok("tamper by_year set 2031 1 bob")
    _ = ok("tamper by_owner set zed 9")
    expect rulings() == ["repair by_owner (outvoted 3 to 1)", "repair by_year (outvoted 2 to 1)"]
  })
}

test "a table that's outvoted is held, with all that's derived from the row" with scenarios {
  with_records(() => {
    _ = ok("tamper records set 3 eve 2035 south 30")
    expect problems().last() == "held in records: key 3"
    expect rulings() == ["held", "held", "held", "the table is outvoted 2 to 1"]
    for query in ["--is 3", "--by owner --is ann --show id", "--by owner --is eve", "--by size"] {
      expect candor("find records {query}") == refusal(3, row_3_is_held)
    }

    expect candor("totals branches --is south") == refusal(3, row_3_is_held)
    expect ok("totals branches --is east") == "branch,count,sum_size\neast,1,50\n"
    expect ok("find records --by owner --is cy") == header + "4,cy,2028,north,40\n"
    expect candor("create-index spare records owner").exit_code == 3
  })
}

test "a row that the table has lost is held, and not struck from the indexes" with scenarios {
  with_records(() => {
    _ = ok("tamper records drop 3")
    expect rulings().count(ruling => ruling == "held") == 3
    expect candor("find records --by keep_until --from 2035 --show id") == refusal(3, row_3_is_held)
    expect candor("find records") == refusal(3, row_3_is_held)
  })
}

test "an index without the column can't break a tie about it" with scenarios {
  with_records(() => {
    _ = ok("tamper records set 3 ann 2020 south 30")
    expect rulings() == ["held", "held", "the vote is tied 1 to 1"]
  })
}

test "a tie may add an entry, and a bad page has no vote" with scenarios {
  with_records(() => {
    _ = ok("tamper branches rot 1")
    _ = ok("tamper by_year rot 2")
    _ = ok("tamper by_owner drop ann 3")
    _ = ok("tamper by_owner set zed 9")
    expect rulings() == [
      "repair by_owner (tied 1 to 1, and nothing is erased)",
      "held",
      "repair branches",
      "repair by_year",
      "the vote is tied 1 to 1",
    ]
  })
}

test "an index that's known to lack an entry can't say that its row is gone" with scenarios {
  with_records(() => {
    _ = ok("tamper branches rot 1")
    _ = ok("tamper by_owner drop ann 3")
    _ = problems()
    _ = ok("tamper records drop 3")
    expect rulings() == ["repair branches", "held", "the vote is tied 1 to 1"]
  })
}

test "an index that has a row twice loses to its own right entry" with scenarios {
  with_records(() => {
    _ = ok("tamper by_year set 2099 3 ann")
    expect rulings() == ["repair by_year (outvoted 2 to 1)"]
  })
}

test "an index on the table's key has to be outvoted like any other" with scenarios {
  with_records(() => {
    _ = ok("create-index by_id records id")
    _ = ok("tamper by_id set 9 3")
    expect rulings() == ["repair by_id (outvoted 5 to 1)"]
    _ = ok("repair")
    expect problems() == []
  })
}

test "an entry that's erased is reported with the vote that it lost" with scenarios {
  with_records(() => {
    _ = ok("create-index a records owner")
    _ = ok("create-index b records owner")
    _ = ok("create-index c records owner")
    _ = ok("tamper branches rot 1")
    for name in ["by_owner", "a", "b"] { _ = ok("tamper {name} drop ann 1") }
    _ = ok("tamper by_year set 2031 1 bob")
    expect rulings() == [
      "repair by_owner (tied 3 to 3, and nothing is erased)",
      "repair branches",
      "repair by_year (outvoted 2 to 1)",
      "repair a (tied 3 to 3, and nothing is erased)",
      "repair b (tied 3 to 3, and nothing is erased)",
    ]
  })
}

test "a new index can't help the table to outvote an old one" with scenarios {
  with_records(() => {
    _ = ok("tamper records set 3 ann 2020 south 30")
    expect candor("create-index spare records keep_until")
      == refusal(3, "records may be wrong about key 3; run check")
    expect rulings().last() == "the vote is tied 1 to 1"
  })
}

test "a hold outlasts the witnesses" with scenarios {
  with_records(() => {
    _ = ok("tamper records set 3 ann 2020 south 30")
    _ = problems()
    _ = ok("tamper by_year drop")
    expect problems().last() == "held in records: key 3"
  })
}

test "a hold follows a row that goes wrong a second time" with scenarios {
  with_records(() => {
    _ = ok("tamper records set 3 eve 2035 south 30")
    _ = problems()
    _ = ok("tamper records set 3 {each("eve", "ann")} 2035 east 30")
    expect not rulings().has("repair branches")
    expect candor("repair").stdout == "left: 1 hold\n"
    expect candor("totals branches --is east") == refusal(3, row_3_is_held)
  })
}

test "a held row isn't left out of an index that's rebuilt without it" with scenarios {
  with_records(() => {
    _ = ok("create-index by_size records size")
    _ = ok("tamper records set 3 eve 2035 south 5")
    _ = ok("tamper by_size rot 1")
    _ = ok("tamper branches rot 1")
    _ = problems()
    _ = candor("repair")
    expect candor("find records --by size --from 30") == refusal(3, row_3_is_held)
  })
}

test "putting the right row settles a hold" with scenarios {
  with_records(() => {
    sound = ok("totals branches")
    _ = ok(each("tamper records drop 3", "tamper records set 3 eve 2020 west 1"))
    _ = problems()
    _ = ok("put records -", header + "3,ann,2035,south,30\n")
    expect ok("find records --by owner --is ann --show id") == "id\n1\n3\n"
    expect ok("totals branches --from south --to south") == "branch,count,sum_size\nsouth,2,50\n"
    _ = problems()
    _ = ok("repair")
    expect problems() == [] and ok("totals branches") == sound
  })
}

test "a table that's trusted isn't outvoted again by the same copies" with scenarios {
  with_records(() => {
    _ = ok("tamper records drop 3")
    _ = problems()
    _ = ok(each("trust records 3", "trust records --all", "delete records 3"))
    expect rulings() == ["repair by_owner", "repair branches", "repair by_year"]
    _ = ok("repair")
    expect problems() == [] and ok("find records --by owner --is ann --show id") == "id\n1\n"
  })
}

test "a row that's lost again after it's settled isn't struck from the indexes" with scenarios {
  with_records(() => {
    _ = ok("tamper records drop 3")
    _ = problems()
    _ = ok("put records -", header + "3,ann,2035,south,30\n")
    _ = ok("tamper records drop 3")
    expect candor("create-index spare records owner").exit_code == 3
    expect candor("repair").stdout.ends_with("left: 1 hold\n")
    expect problems().has(`extra in by_owner: owner="ann" id=3`)
    expect rulings().last() == "it no longer reads as it was settled"
  })
}

test "trust settles only what it's asked to" with scenarios {
  with_records(() => {
    _ = ok("tamper records drop 3")
    _ = ok("tamper records drop 4")
    _ = problems()
    expect candor("trust records") == refusal(2, "give either some keys or --all")
    expect candor("trust records 3 5") == refusal(2, "key 5 has no hold")
    expect ok("trust records 4") == "1 hold settled\n"
    expect candor("repair").stdout.ends_with("left: 1 hold\n")
    expect problems().last() == "held in records: key 3"
  })
}

test "whatever fails, a check or a settlement happens whole or not at all" with scenarios {
  set_time_limit(120s)
  with_records(() => {
    _ = ok("tamper records drop 3")
    _ = ok("tamper by_owner drop dee 5")
    command = each("check", "trust records --all", "delete records 3")
    if command != "check" { _ = problems() }
    check_all_or_nothing("STRICT=1 db {command}", reads: [
      "db status",
      "db find records --by owner",
    ])
  })
}
