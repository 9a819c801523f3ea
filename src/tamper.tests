import server/scenarios
import ./helpers { candor, header, ok, refusal, with_machine, with_records }

test "only a practice database can be tampered with" with scenarios {
  with_machine(() => {
    _ = ok("init")
    _ = ok("create-table records id:int")
    expect candor("tamper records set 1")
      == refusal(2, "only a database that was made by init --practice can be tampered with")
  })
}

test "tampering changes one copy, and its pages still pass their checks" with scenarios {
  with_records(() => {
    _ = ok("tamper by_owner drop ann 3")
    _ = ok("tamper branches set east 9 9")
    expect ok("find records --by owner --is ann --show id") == "id\n1\n"
    expect ok("totals branches --is east") == "branch,count,sum_size\neast,9,9\n"
    expect ok("find records --is 3") == header + "3,ann,2035,south,30\n"
    expect candor("tamper by_year set 2030 1") == refusal(2, "an entry has keep_until, id, owner")
  })
}

test "a query fails if a row doesn't bear out the entry that led to it" with scenarios {
  with_records(() => {
    _ = ok(each("tamper records drop 4", "tamper records set 4 eve 2028 north 40"))
    expect candor("find records --by owner --is cy")
      == refusal(3, "records and by_owner disagree about row 4; run check")
  })
}

test "rot ruins one page" with scenarios {
  with_records(() => {
    _ = ok("tamper records rot 2")
    expect candor("find records --is 3").exit_code == 3
    expect ok("find records --is 5") == header + "5,dee,2040,east,50\n"
    expect candor("tamper records rot 4") == refusal(2, "there's no page 4 with anything in it")
  })
}
