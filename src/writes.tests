import server/scenarios { check_all_or_nothing, check_concurrent, write_file }
import ./helpers { candor, header, ok, refusal, sample_rows, with_records }

test "rows are added, replaced, deleted and found by key" with scenarios {
  with_records(() => {
    expect ok("find records") == header + sample_rows
    changes = "size,id,owner,keep_until,branch\n1,2,\"o'x, \"\"b\"\"\",2030,west\n2,-7,,2030,west\n"
    expect ok("put records -", changes) == "1 added, 1 replaced\n"
    expect ok("delete records 1 1 99") == "1 deleted\n"
    expect ok("find records --to 2")
      == header + "-7,,2030,west,2\n2,\"o'x, \"\"b\"\"\",2030,west,1\n"
    expect ok("find records --is 4") == header + "4,cy,2028,north,40\n"
    expect ok("find records --from 5 --to 4") == header
  })
}

test "bad input is refused whole" with scenarios {
  with_records(() => {
    good = header + "9,eve,2030,west,1\n"
    expect candor("put records -", good + "8,eve,soon,west,1\n")
      == refusal(2, "line 3: keep_until has to be a 64-bit whole number, and isn't: soon")
    expect candor("put records -", good + "09,fay,2030,west,1\n")
      == refusal(2, "the input has the key 9 twice")
    expect candor("put records -", "id,owner\n9,eve\n")
      == refusal(2, "the header has to name id, owner, keep_until, branch, size")
    expect candor("put records -", good + "8,eve\n").exit_code == 2
    expect candor("put records -", good + "8,eve,2030,west,1,2\n").exit_code == 2
    expect candor("put records -", "").exit_code == 2
    expect candor("put nothing -", good) == refusal(2, "there's no table nothing")
    expect ok("find records") == header + sample_rows
  })
}

test "a table whose file is ruined refuses queries and writes" with scenarios {
  with_records(() => {
    write_file("db/records.table", "ruined")
    expect candor("find records")
      == refusal(3, "the answer needs a page of records that fails its checks")
    expect candor("delete records 1")
      == refusal(3, "row 1 belongs in a page of records that fails its checks")
  })
}

const every_copy: List<Text> = [
  "db find records",
  "db find records --by owner --show id",
  "db totals branches",
]

const new_rows = header + "2,eve,2050,west,5\n7,ann,2030,north,7\n"

test "whatever fails, a put happens whole or not at all" with scenarios {
  with_records(() => check_all_or_nothing("STRICT=1 db put records -", new_rows, reads: every_copy))
}

test "whatever fails, a table, index or summary is made whole or not at all" with scenarios {
  with_records(() => {
    (command, query) = each(
      ("create-table added id:int", "find added"),
      ("create-index added records size", "find records --by size --show id"),
      ("create-summary added records owner", "totals added"),
    )
    check_all_or_nothing("STRICT=1 db {command}", reads: ["db status", "db {query}"])
  })
}

test "two commands at once act as if one ran after the other" with scenarios {
  with_records(() => {
    write_file("new.csv", new_rows)
    check_concurrent(
      each("db put records new.csv", "db find records"),
      "db delete records 2 5",
      reads: every_copy,
    )
  })
}
