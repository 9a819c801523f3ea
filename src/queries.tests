import server/scenarios { CommandResult, write_file }
import ./helpers { candor, header, ok, refusal, with_records }

test "an index follows the table's changes" with scenarios {
  with_records(() => {
    _ = ok("put records -", header + "1,bob,2031,north,10\n7,ann,2026,west,70\n")
    _ = ok("delete records 2")
    expect candor("find records --by owner --to bob --show owner --show id --explain")
      == CommandResult {
        stdout: "owner,id\nann,3\nann,7\nbob,1\nbob,6\n",
        stderr: "read by_owner: 4 entries\n",
      }

    expect ok("find records --by keep_until --from 2026 --to 2028")
      == header + "7,ann,2026,west,70\n4,cy,2028,north,40\n"
    expect ok("status").contains("  index by_year on keep_until, with owner: 6 entries")
  })
}

test "a column with no index is searched by a scan" with scenarios {
  with_records(() => {
    expect candor("find records --by size --from 45 --show id --explain")
      == CommandResult { stdout: "id\n5\n6\n", stderr: "read records: a scan, for 2 lines\n" }
  })
}

test "a query goes around index pages that fail their checks" with scenarios {
  with_records(() => {
    write_file("db/by_owner.index", "ruined")
    expect candor("find records --by owner --is ann --show id") == CommandResult {
      stdout: "id\n1\n3\n",
      stderr: "candor: went around a page of by_owner that fails its checks\n",
    }
  })
}

test "an index that has all the columns answers without the table" with scenarios {
  with_records(() => {
    write_file("db/records.table", "ruined")
    expect ok("find records --by keep_until --from 2035 --show owner") == "owner\nann\ndee\n"
    expect candor("find records --by keep_until --from 2035")
      == refusal(3, "the answer needs a page of records that fails its checks")
    expect candor("create-index by_size records size")
      == refusal(3, "a page of records fails its checks")
  })
}

test "an index needs a free name and real columns" with scenarios {
  with_records(() => {
    expect candor("create-index by_year records size") == refusal(2, "the name by_year is taken")
    expect candor("create-index x records hue") == refusal(2, "records has no column hue")
    expect candor("create-index x records size --include size").exit_code == 2
  })
}

test "a summary follows the table's changes" with scenarios {
  with_records(() => {
    expect ok("totals branches") == "branch,count,sum_size\neast,1,50\nnorth,3,110\nsouth,2,50\n"
    _ = ok("put records -", header + "1,ann,2031,west,11\n7,ann,2026,south,-70\n")
    _ = ok("delete records 5")
    expect ok("totals branches") == "branch,count,sum_size\nnorth,2,100\nsouth,3,-20\nwest,1,11\n"
    _ = ok("create-summary owners records owner")
    expect ok("totals owners --from b") == "owner,count\nbob,2\ncy,1\n"
  })
}

test "totals don't overflow" with scenarios {
  with_records(() => {
    most = Int.max_value()
    _ = ok("put records -", header + "7,a,1,west,{most}\n8,a,1,west,{most}\n")
    expect ok("totals branches --is west") == "branch,count,sum_size\nwest,2,18446744073709551614\n"
  })
}

test "totals come from the table where a summary's page fails its checks" with scenarios {
  with_records(() => {
    sound = ok("totals branches")
    write_file("db/branches.summary", "ruined")
    expect candor("totals branches").stdout == sound
  })
}

test "a summary needs numbers to add up, and isn't an index" with scenarios {
  with_records(() => {
    expect candor("create-summary x records branch --sum owner")
      == refusal(2, "only a column of numbers can be summed")
    expect candor("totals by_owner") == refusal(2, "by_owner is an index, not a summary")
  })
}
