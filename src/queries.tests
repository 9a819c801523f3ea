import server/scenarios { CommandResult, write_file }
import ./helpers { candor, header, ok, refusal, with_records }

test "an index follows the table's changes" with scenarios {
  with_records(() => {
    _ = ok("put records -", header + "1,bob,2031,north,10\n7,ann,2026,west,70\n")
    _ = ok("delete records 2")
    expect candor("find records --by owner --to bob --show owner --show id --explain")
      == CommandResult {
        stdout: "owner,id\nann,3\nann,7\nbob,1\nbob,6\n",
        stderr: "read by_owner: 4 entries\n",
      }

    expect ok("find records --by keep_until --from 2026 --to 2028")
      == header + "7,ann,2026,west,70\n4,cy,2028,north,40\n"
    expect ok("status").contains("  index by_year on keep_until, with owner: 6 entries")
  })
}

test "a column with no index is searched by a scan" with scenarios {
  with_records(() => {
    expect candor("find records --by size --from 45 --show id --explain")
      == CommandResult { stdout: "id\n5\n6\n", stderr: "read records: a scan, for 2 lines\n" }
  })
}

test "a query goes around index pages that fail their checks" with scenarios {
  with_records(() => {
    write_file("db/by_owner.index", "ruined")
    expect candor("find records --by owner --is ann --show id") == CommandResult {
      stdout: "id\n1\n3\n",
      stderr: "candor: went around a page of by_owner that fails its checks\n",
    }
  })
}

test "an index that has all the columns answers without the table" with scenarios {
  with_records(() => {
    write_file("db/records.table", "ruined")
    expect ok("find records --by keep_until --from 2035 --show owner") == "owner\nann\ndee\n"
    expect candor("find records --by keep_until --from 2035")
      == refusal(3, "the answer needs a page of records that fails its checks")
    expect candor("create-index by_size records size")
      == refusal(3, "a page of records fails its checks")
  })
}

test "an index needs a free name and real columns" with scenarios {
  with_records(() => {
    expect candor("create-index by_year records size") == refusal(2, "the name by_year is taken")
    expect candor("create-index x records hue") == refusal(2, "records has no column hue")
    expect candor("create-index x records size --include size").exit_code == 2
  })
}
