import server/scenarios { check_all_or_nothing, write_file }
import ./helpers {
  ann_and_bob, candor, header, ok, problems, refusal, sample_rows, with_records, with_table,
}

test "a backup replaces only the bad page, and unblocks its repairs" with scenarios {
  with_records(() => {
    _ = ok("tamper records rot 2")
    _ = ok("tamper branches rot 1")
    _ = problems()
    expect candor("repair").exit_code == 1
    backup = header + sample_rows.replace("1,ann", "1,old")
    expect candor("restore records -", backup).stdout.starts_with("1 page restored\n")
    expect ok("find records") == header + sample_rows
    _ = ok("repair")
    expect problems() == []
  })
}

test "a summary answers for a ruined table, which a backup then brings back" with scenarios {
  with_table(["create-summary s t owner --sum year"], "id,owner,year\n", is_practice: false, () => {
    expect ok("put t -", ann_and_bob + "3,ann,2035\n4,cy,2040\n") == "4 added, 0 replaced\n"
    expect ok("delete t 2 9") == "1 deleted\n"
    write_file("db/t.table", "ruined\n")
    expect ok("totals s") == "owner,count,sum_year\nann,2,4066\ncy,1,2040\n"
    write_file("backup.csv", "id,owner,year\n1,ann,2031\n3,ann,2035\n4,cy,2040\n")
    expect ok("restore t backup.csv") == """
      1 page restored
      t: 3 rows
        scan 1: checksums for 1 range of s; 0 mismatched
      no problems

      """
    expect ok("status") == """
      table t (id:int owner:text year:int): 3 rows in 1 page
        summary s on owner, with year: 2 entries in 1 page

      """
  })
}

test "a stale backup is refused, or else judged by the other copies" with scenarios {
  with_records(() => {
    _ = ok("tamper records rot 2")
    stale = header + sample_rows.replace("3,ann,2035,south,30\n", "")
    expect candor("restore records -", stale) == refusal(
      2,
      "the backup's rows aren't the ones that were in page 2 (it has 1 for 2); use --allow-changes "
        + "to take them anyway",
    )

    report = candor("restore records - --allow-changes", stale).stdout
    expect report.contains("held in records: key 3 -> the table is outvoted 3 to 1\n")
    expect candor("find records --by owner --is ann --show id").exit_code == 3
  })
}

test "whatever fails, a restore happens whole or not at all" with scenarios {
  with_records(() => {
    _ = ok("tamper records rot 2")
    check_all_or_nothing("STRICT=1 db restore records -", header + sample_rows, reads: [
      "db find records",
    ])
  })
}
