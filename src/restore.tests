import server/scenarios { check_all_or_nothing }
import ./helpers { candor, header, ok, problems, refusal, sample_rows, with_records }

test "a backup replaces only the bad page, and unblocks its repairs" with scenarios {
  with_records(() => {
    _ = ok("tamper records rot 2")
    _ = ok("tamper branches rot 1")
    _ = problems()
    expect candor("repair").exit_code == 1
    backup = header + sample_rows.replace("1,ann", "1,old")
    expect candor("restore records -", backup).stdout.starts_with("1 page restored\n")
    expect ok("find records") == header + sample_rows
    _ = ok("repair")
    expect problems() == []
  })
}

test "a stale backup is refused, or else judged by the other copies" with scenarios {
  with_records(() => {
    _ = ok("tamper records rot 2")
    stale = header + sample_rows.replace("3,ann,2035,south,30\n", "")
    expect candor("restore records -", stale) == refusal(
      2,
      "the backup's rows aren't the ones that were in page 2 (it has 1 for 2); use --allow-changes "
        + "to take them anyway",
    )

    report = candor("restore records - --allow-changes", stale).stdout
    expect report.contains("held in records: key 3 -> the table is outvoted 3 to 1\n")
    expect candor("find records --by owner --is ann --show id").exit_code == 3
  })
}

test "whatever fails, a restore happens whole or not at all" with scenarios {
  with_records(() => {
    _ = ok("tamper records rot 2")
    check_all_or_nothing("STRICT=1 db restore records -", header + sample_rows, reads: [
      "db find records",
    ])
  })
}
