import server/scenarios {
  CommandResult, check_all_or_nothing, check_concurrent, read_file_bytes, write_file,
}
import ./helpers { candor, header, ok, problems, with_records }

const queries: List<Text> = [
  "db find records --by owner --show owner --show id",
  "db find records --by keep_until --show keep_until --show owner",
  "db totals branches",
]

fn answers() -> List<Text> { queries.map(query => ok(query.trim_prefix("db "))) }

// Leaves four marks.
fn damage_every_copy() {
  _ = ok("tamper by_owner drop ann 3")
  _ = ok("tamper by_owner set zed 5")
  _ = ok("tamper branches set east 1 51")
  _ = ok("tamper by_year rot 1")
  expect problems().size == 4
}

test "one step repairs every copy, and leaves the table's file as it was" with scenarios {
  with_records(() => {
    (sound, table_file) = (answers(), read_file_bytes("db/records.table"))
    damage_every_copy()
    expect ok("repair")
      == "step 1: rebuilt 4 ranges of by_owner, branches, by_year, with 6 entries\nnothing is left\n"
    expect problems() == [] and answers() == sound
    expect read_file_bytes("db/records.table") == table_file
  })
}

test "a repair resumes, with queries and writes between its steps" with scenarios {
  with_records(() => {
    damage_every_copy()
    expect candor("repair --batch 1 --steps 1") == CommandResult {
      exit_code: 1,
      stdout: "step 1: rebuilt 1 range of by_owner, with 1 entry\nleft: 3 ranges to rebuild\n",
    }

    _ = ok("put records -", header + "5,zed,2001,east,1\n")
    _ = ok("delete records 4")
    between = answers()
    expect between[1].starts_with("keep_until,owner\n2001,zed\n2029,bob\n")
    expect ok("repair --batch 1").lines().size == 4
    expect problems() == [] and answers() == between
  })
}

test "only what the readable pages of the table can give is rebuilt" with scenarios {
  with_records(() => {
    damage_every_copy()
    _ = ok("tamper by_owner drop dee 5")
    _ = problems()
    _ = ok("tamper records rot 2")
    expect candor("repair").stdout == """
      step 1: found a bad page of records
      step 2: rebuilt 2 ranges of by_owner, with 1 entry
      left: 3 ranges that need bad table pages, 1 bad table page

      """

    // The entry for row 4, which is in the bad page, is still there.
    expect ok("find records --by owner --from cy --show id") == "id\n4\n5\n"
    expect candor("find records --by owner --is ann --show id").exit_code == 3
  })
}

test "the entries of a held row are left alone" with scenarios {
  with_records(() => {
    _ = ok("tamper records drop 3")
    _ = ok("tamper by_owner drop ann 1")
    before = problems()
    expect candor("repair").stdout.ends_with("\nleft: 1 hold\n")
    expect problems() == before[1..]
  })
}

test "a range that's rebuilt leaves out the keys that are held inside it" with scenarios {
  with_records(() => {
    _ = ok("tamper records set 1 amy 2031 north 10")
    _ = ok("tamper by_owner rot 1")
    _ = problems()
    expect candor("repair").stdout.ends_with("\nleft: 1 hold\n")

    // The rebuilt page doesn't repeat the table's side of the dispute.
    expect problems().filter(line => line.contains("by_owner"))
      == [`missing from by_owner: owner="amy" id=1`]
  })
}

test "a page that goes bad after the check is left for the next check" with scenarios {
  with_records(() => {
    _ = ok("tamper by_owner drop ann 3")
    _ = problems()
    _ = ok("tamper by_owner rot 1")
    expect candor("repair").stdout.ends_with("\nleft: 1 range to check first\n")
    expect problems().size == 1
    _ = ok("repair")
    expect problems() == []
  })
}

test "whatever fails, a repair step happens whole or not at all" with scenarios {
  with_records(() => {
    damage_every_copy()
    check_all_or_nothing("STRICT=1 db repair", reads: queries + ["db status"])
  })
}

test "whatever fails, answers are right during a repair of several steps" with scenarios {
  with_records(() => {
    damage_every_copy()
    check_all_or_nothing("STRICT=1 db repair --batch 3", reads: queries, ignored_files: [
      "db/writer.lock",
    ])
  })
}

test "a query, a write or a check can run beside a repair" with scenarios {
  with_records(() => {
    damage_every_copy()
    write_file("new.csv", header + "7,ann,2001,east,1\n")
    (first, second) = each(
      ("db repair --batch 1", queries[1]),
      (queries[1], "db repair --batch 1"),
      ("db repair", "db put records new.csv"),
      ("db check", "db repair"),
    )
    check_concurrent(first, second, reads: queries)
  })
}
