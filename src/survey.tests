import server/scenarios { remove_file }
import ./helpers { candor, ok, problems, with_records }

test "a sound database takes one scan" with scenarios {
  with_records(() => {
    expect ok("check") == """
      records: 6 rows
        scan 1: checksums for 5 ranges of by_owner, branches, by_year; 0 mismatched
      no problems

      """
  })
}

test "missing, extra and altered entries are each listed once" with scenarios {
  with_records(() => {
    _ = ok("tamper by_owner drop ann 3")
    _ = ok("tamper by_owner set zed 9")
    _ = ok("tamper by_year set 2031 1 bob")
    _ = ok("tamper branches set east 1 51")
    expect problems() == [
      `missing from by_owner: owner="ann" id=3`,
      `extra in by_owner: owner="zed" id=9`,
      `altered in branches: branch="east" has count=1 sum_size=51, but the table gives count=1 sum_size=50`,
      `altered in by_year: keep_until=2031 id=1 has owner="bob", but the table gives owner="ann"`,
    ]
  })
}

test "mismatched ranges share as few scans as the batch size allows" with scenarios {
  with_records(() => {
    _ = ok("tamper by_owner drop ann 3")
    _ = ok("tamper by_year set 2040 5 bob")
    expect candor("check").stdout.contains("scan 2: entries for 2 ranges of by_owner, by_year\n")
    expect candor("check --batch 1").stdout.contains(
      "scan 2: entries for 1 range of by_owner\n  scan 3: entries for 1 range of by_year\n"
    )
  })
}

test "entries for the rows of a bad table page aren't called extra" with scenarios {
  with_records(() => {
    _ = ok("tamper records rot 2")
    _ = ok("tamper by_owner drop dee 5")
    expect problems() == [
      "bad page 2 of records: 2 entries, keys from 3 before 5",
      `missing from by_owner: owner="dee" id=5`,
    ]

    expect candor("check").stdout.contains("not compared: branches")
  })
}

test "a missing file is a set of bad pages" with scenarios {
  with_records(() => {
    remove_file("db/by_owner.index")
    expect problems() == [
      `bad page 1 of by_owner: 3 entries, keys before ("bob", 6)`,
      `bad page 2 of by_owner: 3 entries, keys from ("bob", 6)`,
    ]
  })
}

test "each table's problems are listed once, however often it's named" with scenarios {
  with_records(() => {
    _ = ok("create-table other id:int owner:text")
    _ = ok("create-index other_owners other owner")
    _ = ok("put other -", "id,owner\n3,ann\n")
    for name in ["by_owner", "other_owners"] { _ = ok("tamper {name} drop ann 3") }
    lost: List<Text> =
      ["by_owner", "other_owners"].map(name => "missing from {name}: owner=\"ann\" id=3")
    expect problems(each("", "other records other records")) == lost
    expect problems("other other") == lost[1..]
    expect ok("find records --by owner --is ann --show id") == "id\n1\n3\n"
  })
}
