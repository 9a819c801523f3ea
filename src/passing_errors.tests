// Tests for a read error that doesn't recur. The table is wrong about a row that sound copies know,
// and one command fails to read a page. The row must still be held.
import server/scenarios { run_command }
import ./helpers { candor, expect_refusal, ok, stored_entries, with_machine }

fn with_rows(options: Str, definitions: [Text], scene: fn()) {
  with_machine(() => {
    _ = ok("init --practice {options}")
    _ = ok("create-table t id:int owner:text year:int")
    for definition in definitions { _ = ok(definition) }
    _ = ok("put t -", "id,owner,year\n1,ann,2035\n2,bob,2031\n")
    scene()
  })
}

fn expect_hold_to_last(id: Int) {
  for command in ["repair", "check", "repair"] { expect candor(command).exit_code <= 1 }
  refused = candor("dispose t --where 'year<=2026'")
  expect refused.exit_code == 3 and refused.stderr.contains("held in t: key {id} ")
}

const index = "create-index i t year"
const summary = "create-summary s t year"

// A second `rot` undoes the first.
test "a check that fails to read the index doesn't let a wrong row win" with scenarios {
  (options, definitions, page) =
    each<(Text, List<Text>, Int)>(("--page-size 1", [index], 2), ("", [index, summary], 1))

  with_rows(options, definitions, () => {
    _ = ok("tamper t set 1 ann 2025")
    _ = ok("tamper i rot {page}")
    expect candor("check").exit_code == 1
    _ = ok("tamper i rot {page}")
    expect_hold_to_last(1)
    expect stored_entries(0) == [["2031", "2"], ["2035", "1"]]
  })
}

const new_copies: List<Text> = ["create-index j t year", "create-summary j t year"]

test "a wrong row isn't updated or copied while the index can't be read" with scenarios {
  with_rows("--page-size 1", [index], () => {
    _ = ok("tamper t set 1 ann 2025")
    _ = ok("tamper i rot 2")
    expect candor(each(new_copies + ["update t 1 --set owner=al"])).exit_code == 3
    _ = ok("tamper i rot 2")
    expect_hold_to_last(1)
  })
}

test "a wrong row isn't copied after a read of the table fails" with scenarios {
  with_rows("--page-size 1", [index], () => {
    _ = ok("tamper t set 1 ann 2025")
    expect run_command("FAIL=t.table ONLY=1 db {each(new_copies)}").exit_code == 3
    expect_hold_to_last(1)
  })
}

test "no copy is made while another has a bad page" with scenarios {
  with_rows("", ["{index} --include owner", summary], () => {
    name = each("i", "s")
    _ = ok("tamper {name} rot 1")
    expect_refusal(each(new_copies), 3, "a page of {name} fails its checks")
  })
}
