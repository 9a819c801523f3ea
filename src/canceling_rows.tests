// Tests for wrong rows whose errors cancel out in a summary, which then seems to back the table.
import server/scenarios
import ./helpers { candor, ok, problems, stored_entries, with_machine }

const header = "id,owner,year\n"

fn with_rows(index: Str, summary: Str, rows: Str, scene: fn()) {
  with_machine(() => {
    _ = ok("init --practice --page-size 1")
    _ = ok("create-table t id:int owner:text year:int")
    _ = ok("create-index i t {index}")
    _ = ok("create-summary s t {summary}")
    _ = ok("put t -", header + rows)
    scene()
  })
}

fn with_swapped_years(index: Str, scene: fn()) {
  with_rows(index, "year", "1,ann,2035\n2,bob,2025\n", () => {
    if each(true, false) { _ = ok("check") }
    _ = ok("tamper t set 1 ann 2025")
    _ = ok("tamper t set 2 bob 2035")
    scene()
  })
}

fn expect_row_1_is_held() {
  expect problems().has("held in t: key 1")
  expect candor("repair").exit_code == 1
  expect candor("dispose t --where 'year<=2026'").exit_code == 3
}

test "correcting one of two swapped rows leaves the other to be held" with scenarios {
  with_swapped_years("year", () => {
    _ = ok(each("put t -", "update t 2 --set owner=bob --set year=2025"), header + "2,bob,2025\n")
    expect_row_1_is_held()
    expect stored_entries(0).has(["2035", "1"])
  })
}

test "so does a bad page that hides one of them" with scenarios {
  with_swapped_years("owner --include year", () => {
    _ = ok("tamper i rot 2")
    expect_row_1_is_held()
    expect stored_entries(0).has(["ann", "1", "2035"])
  })
}
