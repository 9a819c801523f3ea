// Tests for the votes that are taken while a bad page of the table keeps its summaries out.
import server/scenarios
import ./helpers { ann_and_bob, candor, ok, problems, rulings, with_table }

test "a bad page of the table doesn't let a wrong row win" with scenarios {
  with_table(page_size: 1, () => {
    _ = ok("create-index i t year")
    _ = ok("create-summary years t year")
    _ = ok("create-summary owners t owner --sum year")
    for how in ["t set 1 ann 2025", "i drop 2031 1", "t rot 2"] { _ = ok("tamper {how}") }
    _ = problems()
    expect candor("repair").stdout == "left: 1 range that needs bad table pages, 1 bad table page\n"
    expect candor("restore t -", ann_and_bob).exit_code == 1
    expect candor("repair").stdout == "left: 1 hold\n"
    expect problems().last() == "held in t: key 1"
    expect rulings().all(ruling => not ruling.starts_with("repair"))
  })
}

// What an index may be made to say about row 1, whose true year is 2031.
const index_states: List<List<Text>> = [
  [],
  ["drop 2031 1"],
  ["set 2025 1"],
  ["drop 2031 1", "set 2025 1"],
]

// `t` and its twin `u` get the same lies, and only `t` gets a bad page.
test "a row that a full vote would hold is held, whatever a partial one said" with scenarios {
  set_time_limit(120s)
  with_table(page_size: 1, () => {
    _ = ok("create-table u id:int owner:text year:int")
    _ = ok("put u -", ann_and_bob)
    (lie, first, second) =
      (each("set 1 ann 2025", "drop 1"), each(index_states), each(index_states))
    for name in ["t", "u"] {
      for index in ["a", "b"] { _ = ok("create-index {name}_{index} {name} year") }
      _ = ok("create-summary {name}_years {name} year")
      _ = ok("create-summary {name}_owners {name} owner --sum year")
      _ = ok("tamper {name} {lie}")
      for how in first { _ = ok("tamper {name}_a {how}") }
      for how in second { _ = ok("tamper {name}_b {how}") }
    }

    _ = ok("tamper t rot 2")
    is_held = problems().has("held in u: key 1")
    if each(false, true) {
      _ = problems("t")
    } else {
      expect not candor("repair").stdout.contains(" t_")
    }

    expect candor("restore t -", ann_and_bob).exit_code == 1
    expect problems("t").has("held in t: key 1") or not is_held
  })
}

fn with_summary(scene: fn()) {
  with_table(page_size: 1, () => {
    _ = ok("create-index i t year")
    _ = ok("create-summary years t year")
    scene()
  })
}

test "what was ruled on before a page went bad waits for it, and then stands" with scenarios {
  with_summary(() => {
    _ = ok(each("tamper i set 2040 1", "tamper t set 1 ann 2040"))
    _ = problems()
    if each(false, true) {
      _ = ok("trust t --all")
      _ = problems()
    }

    _ = ok("tamper t rot 2")
    _ = problems()
    _ = ok("trust t --all")
    expect candor("repair").stdout.starts_with("left: ")
    _ = problems()
    expect candor("restore t -", ann_and_bob).exit_code == 1
    _ = ok("repair")
    expect problems() == []
  })
}

test "a table with no summary is repaired around its bad page" with scenarios {
  with_summary(() => {
    _ = ok("create-table u id:int owner:text year:int")
    _ = ok("create-index k u year")
    _ = ok("put u -", ann_and_bob)
    for how in ["i drop 2031", "t rot 2", "k drop 2031", "u rot 2"] { _ = ok("tamper {how}") }
    _ = problems()
    expect candor("repair").stdout == """
      step 1: rebuilt 1 range of k, with 1 entry
      left: 1 range that needs bad table pages, 2 bad table pages

      """
  })
}
