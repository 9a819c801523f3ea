// Tests for the votes that are taken while a bad page of the table keeps its summaries out.
import server/scenarios
import ./helpers { ann_and_bob, candor, ok, problems, rulings, with_ann_and_bob }

test "a bad page of the table doesn't let a wrong row win" with scenarios {
  with_ann_and_bob("--page-size 1", () => {
    _ = ok("create-index i t year")
    _ = ok("create-summary years t year")
    _ = ok("create-summary owners t owner --sum year")
    for how in ["t set 1 ann 2025", "i drop 2031 1", "t rot 2"] { _ = ok("tamper {how}") }
    _ = problems()
    expect candor("repair").stdout == "left: 1 range that needs bad table pages, 1 bad table page\n"
    expect candor("restore t -", ann_and_bob).exit_code == 1
    expect candor("repair").stdout == "left: 1 hold\n"
    expect problems().last() == "held in t: key 1"
    expect rulings().all(ruling => not ruling.starts_with("repair"))
  })
}
