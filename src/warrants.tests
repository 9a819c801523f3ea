import server/scenarios
import ./helpers { candor, ok, problems, rulings, with_machine }

// Rows 1 to 200 are ann's. The index has lost each odd one, and a check has marked those in
// stretches, which take in the sound entries between them.
fn with_stretches(scene: fn()) {
  with_machine(() => {
    _ = ok("init --practice")
    _ = ok("create-table t id:int owner:text")
    _ = ok("create-index i t owner")
    _ = ok("put t -", "id,owner\n" + List.filled_by(200, n => "{n + 1},ann\n").join(""))
    _ = ok("tamper i drop ann")
    _ = ok("put t -", "id,owner\n" + List.filled_by(100, n => "{2 * n + 2},ann\n").join(""))
    expect problems().size == 100
    expect ok("status").contains(`suspect in i: keys from ("ann", 1) to ("ann", 127)`)
    scene()
  })
}

test "a sound entry in a marked stretch outlives its row" with scenarios {
  with_stretches(() => {
    _ = ok("tamper t drop 50")
    if each(false, true) {
      expect problems().last() == "held in t: key 50"
      expect candor("repair").stdout.ends_with("\nleft: 1 hold\n")
    } else {
      expect candor("repair").stdout.ends_with("\nleft: 1 range to check first\n")
    }

    expect problems() == [`extra in i: owner="ann" id=50`, "held in t: key 50"]
  })
}

test "a row that moves into a marked stretch doesn't gain a witness by the repair" with scenarios {
  with_stretches(() => {
    _ = ok("put t -", "id,owner\n50,bob\n")
    _ = ok("tamper t set 50 ann")
    expect candor("repair").exit_code == 1
    expect rulings() == ["held", "held", "the vote is tied 1 to 1"]
  })
}

fn with_two_rows(scene: fn()) {
  with_machine(() => {
    _ = ok("init --practice")
    _ = ok("create-table t id:int owner:text year:int")
    _ = ok("create-index i t owner --include year")
    _ = ok("put t -", "id,owner,year\n1,ann,2031\n2,bob,2029\n")
    scene()
  })
}

const lost_row_2: List<Text> = [`extra in i: owner="bob" id=2 year=2029`, "held in t: key 2"]

test "a bad page that reads again keeps the entry of a row that's lost" with scenarios {
  with_two_rows(() => {
    _ = ok("tamper i rot 1")
    _ = problems()
    _ = ok("tamper i rot 1")
    _ = ok("tamper t drop 2")
    _ = candor(each("repair", "check"))
    expect problems() == lost_row_2
  })
}

test "settling one row gives no leave to erase another" with scenarios {
  with_two_rows(() => {
    // No copy that names row 1 knows its owner, so its hold takes in the whole of `i`.
    _ = ok("create-index by_year t year")
    _ = ok("tamper t drop 1")
    _ = ok("tamper i drop ann 1")
    _ = ok("create-summary years t id")
    _ = ok("tamper years set 1 1")
    _ = problems()
    _ = ok(each("trust t 1", "delete t 1"))
    expect ok("status").contains("suspect in i: all keys")
    _ = ok("tamper t drop 2")
    _ = candor(each("repair", "check"))
    _ = candor("repair")
    expect lost_row_2.all(line => problems().has(line))
  })
}

test "an entry that was outvoted on one cell isn't erased once its row is lost" with scenarios {
  with_two_rows(() => {
    _ = ok("create-summary owners t owner --sum year")
    _ = ok("tamper i set bob 2 1999")
    expect rulings() == ["repair i (outvoted 2 to 1)"]
    _ = ok("tamper t drop 2")
    expect candor("repair").exit_code == 1
    expect problems().has(`extra in i: owner="bob" id=2 year=1999`)
  })
}
