// Tests for the harm that the votes are there to prevent. The table goes wrong about row 1, while
// copies that were never damaged know the truth. Whatever else has happened, the row must be held.
import server/scenarios { read_file_bytes, write_file }
import ./helpers { ann_and_bob, candor, ok, run_all, with_machine, with_table }

type Commands = List<Text>

// Each of these is enough to hold a row that's lost, or that has the wrong year.
const sound_copies: List<Commands> = [
  ["create-index by_year t year"],
  ["create-summary years t year", "create-summary owners t owner --sum year"],
]

const lies: List<Text> = ["drop 1", "set 1 ann 2025", "set 1 cy 2025"]

// Ways for the index `weak` to be known to be wrong about the row. A second `rot` undoes the first.
const known_damage: List<Commands> = [
  ["tamper weak drop ann 1", "check"],
  ["tamper weak set ann 1 2025", "check"],
  ["tamper weak drop ann 1", "tamper weak set cy 1 2025", "check"],
  ["tamper weak drop ann 1", "tamper weak rot 1", "check", "tamper weak rot 1"],
  ["tamper weak drop ann 1", "check", "tamper weak rot 1", "repair", "tamper weak rot 1"],
  ["delete t 1", "tamper weak rot 1", "put t rows.csv", "tamper weak rot 1"],
  ["tamper t drop 2", "tamper weak drop bob 2", "tamper weak rot 1", "check", "tamper weak rot 1"]
    + ["tamper weak drop ann 1", "check"],
]

fn with_weak_index(scene: fn()) {
  rows = ann_and_bob + "3,dee,2040\n"
  with_table(rows: rows, () => {
    write_file("rows.csv", rows)
    _ = ok("create-index weak t owner --include year")
    run_all(each(sound_copies))
    scene()
  })
}

fn expect_row_is_held() {
  run_all(["check", "repair", "check"])
  expect candor("find t --is 1").stderr.ends_with("which is held until it's settled\n")
}

test "an index that's known to be wrong never helps a wrong row to win" with scenarios {
  with_weak_index(() => {
    run_all(each(known_damage))
    _ = ok("tamper t {each(lies)}")
    if each(false, true) { run_all(["repair"]) }
    expect_row_is_held()
  })
}

test "a repair never helps the table to undo a person's write" with scenarios {
  with_weak_index(() => {
    write_file("new.csv", "id,owner,year\n1,ann,2050\n")
    _ = ok("create-index twin t year")
    _ = ok("tamper weak {each("drop ann 1", "set ann 1 2025", "set ann 1 2050")}")
    run_all(["check", each("delete t 1", "put t new.csv"), "tamper t set 1 ann 2031"])
    before = read_file_bytes("db/weak.index")
    run_all(["repair"])
    expect read_file_bytes("db/weak.index") == before
    expect_row_is_held()
  })
}

// Ways for a person to settle a hold on the row, or on the whole table, that leave the row true.
const settlements: List<Commands> = [
  ["tamper t drop 1", "check", "put t rows.csv", "trust t --all"],
  ["tamper t set 1 bob 2000", "check", "put t rows.csv"],
  ["tamper t set 1 bob 2000", "check", "tamper t set 1 ann 2031", "trust t 1"],
  ["tamper weak rot 1", "tamper t drop 3", "check", "tamper weak rot 1", "trust t --all"],
  ["tamper weak rot 1", "tamper t drop 1", "check", "trust t --all", "put t rows.csv"],
]

// What may come between a settlement and the end of its repair.
const after_settling: List<Commands> = [[], ["check"], ["repair --steps 1 --batch 1"]]

test "a settlement never helps a wrong row to win" with scenarios {
  set_time_limit(120s)
  with_weak_index(() => {
    run_all(each(settlements) + each(after_settling))
    _ = ok("tamper t {each(lies)}")
    if each(false, true) { run_all(["repair"]) }
    expect_row_is_held()
  })
}

test "a settlement stands while only people change the table" with scenarios {
  with_weak_index(() => {
    write_file("new.csv", "id,owner,year\n1,eve,2050\n4,eve,2051\n")
    run_all(each(settlements) + each(after_settling))
    run_all(
      each<Commands>([], ["put t new.csv"], ["delete t 1 2"], ["delete t 1", "put t new.csv"])
    )
    expect not candor("check").stdout.contains("held in")
    _ = ok("repair")
    _ = ok("check")
  })
}

// A copy on the year, and a query that it answers with row 1.
const copies_on_year: List<(Text, Text)> = [
  ("create-index only t year", "find t --by year --is 2031"),
  ("create-summary only t year", "totals only --is 2031"),
]

// Ways for that copy to have no say on the row when it's first held, and then ways to mend it.
const silences: List<(Commands, Commands)> = [
  (["tamper only rot 1"], []),
  (["tamper only rot 1"], ["tamper only rot 1"]),
  (["tamper only drop 2031", "check"], []),
  (["tamper only rot 1", "check", "tamper only rot 1"], []),
  (["tamper t rot 2"], ["restore t rows.csv"]),
]

test "no answer leaves out a held row, wherever it truly belongs" with scenarios {
  with_machine(() => {
    long_name = "z".repeat(99)  // This has a page of the table to itself.
    write_file("rows.csv", "id,owner,year,size\n1,ann,2031,1\n2,{long_name},2029,2\n")
    _ = ok("init --practice --page-size 100")
    _ = ok("create-table t id:int owner:text year:int size:int")
    _ = ok("put t rows.csv")
    run_all(
      each<Commands>(
        ["create-index by_size t size"],
        ["create-summary a t owner --sum size", "create-summary b t owner --sum size"],
      )
    )

    (definition, query) = each(copies_on_year)
    _ = ok(definition)
    truth = ok(query)
    (silence, mending) = each(silences)
    run_all(silence + ["tamper t set 1 ann 2025 9", "check"] + mending + ["repair"])
    expect ok("status").contains("held in t: key 1 ")
    outcome = candor(query)
    expect outcome.exit_code == 3 or outcome.stdout == truth
  })
}
