// Tests for a read error that doesn't recur. The table is wrong about a row that sound copies know,
// and one command fails to read a page. The row must still be held.
import server/scenarios
import ./helpers { candor, expect_refusal, ok, run_all, run_failing, stored_entries, with_table }

const rows = "id,owner,year\n1,ann,2035\n2,bob,2031\n"

fn expect_hold_to_last(id: Int) {
  run_all(["repair", "check", "repair"])
  refused = candor("dispose t --where 'year<=2026'")
  expect refused.exit_code == 3 and refused.stderr.contains("held in t: key {id} ")
}

const index = "create-index i t year"
const summary = "create-summary s t year"

// A second `rot` undoes the first.
test "a check that fails to read the index doesn't let a wrong row win" with scenarios {
  (page_size, definitions, page) =
    each<(Int?, List<Text>, Int)>((1, [index], 2), (none, [index, summary], 1))

  with_table(definitions, rows, page_size, () => {
    _ = ok("tamper t set 1 ann 2025")
    _ = ok("tamper i rot {page}")
    expect candor("check").exit_code == 1
    _ = ok("tamper i rot {page}")
    expect_hold_to_last(1)
    expect stored_entries(0) == [["2031", "2"], ["2035", "1"]]
  })
}

const new_copies: List<Text> = ["create-index j t year", "create-summary j t year"]

test "a wrong row isn't updated or copied while the index can't be read" with scenarios {
  with_table([index], rows, page_size: 1, () => {
    _ = ok("tamper t set 1 ann 2025")
    _ = ok("tamper i rot 2")
    expect candor(each(new_copies + ["update t 1 --set owner=al"])).exit_code == 3
    _ = ok("tamper i rot 2")
    expect_hold_to_last(1)
  })
}

test "a wrong row isn't copied after a read of the table fails" with scenarios {
  with_table([index], rows, page_size: 1, () => {
    _ = ok("tamper t set 1 ann 2025")
    expect run_failing("t.table", each(new_copies), only: 1).exit_code == 3
    expect_hold_to_last(1)
  })
}

test "no copy is made while another has a bad page" with scenarios {
  with_table(["{index} --include owner", summary], rows, () => {
    name = each("i", "s")
    _ = ok("tamper {name} rot 1")
    expect_refusal(each(new_copies), 3, "a page of {name} fails its checks")
  })
}

// The rest of this file tries each read of each command, beside each kind of wrong row.
table Lie  | how: Str         | id: Int {
  altered  | "set 1 ann 2025" | 1
  lost     | "drop 1"         | 1
  invented | "set 0 cy 2025"  | 0
}

// Copies that know the year, and their files. The first is always a sound index.
const witnesses: List<(List<Text>, List<Text>)> = [
  ([index], ["i.index"]),
  ([index, summary], ["i.index", "s.summary"]),
  (["create-index i t owner --include year", "create-index k t year"], ["i.index", "k.index"]),
]

const unlucky_commands: List<Text> =
  new_copies + ["check", "dispose t --where id=2", "update t 1 --set owner=al", "put t -"]

// If the command is a put, it writes row 2 as it already is.
fn run_unluckily(command: Str, file: Str, read: Int) {
  _ = run_failing(file, command, only: read, input: "id,owner,year\n2,bob,2031\n")
}

// What may come before the next repair.
const sequels: List<List<Text>> = [[], ["check"], ["repair --steps 1 --batch 1", "check"]]

type ReadNumber = Int where 0 <= it <= 6

test "whichever read fails, a wrong row is held and the index keeps its word" (
  lie: Lie,
  read: ReadNumber,
  has_small_pages: Bool,
) with scenarios {
  set_time_limit(120s)
  (definitions, files) = each(witnesses)

  // A lone index that lacks a row is given it.
  if lie is :invented and definitions.size == 1 { return }
  with_table(definitions, rows, page_size: if has_small_pages { 1 } else { none }, () => {
    truth = stored_entries(0)
    _ = ok("tamper t {lie.how}")
    command = each(unlucky_commands).replace("update t 1", "update t {lie.id}")
    run_unluckily(command, each(files + ["t.table"]), read)
    run_all(each(sequels))
    expect_hold_to_last(lie.id)
    expect stored_entries(0) == truth
  })
}

test "whichever read of a summary fails, it still ties the vote against two liars" with scenarios {
  set_time_limit(120s)
  with_table([index, summary, "create-index liar t owner --include year"], rows, () => {
    truth = stored_entries(0)
    _ = ok("tamper t set 1 ann 2025")
    _ = ok("tamper liar set ann 1 2025")
    run_unluckily(each(unlucky_commands), "s.summary", each(0..=3))
    run_all(each(sequels))
    expect_hold_to_last(1)
    expect stored_entries(0) == truth
  })
}

test "two summaries hold a wrong row, though a check failed to read one of them" with scenarios {
  with_table([summary, "create-summary u t owner --sum year"], rows, () => {
    _ = ok("tamper t set 1 ann 2025")
    run_unluckily("check", each("s.summary", "u.summary"), 1)
    if each(false, true) { _ = ok("delete t 2") }
    run_all(each(sequels))
    for command in ["repair", "check", "repair"] { expect candor(command).exit_code == 1 }
    expect ok("status").contains("held in t: key 1 ")
  })
}

// Each leaves row 1 wrong, in a way that only a read of its page can show. Its year is 2031, unless
// a person has deleted it. The command that starts with ! meets one read error.
const histories: List<List<Text>> = [
  ["tamper t set 1 ann 2025", "!check"],
  ["tamper t drop 1", "!check"],
  ["tamper i drop 2031", "check", "tamper t set 1 cy 2025", "!repair"],
  ["tamper i rot 1", "check", "tamper t set 1 cy 2025", "!repair"],
  ["tamper t set 1 ann 2025", "check", "tamper t set 1 cy 2025", "!check"],
  [
    "tamper t set 1 ann 2025",
    "check",
    "delete t 1",
    "tamper t set 1 ann 2025",
    "!repair --batch 1",
  ],
  ["tamper t drop 1", "check", "tamper t set 1 ann 2031", "!trust t 1", "tamper t drop 1"],
]

const most_reads = 8

test "no one read error lets a wrong row into a copy, or a true one out" with scenarios {
  set_time_limit(120s)
  with_table([index, "create-summary s t owner --sum year"], () => {
    // So a copy that can name the row is left, whichever one can't be read.
    _ = ok("create-index j t year --include owner")
    (history, file, read) =
      (each(histories), each("t.table", "i.index", "s.summary"), each(1..=most_reads))
    for command in history {
      if command.strip_prefix("!") is some(unlucky) {
        _ = run_failing(file, unlucky, only: read)
      } else {
        expect candor(command).exit_code <= 1
      }
    }

    expect candor("repair").exit_code <= 1
    expect not (stored_entries(0) + stored_entries(1)).any(entry => entry.has("2025"))
    if not history.has("delete t 1") { expect stored_entries(1).has(["ann", "1", "2031"]) }
  })
}
