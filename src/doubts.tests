// Tests for an update that meets damage.
import server/scenarios
import ./helpers {
  ann_and_bob, candor, expect_refusal, ok, problems, run_failing, stored_entries, with_table,
}

const held = "row 1 of t is held until it's settled"
const doubted = "t may be wrong about row 1; run check"

// Each of these lets a check hold row 1 if its year is wrong.
const witnesses: List<List<Text>> = [
  ["create-index i t year"],
  ["create-index i t owner --include year"],
  ["create-index i t year --include owner", "create-summary s t year"],
  ["create-summary s t owner --sum year", "create-summary u t year"],
]

test "a wrong row isn't updated, before a check or after it" with scenarios {
  with_table(() => {
    for definition in each(witnesses) { _ = ok(definition) }
    if each(true, false) { _ = ok("check") }
    _ = ok("tamper t set 1 ann 2025")
    command = "update t 2 1 --set {each("owner=cy", "year=2050")}"
    expect_refusal(command, 3, doubted)
    expect problems().last() == "held in t: key 1"
    expect_refusal(command, 3, held)

    _ = ok("put t -", ann_and_bob)
    expect ok(command) == "2 updated\n"
    _ = ok("repair")
    expect problems() == []
  })
}

test "a wrong row doesn't stop an update of another, which leaves it to be found" with scenarios {
  with_table(() => {
    for definition in each(witnesses) { _ = ok(definition) }
    _ = ok("tamper t set 1 ann 2025")
    if each(true, false) { _ = problems() }
    expect ok("update t 2 --set year=2050") == "1 updated\n"
    expect problems().last() == "held in t: key 1"
  })
}

test "an update of every column settles its row, as a put does" with scenarios {
  with_table(() => {
    _ = ok("create-index i t year")
    _ = ok("tamper t set 1 ann 2025")
    _ = problems()
    expect ok("update t 1 --set year=2031 --set owner=ann") == "1 updated\n"
    _ = ok("repair")
    expect problems() == [] and ok("find t") == ann_and_bob
  })
}

test "a trusted row can be updated, unless it has changed since" with scenarios {
  with_table(() => {
    _ = ok("create-index i t year")
    _ = ok("tamper t set 1 ann 2025")
    _ = problems()
    _ = ok("trust t 1")
    expect ok("update t 1 --set owner=cy") == "1 updated\n"
    _ = ok("tamper t set 1 dee 2025")
    expect_refusal("update t 1 --set year=2050", 3, doubted)
  })
}

test "a lost row isn't brought back, and a bad request comes before its hold" with scenarios {
  with_table(() => {
    _ = ok("create-index i t year")
    _ = ok("tamper t drop 1")
    options = each("--set owner=ann", "--set owner=ann --set year=2031")
    expect_refusal("update t 1 {options}", 2, "t has no row 1")
    _ = problems()
    expect_refusal("update t 1 {options}", 3, held)
    expect_refusal("update t 1 3 {options}", 2, "t has no row 3")
  })
}

test "a hold on a whole table stops an update of any row" with scenarios {
  with_table(() => {
    for name in ["a", "b"] { _ = ok("create-summary {name} t owner") }
    _ = ok("tamper t drop 2")
    expect_refusal("update t 1 --set year=2050", 3, doubted)
    expect problems().last() == "held in t: all keys"
    expect_refusal("update t 1 --set year=2050", 3, held)
    _ = ok("trust t --all")
    expect ok("update t 1 --set year=2050") == "1 updated\n"
    _ = ok("repair")
    expect problems() == []
  })
}

test "damage that a check would blame on a copy doesn't stop an update" with scenarios {
  with_table(() => {
    _ = ok("create-index i t year")
    _ = ok("create-summary s t owner --sum year")
    _ = ok("tamper {each("i rot 1", "i drop 2031", "i set 2025 1", "s rot 1", "s drop ann")}")
    if each(true, false) { _ = problems() }
    expect ok("update t 1 --set {each("owner=cy", "year=2050")}") == "1 updated\n"
    _ = problems()
    _ = ok("repair")
    expect problems() == []
  })
}

test "a bad table page stops an update of its own rows alone" with scenarios {
  with_table(page_size: 1, () => {
    _ = ok("create-index i t year")
    _ = ok("create-summary s t owner --sum year")
    _ = ok("tamper t rot 2")
    if each(true, false) { _ = problems() }
    expect_refusal(
      "update t 1 2 --set year=2050",
      3,
      "row 2 belongs in a page of t that fails its checks",
    )
    expect_refusal("update t 0 2 --set year=2050", 2, "t has no row 0")
    expect ok("update t 1 --set year=2050") == "1 updated\n"
    _ = ok("restore t -", ann_and_bob)
    expect candor("find t").stdout == "id,owner,year\n1,ann,2050\n2,bob,2029\n"
  })
}

test "a row isn't let off by a vote that the summaries were kept out of" with scenarios {
  with_table(page_size: 1, () => {
    _ = ok("create-index i t year")
    _ = ok("create-summary s t owner")
    _ = ok("tamper t set 0 cy 2025")
    _ = ok("tamper t rot 3")
    if each(true, false) { expect not problems().has("held in t: key 0") }
    expect_refusal("update t 0 --set year=2050", 3, "t may be wrong about row 0; run check")
    _ = candor("restore t -", ann_and_bob)
    expect problems().last() == "held in t: key 0"
  })
}

const most_reads = 10

test "no one read error lets an update spread a wrong row" with scenarios {
  with_table(() => {
    _ = ok("create-index i t owner --include year")
    _ = ok("tamper t set 1 ann 2025")
    (file, read) = (each("t.table", "i.index"), each(1..=most_reads))
    outcome = run_failing(file, "update t 1 --set owner=cy", only: read)
    if read == most_reads { expect outcome.stderr.contains(doubted) }  // So no read was left out.
    expect outcome.exit_code == 3 and outcome.stdout == ""
    expect stored_entries(0) == [["ann", "1", "2031"], ["bob", "2", "2029"]]
  })
}

test "while the rows are as they were checked, no lie of an index stops an update" with scenarios {
  with_table(() => {
    _ = ok("create-index i t year")
    _ = ok("check")
    _ = ok("update t 2 --set owner=dee")
    _ = ok("tamper i set 2025 1")
    _ = ok("tamper i drop 2031 1")
    expect ok("update t 1 --set owner=cy") == "1 updated\n"
    expect stored_entries(0).has(["2025", "1"])
  })
}

test "a check that couldn't hear an index doesn't clear a row of doubt" with scenarios {
  with_table(() => {
    _ = ok("create-index i t owner --include year")
    _ = ok("tamper t set 1 ann 2025")
    expect run_failing("i.index", "check").exit_code == 1
    expect_refusal("update t 1 --set owner=cy", 3, doubted)
  })
}

// The rest of this file watches an index through generated runs in which the table goes wrong.
type Id = Int where 1 <= it <= 2
type Owner = ann | bob
type Year = Int where 2029 <= it <= 2031

type Event = set_owner(Id, Owner) | set_year(Id, Year) | table_lie(Id, Owner, Year) | check | repair
type Events = List<Event> where it.size <= 8

test "an index has only what people wrote, whatever the table says" (events: Events)
    with scenarios {
  set_time_limit(120s)
  with_table(() => {
    _ = ok("create-index i t owner --include year")
    _ = ok("create-summary s t year")
    var truth: List<List<Text>> = [["ann", "1", "2031"], ["bob", "2", "2029"]]
    var lied_about = Set<Int>()
    for event in events {
      match event {
        :set_owner(id, owner) => if is_updated(id, "owner={owner.name}", lied_about) {
          truth[id - 1][0] = owner.name
        }
        :set_year(id, year) => if is_updated(id, "year={year}", lied_about) {
          truth[id - 1][2] = "{year}"
        }
        :table_lie(id, owner, year) => {
          _ = ok("tamper t set {id} {owner.name} {year}")
          lied_about.add(id)
        }
        :check => _ = problems()
        :repair => expect candor("repair").exit_code <= 1
      }

      expect stored_entries(0) == truth.sorted()
    }
  })
}

// Only a row that has gone wrong may be refused.
fn is_updated(id: Id, assignment: Str, lied_about: Set<Int>) -> Bool {
  exit_code = candor("update t {id} --set {assignment}").exit_code
  expect exit_code == 0 or (exit_code == 3 and lied_about.has(id))
  exit_code == 0
}
