import server/scenarios
import ./helpers { candor, ok, problems, rulings, stored_entries, with_machine, with_table }

// Rows 1 to 200 are ann's. The index has lost each odd one, and a check has marked those in
// stretches, which take in the sound entries between them.
fn with_stretches(scene: fn()) {
  with_machine(() => {
    _ = ok("init --practice")
    _ = ok("create-table t id:int owner:text")
    _ = ok("create-index i t owner")
    _ = ok("put t -", "id,owner\n" + List.filled_by(200, n => "{n + 1},ann\n").join(""))
    _ = ok("tamper i drop ann")
    _ = ok("put t -", "id,owner\n" + List.filled_by(100, n => "{2 * n + 2},ann\n").join(""))
    expect problems().size == 100
    expect ok("status").contains(`suspect in i: keys from ("ann", 1) to ("ann", 127)`)
    scene()
  })
}

test "a sound entry in a marked stretch outlives its row" with scenarios {
  with_stretches(() => {
    _ = ok("tamper t drop 50")
    if each(false, true) {
      expect problems().last() == "held in t: key 50"
      expect candor("repair").stdout.ends_with("\nleft: 1 hold\n")
    } else {
      expect candor("repair").stdout.ends_with("\nleft: 1 range to check first\n")
    }

    expect problems() == [`extra in i: owner="ann" id=50`, "held in t: key 50"]
  })
}

test "a row that moves into a marked stretch doesn't gain a witness by the repair" with scenarios {
  with_stretches(() => {
    _ = ok("put t -", "id,owner\n50,bob\n")
    _ = ok("tamper t set 50 ann")
    expect candor("repair").exit_code == 1
    expect rulings() == ["held", "held", "the vote is tied 1 to 1"]
  })
}

const index = "create-index i t owner --include year"

const lost_row_2: List<Text> = [`extra in i: owner="bob" id=2 year=2029`, "held in t: key 2"]

test "a bad page that reads again keeps the entry of a row that's lost" with scenarios {
  with_table([index], () => {
    _ = ok("tamper i rot 1")
    _ = problems()
    _ = ok("tamper i rot 1")
    _ = ok("tamper t drop 2")
    _ = candor(each("repair", "check"))
    expect problems() == lost_row_2
  })
}

test "settling one row gives no leave to erase another" with scenarios {
  with_table([index], () => {
    // No copy that names row 1 knows its owner, so its hold takes in the whole of `i`.
    _ = ok("create-index by_year t year")
    _ = ok("create-summary years t id")
    _ = ok("tamper t drop 1")
    _ = ok("tamper i drop ann 1")
    _ = problems()
    _ = ok(each("trust t 1", "delete t 1"))
    expect ok("status").contains("suspect in i: all keys")
    _ = ok("tamper t drop 2")
    _ = candor(each("repair", "check"))
    _ = candor("repair")
    expect lost_row_2.all(line => problems().has(line))
  })
}

test "a row whose hold takes in a whole index can be settled" with scenarios {
  with_table([index], () => {
    _ = ok("create-summary years t year")
    _ = ok("create-summary twin t year")
    _ = ok("create-summary third t year")
    _ = ok("create-index by_year t year")
    _ = ok("tamper i rot 1")
    _ = ok("tamper t set 1 ann 2025")
    _ = ok("tamper by_year drop 2031")
    _ = ok("tamper by_year set 2025 1")
    _ = problems()
    _ = ok("trust t --all")
    expect ok("status").contains("suspect in by_year: all keys")
    _ = ok("tamper by_year set 2031 1")
    _ = ok("repair")
    expect problems() == []
  })
}

test "an entry that was outvoted on one cell isn't erased once its row is lost" with scenarios {
  with_table([index], () => {
    _ = ok("create-summary owners t owner --sum year")
    _ = ok("tamper i set bob 2 1999")
    expect rulings() == ["repair i (outvoted 2 to 1)"]
    _ = ok("tamper t drop 2")
    expect candor("repair").exit_code == 1
    expect problems().has(`extra in i: owner="bob" id=2 year=1999`)
  })
}

test "an entry that has changed since it was outvoted needs another vote" with scenarios {
  with_table([index], () => {
    _ = ok("create-summary owners t owner")
    _ = ok("tamper i set cy 3 2040")
    expect rulings() == ["repair i (outvoted 2 to 1)"]
    _ = ok("tamper i set cy 3 2050")
    expect candor("repair").stdout.ends_with("\nleft: 1 range to check first\n")
    expect problems() == [`extra in i: owner="cy" id=3 year=2050`]
  })
}

test "a missing entry isn't filled in from a row that has gone wrong since" with scenarios {
  with_table([index], () => {
    _ = ok("create-index by_year t year")
    _ = ok("tamper i drop ann 1")
    expect problems() == [`missing from i: owner="ann" id=1 year=2031`]
    _ = ok("tamper t set 1 ann 2025")
    expect candor("repair").stdout.ends_with("\nleft: 1 range to check first\n")
    expect problems().last() == "held in t: key 1"
  })
}

test "an index that has a row twice has one vote on what both entries say" with scenarios {
  with_table([index], () => {
    _ = ok("tamper i set cy 2 2029")
    _ = ok("tamper t drop 2")
    expect rulings() == ["held", "held", "the vote is tied 1 to 1"]
  })
}

test "an entry that was outvoted is sound again once a person writes it" with scenarios {
  with_table([index], () => {
    _ = ok("create-summary owners t owner --sum year")
    (stray, lost_write) = each(("cy 3 2040", "drop 3"), ("bob 2 2040", "set 2 bob 2029"))
    _ = ok("tamper i set {stray}")
    expect rulings() == ["repair i (outvoted 2 to 1)"]
    _ = ok("put t -", "owner,id,year\n{stray.replace(" ", ",")}\n")
    _ = ok("tamper t {lost_write}")
    _ = candor(each("repair", "check"))
    expect rulings().last() == "the table is outvoted 2 to 1"
  })
}

// The rest of this file watches the file of one index through generated runs.
type Id = Int where 1 <= it <= 2
type Owner = ann | bob
type Year = Int where 1 <= it <= 2
data Row { owner: Owner, year: Year }
data Word { id: Int, owner: Text, year: Int }

type Event =
  | write(Id, Row?)
  | table_lie(Id, Row?)
  | index_lie(Id, Row, is_there: Bool)
  | lose_neighbors  // The stretch that's marked for these takes in the entries of the rows above.
  | flip_bit        // A second flip makes the page sound again.
  | trust(Id)

// What follows an event.
type Response = nothing | check | repair | check_and_repair
type Rounds = List<(Event, Response)> where it.size <= 10

// Returns what `i` has in the pages that pass their checks.
fn words_of_index() -> Set<Word> {
  Set.of(stored_entries(0).map(entry => Word {
    id: entry[1].to_int() else panic("that's its layout"),
    owner: entry[0],
    year: entry[2].to_int() else panic("that's its layout"),
  }))
}

// What rule 5 of NOTES.md allows a repair to erase, going only by what a person has seen and done.
data Leave { outvoted: Set<Word> = Set(), settled: Set<Int> = Set() }

fn Leave.apply(edit self, event: Event) {
  status = ok("status")
  if not status.contains("suspect in i") { @settled.clear() }
  match event {
    :write(id, row) => {
      if row is some(given) {
        _ = ok("put t -", "id,owner,year\n{id},{given.owner.name},{given.year}\n")
        _ = @outvoted.swap_remove(Word { id, owner: given.owner.name, year: given.year })
      } else {
        _ = ok("delete t {id}")
      }

      if status.contains("held in t: key {id} ") { @settled.add(id) }
    }
    :table_lie(id, some(row)) => _ = ok("tamper t set {id} {row.owner.name} {row.year}")
    :table_lie(id, none) => _ = ok("tamper t drop {id}")

    // The index can't be tampered with while its page is bad or empty.
    :index_lie(id, row, true) => _ = candor("tamper i set {row.owner.name} {id} {row.year}")
    :index_lie(id, row, false) => _ = candor("tamper i drop {row.owner.name} {id}")
    :lose_neighbors => for owner in ["amy", "cy"] { _ = candor("tamper i drop {owner}") }
    :flip_bit => _ = candor("tamper i rot 1")
    :trust(id) => if candor("trust t {id}").exit_code == 0 { @settled.add(id) }
  }
}

fn Leave.check(edit self) {
  blamed = candor("check").stdout.lines().filter(line => line.contains("-> repair i (outvoted "))
  for word in words_of_index() {
    key = "owner=\"{word.owner}\" id={word.id}"
    starts = [
      "  extra in i: {key} year={word.year} ",
      "  altered in i: {key} has year={word.year},",
    ]
    if blamed.any(line => starts.any(start => line.starts_with(start))) { @outvoted.add(word) }
  }
}

fn Leave.repair(self) {
  before = words_of_index()
  expect candor("repair").exit_code <= 1
  erased = before.difference(words_of_index())
  expect erased.filter(word => not @outvoted.has(word) and not @settled.has(word.id)).keys() == []
}

test "whatever happens, repair erases only what was outvoted or settled" (
  rounds: Rounds,
  has_other_copies: Bool,
) with scenarios {
  set_time_limit(120s)
  var copies: List<Text> = [index]
  if has_other_copies {
    copies.extend(["create-index by_year t year", "create-summary owners t owner --sum year"])
  }

  neighbors = List.filled_by(66, n => "{n + 10},{if n < 33 { "amy" } else { "cy" }},9\n")
  with_table(copies, "id,owner,year\n1,ann,1\n2,bob,2\n" + neighbors.join(""), () => {
    var leave = Leave {}
    for (event, response) in rounds {
      leave.apply(event)
      if response is :check | :check_and_repair { leave.check() }
      if response is :repair | :check_and_repair { leave.repair() }
    }

    leave.repair()
  })
}
