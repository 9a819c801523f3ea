// Tests for a table that goes wrong between a check and its repair.
import server/scenarios
import ./helpers { candor, ok, problems, refusal, stored_entries, with_table }

// A second copy that knows the year, and the damage that a check then finds.
const damaged_copies: List<(Text, Text)> = [
  ("create-index j t owner --include year", "tamper i rot 1"),
  ("create-summary s t owner --sum year", "tamper s drop ann"),
]

test "a row that goes wrong after a check is held, and doesn't win" with scenarios {
  with_table(() => {
    (definition, damage) = each(damaged_copies)
    _ = ok("create-index i t year")
    _ = ok(definition)
    _ = ok(damage)
    expect problems().size == 1
    _ = ok("tamper t set 1 ann 2025")
    refused = candor("repair")
    expect refused.exit_code == 1 and refused.stdout.ends_with("\nleft: 1 range to check first\n")
    expect problems().last() == "held in t: key 1"
    expect candor("repair").exit_code == 1
    expect problems().any(line => line.contains("year=2031"))
    expect candor("find t --by year --to 2026")
      == refusal(3, "the answer depends on key 1 of t, which is held until it's settled")
  })
}

test "a page that goes bad in a settled range isn't rebuilt from a wrong row" with scenarios {
  with_table(() => {
    // No copy that names row 1 knows its owner, so its hold takes in the whole of `j`.
    _ = ok("create-index j t owner --include year")
    _ = ok("create-index i t year")
    _ = ok("create-summary ids t id")
    _ = ok("tamper t drop 1")
    _ = ok("tamper j drop ann 1")
    _ = problems()
    _ = ok("trust t 1")
    _ = ok("tamper j rot 1")
    _ = ok("tamper t set 2 bob 2025")
    expect candor("repair").stdout.ends_with("\nleft: 2 ranges to check first\n")
    expect problems().last() == "held in t: key 2"
  })
}

test "a row that goes back to what the check saw doesn't undo a person's write" with scenarios {
  with_table(() => {
    _ = ok("create-index i t year")
    _ = ok("tamper i rot 1")
    _ = problems()
    _ = ok("tamper t set 1 ann 2050")
    _ = ok("put t -", "id,owner,year\n1,ann,2050\n")
    _ = ok("tamper t set 1 ann 2031")
    expect candor("repair").exit_code == 1
    expect stored_entries(0) == []
  })
}

test "nor does a row that goes back to what a whole table was settled with" with scenarios {
  with_table(() => {
    _ = ok("create-index i t year")
    for name in ["a", "b"] { _ = ok("create-summary {name} t owner") }
    _ = ok("tamper i rot 1")
    _ = ok("tamper t drop 2")
    expect problems().last() == "held in t: all keys"
    _ = ok("tamper i rot 1")
    _ = ok("trust t --all")
    _ = ok("tamper t set 1 ann 2050")
    _ = ok("put t -", "id,owner,year\n1,ann,2050\n")
    _ = ok("tamper t set 1 ann 2031")
    expect candor("repair").exit_code == 1
    expect stored_entries(0).has(["2050", "1"]) and problems().has("held in t: all keys")
  })
}

// The rest of this file watches what repair writes, through generated runs.
type Id = Int where 1 <= it <= 3
type Owner = ann | bob
type Year = Int where 2029 <= it <= 2031
data Row { owner: Owner, year: Year }
type Rows = Map<Id, Row>

// What the check finds.
type Damage = bad_page(in_summary: Bool, is_second: Bool) | lost_entry(Owner) | lost_group(Owner)
type Damages = List<Damage> where 1 <= it.size <= 3

// What follows it. A step of the repair comes after each, if the Bool is true.
type Event = write(Id, Row?) | table_lie(Id, Row?)
type Events = List<(Event, Bool)> where 1 <= it.size <= 5

fn write_row(id: Id, row: Row?) {
  _ = match row {
    some(given) => ok("put t -", "id,owner,year\n{id},{given.owner.name},{given.year}\n")
    none => ok("delete t {id}")
  }
}

// Every entry that the index and the summary should have.
fn entries_of(rows: Rows) -> Set<List<Text>> {
  var entries = Set<List<Text>>()
  for id, row in rows {
    group = rows.values().filter(other => other.owner == row.owner)
    entries.add([row.owner.name, "{id}", "{row.year}"])
    entries.add([row.owner.name, "{group.size}", "{group.sum(other => other.year)}"])
  }

  entries
}

// Runs a repair, and returns its exit code.
fn repair_truly(options: Str, truth: Rows) -> Int {
  before = Set.of(stored_entries(0) + stored_entries(1))
  outcome = candor("repair {options}")
  written = Set.of(stored_entries(0) + stored_entries(1)).difference(before)
  expect written.difference(entries_of(truth)).keys() == []
  outcome.exit_code
}

test "repair writes only what people wrote, and their writes don't hold it up" (
  damages: Damages,
  events: Events,
) with scenarios {
  set_time_limit(120s)
  with_table(page_size: each(1, 100), () => {
    _ = ok("create-index j t owner --include year")
    _ = ok("create-summary s t owner --sum year")

    // There may be no such page, or it may be bad already.
    for damage in damages {
      _ = candor(match damage {
        :bad_page(in_summary, is_second) =>
          "tamper {if in_summary { "s" } else { "j" }} rot {1 + Int(is_second)}"
        :lost_entry(owner) => "tamper j drop {owner.name}"
        :lost_group(owner) => "tamper s drop {owner.name}"
      })
    }

    is_held = problems().any(line => line.starts_with("held in"))
    has_lies = each(true, false)
    var truth: Rows =
      Map.of_pairs([(1, Row { owner: :ann, year: 2031 }), (2, Row { owner: :bob, year: 2029 })])
    for (event, has_step) in events {
      match event {
        :table_lie(id, some(row)) if has_lies =>
          _ = ok("tamper t set {id} {row.owner.name} {row.year}")
        :table_lie(id, none) if has_lies => _ = ok("tamper t drop {id}")
        :write(id, row) | :table_lie(id, row) => {
          write_row(id, row)
          if row is some(given) { truth[id] = given } else { _ = truth.swap_remove(id) }
        }
      }

      if has_step { expect repair_truly("--steps 1 --batch 1", truth) <= 1 }
    }

    exit_code = repair_truly("", truth)
    if not has_lies and not is_held { expect exit_code == 0 and problems() == [] }
  })
}
