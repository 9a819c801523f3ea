// Compares whole runs of commands with a plain model, which is written from the spec alone.
import server/scenarios { read_file_bytes }
import ./helpers { candor, ok, problems, with_table }

type Id = Int where 1 <= it <= 8
type Owner = ann | bob | cy
type Year = Int where 1 <= it <= 3
data Row { owner: Owner, year: Year }

type Rows = Map<Id, Row>

fn csv_of(rows: Rows) -> Text {
  "id,owner,year\n" + rows.map((id, row) => "{id},{row.owner.name},{row.year}\n").sorted().join("")
}

const copies: List<Text> = [
  "create-index by_owner t owner",
  "create-index by_year t year --include owner",
  "create-summary owners t owner --sum year",
]

// What the derived copies hold: each entry's value by its copy and key, as the report words them.
type Entries = Map<(Text, Text), Text>

fn entries_of(rows: Rows) -> Entries {
  var entries: Entries = Map()
  for id, row in rows {
    entries[("by_owner", "owner=\"{row.owner.name}\" id={id}")] = ""
    entries[("by_year", "year={row.year} id={id}")] = " owner=\"{row.owner.name}\""
    group = rows.values().filter(other => other.owner == row.owner)
    entries[("owners", "owner=\"{row.owner.name}\"")] =
      " count={group.size} sum_year={group.sum(other => other.year)}"
  }

  entries
}

// A change to one derived copy that leaves its pages' checksums right.
type Lie =
  | owner_entry(Owner, Id, is_there: Bool)
  | year_entry(Year, Id, Owner?)
  | group(Owner, (Year, Year)?)

fn tell(lie: Lie, edit stored: Entries) {
  (name, key, words) = match lie {
    :owner_entry(owner, id, _) =>
      ("by_owner", "owner=\"{owner.name}\" id={id}", "{owner.name} {id}")
    :year_entry(year, id, _) => ("by_year", "year={year} id={id}", "{year} {id}")
    :group(owner, _) => ("owners", "owner=\"{owner.name}\"", "{owner.name}")
  }

  value: (Text, Text)? = match lie {
    :owner_entry(_, _, true) => ("", "")
    :year_entry(_, _, some(owner)) => (" owner=\"{owner.name}\"", "{owner.name}")
    :group(_, some((count, sum))) => (" count={count} sum_year={sum}", "{count} {sum}")
    else => none
  }

  if value is some((reported, given)) {
    _ = ok("tamper {name} set {words} {given}")
    stored[(name, key)] = reported
  } else {
    _ = ok("tamper {name} drop {words}")
    _ = stored.swap_remove((name, key))
  }
}

test "the report lists each missing, extra and altered entry exactly once" (
  rows: Rows,
  lies: List<Lie>,
  batch: Id,
) with scenarios {
  with_table(copies, csv_of(rows), page_size: 24, () => {
    expected = entries_of(rows)
    var stored = copy expected, lines = List<Text>()
    for lie in lies.first_items(10) { tell(lie, edit stored) }
    for (name, key), value in expected {
      match stored.get((name, key)) {
        none => lines.push("missing from {name}: {key}{value}")
        some(other) => if other != value {
          lines.push("altered in {name}: {key} has{other}, but the table gives{value}")
        }
      }
    }

    for (name, key), value in stored {
      if not expected.has((name, key)) { lines.push("extra in {name}: {key}{value}") }
    }

    listed = problems("--batch {batch}").filter(line => not line.starts_with("held in"))
    expect listed.sorted() == lines.sorted()
  })
}

// Each query, with its true answer.
fn queries_of(rows: Rows) -> List<(Text, Text)> {
  var queries: List<(Text, Text)> = [("find t", csv_of(rows))]
  for owner in Owner.all {
    own = rows.filter((_, row) => row.owner == owner)
    ids = own.map((id, _) => "{id}\n").sorted().join("")
    years = own.values().sum(row => row.year)
    total = if own.is_empty() { "" } else { "{owner.name},{own.size},{years}\n" }
    queries.push(("find t --by owner --is {owner.name} --show id", "id\n{ids}"))
    queries.push(("totals owners --is {owner.name}", "owner,count,sum_year\n{total}"))
  }

  // Ranges, whose parts may come from several pages and copies.
  by_owner = rows.map((id, row) => "{row.owner.name},{id}\n").sorted()
  by_year = rows.map((id, row) => "{row.year},{id}\n").sorted()
  queries.extend([
    ("find t --from 3 --to 6", csv_of(rows.filter((id, _) => 3 <= id <= 6))),
    ("find t --by owner --show owner --show id", "owner,id\n" + by_owner.join("")),
    (
      "find t --by year --from 2 --show year --show id",
      "year,id\n" + by_year.filter(line => not line.starts_with("1")).join(""),
    ),
  ])

  for year in 1..=3 {
    query = "find t --by year --is {year}"
    queries.push((query, csv_of(rows.filter((_, row) => row.year == year))))
  }

  queries
}

fn expect_true_answers(rows: Rows, may_refuse: Bool) {
  for (query, truth) in queries_of(rows) {
    outcome = candor(query)
    is_refused = may_refuse and outcome.exit_code == 3
    expect (outcome.exit_code, outcome.stdout) == if is_refused { (3, "") } else { (0, truth) }
  }
}

// Runs a command that has no right to change the table.
fn keep_table(command: Str) {
  before = read_file_bytes("db/t.table")
  expect candor(command).exit_code <= 1
  expect read_file_bytes("db/t.table") == before
}

type Copy = t | by_owner | by_year | owners

type Event =
  | write(Id, Row?)
  | lies(Lie, Lie?)
  | rot(Copy, page: Year)
  | check
  | repair_step(batch: Year)

test "whatever happens, a query is right or refused, and all can be mended" (
  start: Rows,
  events: List<Event>,
) with scenarios {
  set_time_limit(120s)
  with_table(copies, csv_of(start), page_size: 24, () => {
    var rows = copy start, unused: Entries = Map()
    for event in events.first_items(12) {
      match event {
        :write(id, row) => {
          outcome = match row {
            some(given) => candor("put t -", csv_of(Map.of_pairs([(id, given)])))
            none => candor("delete t {id}")
          }

          if outcome.exit_code != 0 {
            expect outcome.stderr.contains("belongs in a page of t that fails its checks")
          } else if row is some(given) {
            rows[id] = given
          } else {
            _ = rows.swap_remove(id)
          }
        }

        // Nothing can know of a lie before a check, which needs the table to be readable.
        :lies(first, second) => {
          mend(rows)
          tell(first, edit unused)
          if second is some(lie) { tell(lie, edit unused) }
          keep_table("check")
        }

        // It may have no such page.
        :rot(name, page) => _ = candor("tamper {name.name} rot {page}")
        :check => keep_table("check")
        :repair_step(batch) => keep_table("repair --steps 1 --batch {batch}")
      }

      status = ok("status")
      has_bad_page = candor("find t").exit_code == 3 or status.contains("held in")
      expect_true_answers(rows, may_refuse: has_bad_page)
    }

    mend(rows)
    expect_true_answers(rows, may_refuse: false)
  })
}

fn mend(rows: Rows) {
  expect candor("restore t -", csv_of(rows)).exit_code <= 1
  _ = ok("trust t --all")
  _ = ok("repair")
  expect problems() == []
}

test "a row that changes in the table alone is never served, or spread by a repair" (
  rows: Rows,
  id: Id,
  wrong: Row?,
) with scenarios {
  with_table(copies, csv_of(rows), page_size: 24, () => {
    _ = ok(match wrong {
      some(row) => "tamper t set {id} {row.owner.name} {row.year}"
      none => "tamper t drop {id}"
    })

    found = problems()
    expect (found.last() == "held in t: key {id}") == (wrong != rows.get(id))
    keep_table("repair")
    expect problems() == found
    expect_true_answers(rows, may_refuse: not found.is_empty())
  })
}
