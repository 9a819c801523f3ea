import server/scenarios
import ./helpers {
  ann_and_bob, candor, header, ok, problems, refusal, rulings, sample_rows, with_machine,
  with_records_and, with_table,
}

const two_summaries: List<Text> = [
  "create-summary branches records branch --sum size",
  "create-summary owners records owner --sum size",
]

test "two summaries that are off alike point to the row where their groups cross" with scenarios {
  with_records_and(two_summaries, () => {
    _ = ok("create-index by_year records keep_until")
    _ = ok("tamper records set 3 ann 2035 south 31")
    expect rulings() == ["held", "held", "the table is outvoted 2 to 1"]
    expect problems().last() == "held in records: key 3"
    expect ok("find records --by keep_until --is 2031 --show size") == "size\n10\n"

    _ = ok("put records -", header + "3,ann,2035,south,30\n")
    _ = ok("repair")
    expect problems() == []
  })
}

test "two summaries hold the rows of a transfer that the table has lost" with scenarios {
  with_records_and(two_summaries, () => {
    _ = ok("tamper records set 4 cy 2028 north 45")
    _ = ok("tamper records set 5 dee 2040 east 45")
    expect problems().last_items(2) == ["held in records: key 4", "held in records: key 5"]
    expect not rulings().any(ruling => ruling.starts_with("repair"))
  })
}

test "summaries that are off by different amounts are each at fault" with scenarios {
  with_records_and(two_summaries, () => {
    _ = ok("tamper branches set south 2 51")
    _ = ok("tamper owners set ann 2 42")
    expect rulings() == ["repair branches", "repair owners"]
  })
}

test "an index with the column clears the table" with scenarios {
  with_records_and(two_summaries, () => {
    _ = ok("create-index by_size records size")
    _ = ok("tamper branches set south 2 51")
    _ = ok("tamper owners set ann 2 41")
    expect rulings() == ["repair branches", "repair owners"]
  })
}

test "a row that has changed its group is noticed by two summaries on that column" with scenarios {
  with_records_and(two_summaries, () => {
    _ = ok("create-summary branch_counts records branch")
    _ = ok("tamper records set 5 dee 2040 west 50")
    expect problems().last() == "held in records: key 5"
    expect not rulings().any(ruling => ruling.starts_with("repair"))
  })
}

test "a lost row that no index can name holds the whole table" with scenarios {
  with_records_and(two_summaries, () => {
    _ = ok("tamper records drop 3")
    expect problems().last() == "held in records: all keys"
    expect candor("find records --is 1").exit_code == 3
    _ = ok("put records -", header + "3,ann,2035,south,30\n")
    expect ok("trust records --all") == "1 hold settled\n"
    _ = ok("repair")
    expect problems() == [] and ok("find records") == header + sample_rows
  })
}

// One summary groups by the year, and the other sums it.
const year_summaries: List<Text> = [
  "create-summary years t year",
  "create-summary owners t owner --sum year",
]

test "a summary that groups by a column votes with one that sums it" with scenarios {
  with_table(year_summaries, () => {
    _ = ok("tamper t set 1 ann 2025")
    expect rulings() == ["held", "held", "held", "the table is outvoted 2 to 1"]
    found = problems()
    expect found.last() == "held in t: key 1"
    expect candor("repair").stdout == "left: 1 hold\n" and problems() == found
    expect candor("find t --by year --to 2026")
      == refusal(3, "the answer depends on key 1 of t, which is held until it's settled")
    expect ok("find t --is 2") == "id,owner,year\n2,bob,2029\n"
  })
}

test "a row that's corrected before any check isn't held for the groups that it left"
    with scenarios {
  with_table(year_summaries, () => {
    _ = ok("create-summary twin t owner --sum year")
    _ = ok("tamper t set 1 ann 2025")
    _ = ok("put t -", "id,owner,year\n1,ann,2040\n")
    expect rulings().all(ruling => ruling.starts_with("repair"))
  })
}

test "a summary that groups by a column can clear the table of a wrong total" with scenarios {
  with_table(year_summaries, () => {
    _ = ok("create-summary twin t owner --sum year")
    for name in ["owners", "twin"] { _ = ok("tamper {name} set ann 1 2025") }
    expect rulings() == ["repair owners", "repair twin"]
  })
}

test "a summary that sums a column can clear the table of wrong groups" with scenarios {
  with_table(year_summaries, () => {
    _ = ok("create-summary twin t year")
    for name in ["years", "twin"] {
      _ = ok("tamper {name} drop 2031")
      _ = ok("tamper {name} set 2025 1")
    }

    expect rulings() == ["repair years", "repair years", "repair twin", "repair twin"]
  })
}

test "a summary that sums a column has no say on changes that keep its total" with scenarios {
  with_table(year_summaries, () => {
    _ = ok("create-summary twin t year")
    _ = ok("tamper t set 1 ann 2032")
    _ = ok("tamper t set 2 bob 2028")
    expect rulings().count(ruling => ruling == "the table is outvoted 2 to 1") == 2
  })
}

test "only a copy that would have seen a transfer can clear the table of it" with scenarios {
  with_table(year_summaries, () => {
    _ = ok("create-summary twin t owner --sum year")
    (definition, would_see) = each(
      ("create-summary other t owner --sum year", true),
      ("create-index other t year --include owner", true),
      ("create-index other t year", false),
      ("create-summary other t id --sum year", false),
    )

    _ = ok(definition)
    for name in ["owners", "twin"] {
      _ = ok("tamper {name} set ann 1 2029")
      _ = ok("tamper {name} set bob 1 2031")
    }

    expect (rulings().last() == "repair twin") == would_see
  })
}

test "a table that's outvoted is held whole if no row is where the groups cross" with scenarios {
  with_table(year_summaries, () => {
    _ = ok("put t -", "id,owner,year\n1,ann,1\n2,bob,2\n3,bob,5\n")
    for row in ["1 ann 2", "2 bob 3", "3 bob 4"] { _ = ok("tamper t set {row}") }
    expect problems().last() == "held in t: all keys"
  })
}

test "a summary with a bad page can't clear the table" with scenarios {
  with_table(year_summaries, () => {
    _ = ok("create-summary twin t year")
    _ = ok("tamper twin rot 1")
    _ = ok("tamper t set 1 ann 2025")
    expect rulings().last() == "the table is outvoted 2 to 1"
  })
}

test "groups whose total would overflow are just at fault" with scenarios {
  with_table(year_summaries, () => {
    most = Int.max_value()
    for year in [most, most - 1, most - 2] { _ = ok("tamper years set {year} {most}") }
    for year in [-most, 1 - most, 2 - most] { _ = ok("tamper years set {year} {-most}") }
    expect rulings() == List.filled(6, "repair years")
  })
}

// A derived copy that the table may have, and which of its columns that copy knows.
table Witness  | definition: Str                                  | knows_owner: Bool | knows_year: Bool {
  by_owner     | "create-index by_owner t owner"                  | true              | false
  by_year      | "create-index by_year t year"                    | false             | true
  owners       | "create-summary owners t owner"                  | true              | false
  owner_totals | "create-summary owner_totals t owner --sum year" | true              | true
  years        | "create-summary years t year"                    | false             | true
  year_totals  | "create-summary year_totals t year --sum year"   | false             | true
}

// The table is one vote. One index ties with it, which holds the row, but summaries have to win.
fn can_hold(witnesses: [Witness]) -> Bool {
  witnesses.size >= 2 or witnesses.any(one => one is :by_owner | :by_year)
}

test "any one or two copies hold a wrong row just when NOTES.md says that they can" with scenarios {
  set_time_limit(120s)
  (first, second) = (each(Witness.all), each(Witness.all))
  if Int(first) > Int(second) { return }
  witnesses = Set.of([first, second]).keys()
  on_owner = can_hold(witnesses.filter(one => one.knows_owner))
  on_year = can_hold(witnesses.filter(one => one.knows_year))
  (lie, id, is_held) = each(
    ("set 1 bob 2031", 1, on_owner),
    ("set 1 ann 2029", 1, on_year),
    ("set 1 cy -5", 1, on_owner or on_year),
    ("drop 1", 1, can_hold(witnesses)),
    ("set 4 ann 2029", 4, witnesses.size == 2),  // A lone index that lacks a row is given it.
  )

  with_table(rows: ann_and_bob + "3,bob,2031\n", () => {
    for one in witnesses { _ = ok(one.definition) }
    _ = ok("tamper t {lie}")
    found = problems()
    expect candor("find t --is {id}").exit_code == if is_held { 3 } else { 0 }
    _ = candor("repair")
    expect problems() == if is_held { found } else { [] }
  })
}

type Year = Int where 1 <= it <= 4
data Row { owner: Bool, branch: Bool, year: Year }
type Rows = List<Row> where 2 <= it.size <= 4

// One row's year goes up by an amount, and another's comes down by the same.
data Transfer { from: u8, to: u8, amount: Year }

fn row_text(id: Int, row: Row, year: Int) -> Text { "{id} {row.owner} {row.branch} {year}" }

test "two summaries that both contradict the table about a column are never overwritten" (
  rows: Rows,
  transfers: List<Transfer>,
  extra: Bool,
) with scenarios {
  set_time_limit(120s)
  with_machine(() => {
    _ = ok("init --practice")
    _ = ok("create-table t id:int owner:text branch:text year:int")
    lines = List.filled_by(rows.size, id => row_text(id, rows[id], rows[id].year) + "\n")
    _ = ok("put t -", "id,owner,branch,year\n" + lines.join("").replace(" ", ","))
    _ = ok("create-summary a t owner --sum year")
    _ = ok("create-summary b t {each("owner --sum year", "branch --sum year", "year")}")
    var years = rows.map(row => Int(row.year))
    years[0] += Int(extra)
    for one in transfers.first_items(3) {
      years[Int(one.from) % rows.size] -= one.amount
      years[Int(one.to) % rows.size] += one.amount
    }

    for id, row in rows { _ = ok("tamper t set {row_text(id, row, years[id])}") }
    found = problems()
    if ["a", "b"].all(name => found.any(line => line.contains(" {name}: "))) {
      expect not rulings().any(ruling => ruling.starts_with("repair"))
    }
  })
}
