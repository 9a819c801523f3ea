// Tests for wrong rows whose errors cancel out in a summary, which then seems to back the table.
import server/scenarios
import ./helpers { candor, ok, problems, rulings, run_all, run_failing, stored_entries, with_table }

const header = "id,owner,year\n"

fn index_and_summary(index: Str, summary: Str) -> List<Text> {
  ["create-index i t {index}", "create-summary s t {summary}"]
}

const two_rows = header + "1,ann,2035\n2,bob,2025\n"

fn with_swapped_years(index: Str, scene: fn()) {
  with_table(index_and_summary(index, "year"), two_rows, page_size: 1, () => {
    if each(true, false) { _ = ok("check") }
    _ = ok("tamper t set 1 ann 2025")
    _ = ok("tamper t set 2 bob 2035")
    scene()
  })
}

fn expect_row_1_is_held() {
  expect problems().has("held in t: key 1")
  expect candor("repair").exit_code == 1
  expect candor("dispose t --where 'year<=2026'").exit_code == 3
}

test "correcting one of two swapped rows leaves the other to be held" with scenarios {
  with_swapped_years("year", () => {
    _ = ok(each("put t -", "update t 2 --set owner=bob --set year=2025"), header + "2,bob,2025\n")
    expect_row_1_is_held()
    expect stored_entries(0).has(["2035", "1"])
  })
}

test "so does a bad page that hides one of them" with scenarios {
  with_swapped_years("owner --include year", () => {
    _ = ok("tamper i rot 2")
    expect_row_1_is_held()
    expect stored_entries(0).has(["ann", "1", "2035"])
  })
}

test "a summary still outvotes an index while only people change the table" with scenarios {
  with_table(index_and_summary("owner --include year", "year"), two_rows, page_size: 1, () => {
    if each(true, false) { _ = ok("check") }
    if each(true, false) { _ = ok("tamper i rot 2") }
    _ = ok("put t -", header + "2,bob,2035\n")
    _ = ok("tamper i set ann 1 2025")
    expect rulings().has("repair i (outvoted 2 to 1)")
  })
}

test "it does so beside a wrong row too, if all that the index says is heard" with scenarios {
  with_table(index_and_summary("owner --include year", "year"), two_rows, page_size: 1, () => {
    _ = ok("tamper t set 2 bob 2000")
    _ = ok("tamper i set ann 1 2040")
    expect rulings().has("repair i (outvoted 2 to 1)")
  })
}

// The rest of this file shuffles the table's rows among their keys, which no summary can see. Then
// some rows are written or hidden, and the index has to keep its entries for all the others.
type Id = Int where 1 <= it <= 4
type Year = Int where 1 <= it <= 3
type Swaps = List<(Id, Id)> where it.size <= 2

type Event =
  | correct(Id)
  | put(Id, Year)
  | delete(Id)
  | hide(Id)  // A page of the index stays bad.
  | unlucky_check(read: Id)

type Events = List<Event> where 1 <= it.size <= 3

const pairs_of_copies: List<(Text, Text)> = [
  ("year", "year"),
  ("year", "owner --sum year"),
  ("owner --include year", "year"),
  ("owner --include year", "owner --sum year"),
]

// None stands for a row that isn't there.
fn write_row(id: Id, year: Year?) {
  _ = match year {
    some(given) => ok("put t -", "{header}{id},ann,{given}\n")
    none => ok("delete t {id}")
  }
}

test "whichever rows are written or hidden, the index keeps its word on the rest" (
  swaps: Swaps,
  events: Events,
  is_checked: Bool,
) with scenarios {
  set_time_limit(120s)
  (index, summary) = each(pairs_of_copies)
  years: List<Year?> = [1, 2, each<Year?>(1, 3), each<Year?>(2, none)]
  with_table(index_and_summary(index, summary), header, page_size: 1, () => {
    for at, year in years { write_row(at + 1, year) }
    if is_checked { _ = ok("check") }
    var shuffled = copy years, kept = stored_entries(0)
    for (first, second) in [(1, 2)] + swaps { shuffled.swap(first - 1, second - 1) }
    for at, year in shuffled {
      _ = ok(
        if year is some(given) {
          "tamper t set {at + 1} ann {given}"
        } else {
          "tamper t drop {at + 1}"
        }
      )
    }

    for event in events {
      match event {
        :correct(id) => write_row(id, years[id - 1])
        :put(id, year) => write_row(id, year)
        :delete(id) => write_row(id, none)
        :hide(page) => _ = candor("tamper i rot {page}")  // There may be no such page.
        :unlucky_check(read) => _ = run_failing("i.index", "check", only: read)
      }

      if event is :correct(id) | :put(id, _) | :delete(id) {
        kept.retain(entry => entry[1] != "{id}")
      }

      if event is :hide(_) { kept.retain(entry => stored_entries(0).has(entry)) }
    }

    run_all(["check", "repair", "check", "repair"])
    expect kept.filter(entry => not stored_entries(0).has(entry)) == []
  })
}
