// Tests that no one file, apart from those that hold pages, is needed to open a database.
import codec
import sim
import server/scenarios {
  CommandResult, check_all_or_nothing, main_host, read_file_bytes, remove_file, run_command,
  write_file,
}
import ./helpers { ann_and_bob, candor, ok, run_all, with_machine, with_table }

const catalog_files: List<Text> = ["db/catalog", "db/catalog.copy"]

type Loss = removed | overwritten | cut_short

fn lose(path: Str, how: Loss) {
  file = read_file_bytes(path) else []
  match how {
    :removed => remove_file(path)
    :overwritten => write_file(path, "ruined\n")
    :cut_short => write_file(path, file[..file.size / 2])
  }
}

// Returns all that a person can see of the database.
fn state() -> List<(Int, Text)> {
  ["status", "find t", "find t --by year --show id"].map(query => {
    outcome = candor(query)
    (outcome.exit_code, outcome.stdout)
  })
}

// Each of these leaves rows, marks or holds that the one before didn't.
const history: List<Text> = [
  "create-index i t year",
  "tamper i drop 2029",
  "tamper t set 1 ann 2025",
  "check",
  "trust t 1",
  "repair --steps 1 --batch 1",
  "delete t 2",
]

test "either file has every finished command, and the next save restores both" with scenarios {
  with_table(() => {
    run_all(history[..each(0..=history.size)])
    (before, lost, how) = (state(), each(0, 1), each(Loss.all))
    lose(catalog_files[lost], how)
    expect state() == before
    expect candor("status").stderr.contains("catalog")
    expect candor("create-table u id:int").exit_code == 0
    expect ok("status").contains("table u ")

    after = state()
    lose(catalog_files[1 - lost], how)
    expect state() == after
  })
}

test "a file that has gone back to an older catalog doesn't undo a command" with scenarios {
  with_table(() => {
    path = each(catalog_files)
    older = read_file_bytes(path) else []
    _ = ok("delete t 2")
    write_file(path, older)
    expect candor("status").stderr.contains("catalog")

    // If the other file then failed to read, both would be lost, and nothing could tell.
    _ = simulate(except: [:error], () => candor("create-table u id:int"))
    expect candor("find t").stdout == "id,owner,year\n1,ann,2031\n"
  })
}

// Loses a file, and returns the rows, which have to be sound and in step with their index.
fn rows_after_loss() -> Text {
  lose(each(catalog_files), :removed)
  found = candor("find t")
  expect found.exit_code == 0 and candor("check").exit_code == 0
  found.stdout
}

test "whatever fails in a command, losing a file then loses nothing that was seen" with scenarios {
  set_time_limit(120s)
  with_table(() => {
    _ = ok("create-index i t year")

    // A power cut that comes later may still undo a command that hasn't finished, though it was
    // seen.
    may_lose_power = each(true, false)
    except: List<sim.FaultKind> = if may_lose_power { [] } else { [:power_loss] }
    outcome = simulate(
      except: except,
      () => run_command("STRICT=1 db put t -", input: "id,owner,year\n3,cy,2040\n"),
    )
    is_seen = candor("find t").stdout != ann_and_bob
    is_there = outcome.exit_code == 0 or (is_seen and not may_lose_power)
    rows = rows_after_loss()
    expect rows == ann_and_bob + "3,cy,2040\n" or (rows == ann_and_bob and not is_there)
  })
}

// Runs a put that's cut off by an error after this many changes to the disk, if it makes more.
fn put_until(changes: Int, row: Str) -> Bool {
  main_host().edit_disk(disk => { disk.failing_changes = [changes] })
  outcome = candor("put t -", "id,owner,year\n{row}")
  main_host().edit_disk(disk => { disk.failing_changes = [] })
  outcome.exit_code == 0
}

// No put here makes this many changes, so one that's allowed them all is never cut off.
const most_changes = 28

// After this many changes, a put of no rows has written `.unfinished`, but neither catalog file.
const until_main_is_prepared = 5

// After this many, a put of one row has also saved `catalog.copy`, but hasn't replaced `catalog`.
const until_spare_is_saved = 14

test "a command that's cut off doesn't spoil a copy that the one before it left" with scenarios {
  set_time_limit(120s)
  with_table(() => {
    var rows = copy ann_and_bob
    for row in ["3,cy,2040\n", "4,dee,2050\n"] {
      changes = each(0..=most_changes)
      if put_until(changes, row) { rows.add(row) } else { expect changes < most_changes }
    }

    found = rows_after_loss()
    expect rows.lines().all(line => found.lines().has(line))
  })
}

test "an older catalog doesn't undo an update, though the next command was cut off" with scenarios {
  with_table(() => {
    older = read_file_bytes("db/catalog") else []
    _ = ok("update t 2 --set year=2040")
    expect not put_until(until_main_is_prepared, "")
    expect read_file_bytes("db/.unfinished") is not none
    write_file("db/catalog", older)
    found = candor("find t --is 2")
    expect found.stdout == "id,owner,year\n2,bob,2040\n"
      and found.stderr.ends_with("saved: catalog\n")
  })
}

type Changes = Int where 0 <= it <= most_changes

// A put may be cut off. Then one file may go back to what it had this many puts earlier.
data Round { changes: Changes?, is_main: Bool, age: Age? }
type Age = Int where 1 <= it <= 3
type Rounds = List<Round> where it.size <= 6

fn put_back(path: Str, versions: [List<u8>], age: Int) {
  if versions.get(versions.size - age) is some(older) { write_file(path, older) }
}

test "while one file is up to date, no finished command is lost" (rounds: Rounds) with scenarios {
  set_time_limit(120s)
  with_table(() => {
    var versions = catalog_files.map(_ => List<List<u8>>()), rows = copy ann_and_bob
    var outdated: Int? = none
    for id, round in rounds {
      for at, path in catalog_files { versions[at].push(read_file_bytes(path) else []) }
      row = "{id + 3},cy,2040\n"
      if put_until(round.changes else most_changes, row) {
        rows.add(row)
        outdated = none
      }

      at = Int(not round.is_main)
      if round.age is some(age) and outdated != 1 - at {
        put_back(catalog_files[at], versions[at], age)
        outdated = at
      }

      found = candor("find t").stdout.lines()
      expect rows.lines().all(line => found.has(line))
    }
  })
}

test "nor is it by a file that has a command which was undone" with scenarios {
  with_table(() => {
    path = each(catalog_files)
    first = read_file_bytes(path) else []
    if put_until(each(0..most_changes), "3,cy,2040\n") { return }
    undone = read_file_bytes(path) else []
    write_file(path, first)
    expect candor("put t -", "id,owner,year\n4,dee,2050\n").exit_code == 0
    write_file(path, undone)
    expect candor("find t --is 4").stdout == "id,owner,year\n4,dee,2050\n"
  })
}

test "nor by a spare whose command was cut off, if the next one was too" with scenarios {
  with_table(() => {
    expect not put_until(until_spare_is_saved, "3,cy,2040\n")
    undone = read_file_bytes("db/catalog.copy") else []
    expect undone != read_file_bytes("db/catalog")
    _ = put_until(each(0..most_changes), "4,dee,2050\n")
    write_file("db/catalog.copy", undone)
    expect candor("find t --to 2").stdout == ann_and_bob
  })
}

// It may say that it's waiting for a command that's paused.
fn run_without_warning(command: Str) {
  outcome = candor(command)
  expect outcome.exit_code == 0 and not outcome.stderr.contains("catalog")
}

test "a query that runs beside a save doesn't take either file for damaged" with scenarios {
  with_table(() => {
    (first, second) = each(("status", "delete t 2"), ("delete t 2", "status"))
    operation = each(1..=90)
    (_, during) = sim.pause_at_file_operation(
      operation,
      1m,
      () => run_without_warning(first),
      _ => run_without_warning(second),
    )
    if operation == 90 { expect during is none }  // So no operation was left out.
  })
}

test "whatever fails in init, there's a database or one can still be made" with scenarios {
  with_machine(() => {
    is_finished = simulate(() => candor("init")).exit_code == 0
    if candor("create-table t id:int").exit_code != 0 {
      expect not is_finished
      _ = ok("init")
      _ = ok("create-table t id:int")
    }

    expect ok("status") == "table t (id:int): 0 rows in 1 page\n"
  })
}

// The last build that kept one file wrote this in it twice, after a check found a bad page of `i`.
const older_catalog = """
  ATw+pU1MAxYrAQAAAAAAAINNL1ezZemhBzIP3zDGZ7Not3CPkK+ZoQTfMOVEB2Rf4UFpg98n5j1X6gLAoaBA
  hC8+KV03cz62ogWHqwLHReSH8fz6Hw6oG545607vAAGC0CUghEBFIgfvIQEHHxzuNJGn2EXBBwGC0CUghEUi
  B+8hAUH/B0dpLmluZGV4DoKUkXmgYGLAt+vAt+uhBxVJjmjVgs6Kc72H8fz6YAEAYAGC0CUghEBFIgfvIQEB
  QXRgYGCjAt8wUDtCaWTAt+tFb3duZXLA2PNEeWVhcsC364QvPildN3M+tqIFh6sCx0Xkh/H8+h8wWoeX+Hop
  XAABgtAlIIRAQiECDB9TjgWKr6E89QwBgtAlIIRCIQJB/wxHdC50YWJsZRgYgpSReaBiwNjzwLfrYcC36wEB
  """

fn with_older_database(scene: fn()) {
  with_machine(() => {
    for (name, text) in [
      ("catalog", older_catalog.repeat(2)),
      ("t.table", "AiEBCEBhbm4AIgfvAiECCEBib2IAIgft"),
      ("i.index", "BSIH7CECAAUiB+8hAQA="),
    ] {
      write_file("db/{name}", codec.from_base64(text) else panic("it's base64"))
    }

    scene()
  })
}

test "a database with one file opens, and has two once it's saved" with scenarios {
  with_older_database(() => {
    expect ok("find t --by year --from 2031") == "id,owner,year\n1,ann,2031\n"
    expect ok("find t") == ann_and_bob

    // Nothing says what the rows were at its last check.
    expect candor("repair")
      == CommandResult { exit_code: 1, stdout: "left: 1 range to check first\n" }
    lose(each(catalog_files), :removed)
    expect candor("check").exit_code == 1
    _ = ok("repair")
    _ = ok("check")
  })
}

test "whatever fails, a database with one file gains its second whole or not at all"
    with scenarios {
  with_older_database(() => check_all_or_nothing("STRICT=1 db delete t 1", reads: ["db find t"]))
}
