// Tests for a disk that fails to read.
import system { Fs }
import server/scenarios { CommandResult, read_file_bytes, run_command, write_file }
import ./helpers { ann_and_bob, candor, ok, refusal, stored_entries, with_table }

// `fault` is a file's name, and then any other variables.
fn failing(fault: Str, command: Str, input: Str = "") -> CommandResult {
  run_command("FAIL={fault} db {command}", input: input)
}

test "an index that the disk fails to read doesn't stop the work on its table" with scenarios {
  with_table(["create-index i t year"], () => {
    expect failing("i.index", "find t --by year") == CommandResult {
      stdout: "id,owner,year\n2,bob,2029\n1,ann,2031\n",
      stderr: "candor: went around a page of i that fails its checks\n",
    }

    expect failing("i.index", "put t -", "id,owner,year\n3,cy,2040\n")
      == CommandResult { stdout: "1 added, 0 replaced\n" }
    checked = failing("i.index", "check")
    expect checked.exit_code == 1
    expect checked.stdout.contains("  bad page 1 of i: 2 entries, all keys -> repair i\n")
    expect failing("i.index", "repair").exit_code == 0
    expect candor("check").exit_code == 0
  })
}

const files: List<Text> = ["t.table", "i.index", "s.summary"]

fn with_copies(scene: fn()) {
  with_table(["create-index i t year"], () => {
    _ = ok("create-summary s t owner --sum year")
    write_file("rows.csv", ann_and_bob)
    scene()
  })
}

const commands: List<Text> = [
  "find t --by year",
  "find t --by year --show id",
  "totals s",
  "put t rows.csv",
  "delete t 1",
  "check",
  "create-index j t owner",
]

test "a page that can't be read is treated just as a ruined one is" with scenarios {
  with_copies(() => {
    (file, fault, command) = (each(files), each("", "ONLY=0"), each(commands))
    for name in files + ["catalog", "catalog.copy"] {
      bytes = read_file_bytes("db/{name}") else panic("it has been saved")
      write_file("twin/{name}", if name == file { List.filled(bytes.size, u8(0)) } else { bytes })
    }

    expect failing("{file} {fault}", command) == run_command("twin {command}")
    expect candor("status") == run_command("twin status")
  })
}

test "any other error stops the command, and marks nothing" with scenarios {
  with_copies(() => {
    (file, before) = (each(files), ok("status"))
    expect failing("{file} {each("", "ONLY=0")} REASON=denied", each("check", "delete t 1"))
      == refusal(2, "\"db/{file}\": access is denied")
    expect ok("status") == before
  })
}

test "a catalog file that the disk fails to read is damaged, but not one that's denied"
    with scenarios {
  with_table(["create-index i t year"], () => {
    Fs.read.answer_next(:failed(:other))
    found = candor("find t")
    expect found.stdout == ann_and_bob and found.stderr.ends_with("next saved: catalog\n")
    Fs.read.answer_next(:failed(:denied))
    expect candor("find t") == refusal(2, `"db/catalog": access is denied`)
  })
}

// Each leaves row 1 wrong, in a way that only a read of its page can show. Its year is 2031, unless
// a person has deleted it. The command that starts with ! meets one read error.
const histories: List<List<Text>> = [
  ["tamper t set 1 ann 2025", "!check"],
  ["tamper t drop 1", "!check"],
  ["tamper i drop 2031", "check", "tamper t set 1 cy 2025", "!repair"],
  ["tamper i rot 1", "check", "tamper t set 1 cy 2025", "!repair"],
  ["tamper t set 1 ann 2025", "check", "tamper t set 1 cy 2025", "!check"],
  [
    "tamper t set 1 ann 2025",
    "check",
    "delete t 1",
    "tamper t set 1 ann 2025",
    "!repair --batch 1",
  ],
  ["tamper t drop 1", "check", "tamper t set 1 ann 2031", "!trust t 1", "tamper t drop 1"],
]

const most_reads = 8

test "no one read error lets a wrong row into a copy, or a true one out" with scenarios {
  set_time_limit(120s)
  with_copies(() => {
    // So a copy that can name the row is left, whichever one can't be read.
    _ = ok("create-index j t year --include owner")
    (history, fault) = (each(histories), "{each(files)} ONLY={each(1..=most_reads)}")
    for command in history {
      if command.strip_prefix("!") is some(unlucky) {
        _ = failing(fault, unlucky)
      } else {
        expect candor(command).exit_code <= 1
      }
    }

    expect candor("repair").exit_code <= 1
    expect not (stored_entries(0) + stored_entries(1)).any(entry => entry.has("2025"))
    if not history.has("delete t 1") { expect stored_entries(1).has(["ann", "1", "2031"]) }
  })
}

test "whatever fails, answers are true or refused, and a check and a repair mend all"
    with scenarios {
  set_time_limit(120s)
  with_copies(() => {
    _ = ok("tamper i drop 2031")
    _ = ok("tamper s rot 1")
    _ = candor("check")
    command = each("check", "repair", "put t rows.csv", "restore t rows.csv")
    _ = simulate(() => candor(command))
    answers: List<(Text, Text)> = [
      ("find t --by year --show id", "id\n2\n1\n"),
      ("totals s", "owner,count,sum_year\nann,1,2031\nbob,1,2029\n"),
    ]

    for (query, truth) in answers {
      outcome = candor(query)
      expect (outcome.exit_code, outcome.stdout) is (3, "") or outcome.stdout == truth
    }

    expect candor("check").exit_code <= 1
    _ = ok("repair")
    _ = ok("check")
    for (query, truth) in answers { expect ok(query) == truth }
  })
}

test "a row in a bad page can't be trusted, and a settled one is held again" with scenarios {
  with_copies(() => {
    _ = ok("tamper t drop 1")
    _ = candor("check")
    expect failing("t.table", "trust t 1")
      == refusal(3, "a page of t fails its checks, so key 1 can't be trusted")
    _ = ok("trust t 1")
    expect failing("t.table", "check").stdout.contains("key 1 -> it no longer reads as it was")
  })
}
