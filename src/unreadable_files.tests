// Tests that a page or a file which the disk fails to read counts as damaged, and that other errors
// stop the command.
import system { Fs }
import server/scenarios { CommandResult, read_file_bytes, run_command, write_file }
import ./helpers { ann_and_bob, candor, ok, refusal, run_failing, with_table }

test "an index that the disk fails to read doesn't stop the work on its table" with scenarios {
  with_table(["create-index i t year"], () => {
    expect run_failing("i.index", "find t --by year") == CommandResult {
      stdout: "id,owner,year\n2,bob,2029\n1,ann,2031\n",
      stderr: "candor: went around a page of i that fails its checks\n",
    }

    expect run_failing("i.index", "put t -", input: "id,owner,year\n3,cy,2040\n")
      == CommandResult { stdout: "1 added, 0 replaced\n" }
    checked = run_failing("i.index", "check")
    expect checked.exit_code == 1
    expect checked.stdout.contains("  bad page 1 of i: 2 entries, all keys -> repair i\n")
    expect run_failing("i.index", "repair").exit_code == 0
    expect candor("check").exit_code == 0
  })
}

const files: List<Text> = ["t.table", "i.index", "s.summary"]

fn with_copies(scene: fn()) {
  with_table(["create-index i t year"], () => {
    _ = ok("create-summary s t owner --sum year")
    write_file("rows.csv", ann_and_bob)
    scene()
  })
}

const commands: List<Text> = [
  "find t --by year",
  "find t --by year --show id",
  "totals s",
  "put t rows.csv",
  "delete t 1",
  "check",
  "create-index j t owner",
]

test "a page that can't be read is treated just as a ruined one is" with scenarios {
  with_copies(() => {
    (file, only, command) = (each(files), each<Int?>(none, 0), each(commands))
    for name in files + ["catalog", "catalog.copy"] {
      bytes = read_file_bytes("db/{name}") else panic("it has been saved")
      write_file("twin/{name}", if name == file { List.filled(bytes.size, u8(0)) } else { bytes })
    }

    expect run_failing(file, command, only) == run_command("twin {command}")
    expect candor("status") == run_command("twin status")
  })
}

test "any other error stops the command, and marks nothing" with scenarios {
  with_copies(() => {
    (file, before) = (each(files), ok("status"))
    expect run_failing(file, each("check", "delete t 1"), each<Int?>(none, 0), reason: "denied")
      == refusal(2, "\"db/{file}\": access is denied")
    expect ok("status") == before
  })
}

test "a catalog file that the disk fails to read is damaged, but not one that's denied"
    with scenarios {
  with_table(["create-index i t year"], () => {
    Fs.read.answer_next(:failed(:other))
    found = candor("find t")
    expect found.stdout == ann_and_bob and found.stderr.ends_with("next saved: catalog\n")
    Fs.read.answer_next(:failed(:denied))
    expect candor("find t") == refusal(2, `"db/catalog": access is denied`)
  })
}

test "whatever fails, answers are true or refused, and a check and a repair mend all"
    with scenarios {
  set_time_limit(120s)
  with_copies(() => {
    _ = ok("tamper i drop 2031")
    _ = ok("tamper s rot 1")
    _ = candor("check")
    command = each("check", "repair", "put t rows.csv", "restore t rows.csv")
    _ = simulate(() => candor(command))
    answers: List<(Text, Text)> = [
      ("find t --by year --show id", "id\n2\n1\n"),
      ("totals s", "owner,count,sum_year\nann,1,2031\nbob,1,2029\n"),
    ]

    for (query, truth) in answers {
      outcome = candor(query)
      expect (outcome.exit_code, outcome.stdout) is (3, "") or outcome.stdout == truth
    }

    expect candor("check").exit_code <= 1
    _ = ok("repair")
    _ = ok("check")
    for (query, truth) in answers { expect ok(query) == truth }
  })
}

test "a row in a bad page can't be trusted, and a settled one is held again" with scenarios {
  with_copies(() => {
    _ = ok("tamper t drop 1")
    _ = candor("check")
    expect run_failing("t.table", "trust t 1")
      == refusal(3, "a page of t fails its checks, so key 1 can't be trusted")
    _ = ok("trust t 1")
    expect run_failing("t.table", "check").stdout.contains("key 1 -> it no longer reads as it was")
  })
}
