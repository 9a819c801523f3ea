import server/scenarios { CommandResult, read_file_bytes, remove_file, write_file }
import ./helpers { candor, ok, refusal, with_machine, with_table }

test "a new database keeps its tables" with scenarios {
  with_machine(() => {
    expect candor("status") == refusal(2, "there's no database in that folder")
    _ = ok("init")
    _ = ok("create-table records id:int owner:text")
    expect ok("status") == "table records (id:int owner:text): 0 rows in 1 page\n"
    expect candor("init") == refusal(2, "the folder isn't empty")
  })
}

test "a table needs a free name and sound columns" with scenarios {
  with_machine(() => {
    _ = ok("init")
    _ = ok("create-table records id:int")
    expect candor("create-table records id:int") == refusal(2, "the name records is taken")
    expect candor("create-table t id:real") == refusal(2, "id:real isn't NAME:int or NAME:text")
    expect candor("create-table t a:int a:text") == refusal(2, "two columns have the same name")
    expect candor("create-table ../t a:int").exit_code == 2
  })
}

test "a damaged copy of the catalog is reported, and healed by the next change" with scenarios {
  with_machine(() => {
    _ = ok("init")
    var file = read_file_bytes("db/catalog") else panic("init saved it")
    file[20] ^= 1
    write_file("db/catalog", file)
    expect candor("create-table t a:int").stderr.contains("one of the catalog's two copies")
    expect ok("status") == "table t (a:int): 0 rows in 1 page\n"
    write_file("db/catalog", "nonsense")
    write_file("db/catalog.copy", "nonsense")
    expect candor("status") == refusal(3, "both copies of the catalog are damaged")
  })
}

test "a folder that has lost its catalog isn't made into a new database" with scenarios {
  with_machine(() => {
    _ = ok("init")
    write_file("db/records.table", "rows")
    remove_file("db/catalog")
    remove_file("db/catalog.copy")
    expect candor("init") == refusal(2, "the folder isn't empty")
  })
}

test "a database whose file `catalog` is lost keeps its tables and marks" with scenarios {
  with_table(() => {
    _ = ok("create-index i t year")
    _ = ok("tamper i drop 2031 1")
    expect candor("check") == CommandResult {
      exit_code: 1,
      stdout: """
        t: 2 rows
          scan 1: checksums for 1 range of i; 1 mismatched
          scan 2: entries for 1 range of i
          missing from i: year=2031 id=1 -> repair i (tied 1 to 1, and nothing is erased)
        1 problem

        """,
    }

    if each(true, false) { write_file("db/catalog", "ruined\n") } else { remove_file("db/catalog") }
    stderr = "candor: one of the catalog's two copies is missing or damaged, until it's next saved: catalog\n"
    expect candor("find t --by year --from 2030")
      == CommandResult { stdout: "id,owner,year\n1,ann,2031\n", stderr }
    expect candor("repair") == CommandResult {
      stdout: "step 1: rebuilt 1 range of i, with 1 entry\nnothing is left\n",
      stderr,
    }

    _ = ok("check")
  })
}
