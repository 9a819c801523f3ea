import server/scenarios {
  CommandResult, check_all_or_nothing, check_concurrent, read_file_bytes, run_command, write_file,
}
import ./helpers { candor, ok, refusal, run_failing, with_machine, with_table }

const header = "id,owner,year,note\n"
const rows = header + "1,ann,2020,a\n2,bob,2026,b\n3,cy,2027,c\n4,ann,2039,d\n10,dee,999,e\n"

// The note is in a summary, but in no index. An order names bob and the file 10.
fn with_files(scene: fn()) {
  with_machine(() => {
    _ = ok("init --practice --page-size 48")
    _ = ok("create-table t id:int owner:text year:int note:text")
    _ = ok("create-index by_year t year --include owner")
    _ = ok("create-summary notes t note")
    _ = ok("put t -", rows)
    _ = ok("create-table orders id:int customer:text file:int judge:text")
    _ = ok("create-index by_customer orders customer --include file")
    _ = ok("put orders -", "id,customer,file,judge\n1,bob,10,x\n")
    _ = ok("create-table log id:int owner:text year:int note:text")
    _ = ok("create-index logged log year")
    scene()
  })
}

fn due_keys(options: Str) -> Text {
  ok("dispose t {options}").lines()[1..].map(line => line.cut(',').0).join(" ")
}

test "the rows that meet every condition are listed whole, in key order" with scenarios {
  with_files(() => {
    expect ok("dispose t --where 'year<=2026'")
      == header + "1,ann,2020,a\n2,bob,2026,b\n10,dee,999,e\n"
    expect due_keys("--where 'year<2026'") == "1 10"
    expect due_keys("--where year=2026") == "2"
    expect due_keys("--where 'year!=2026'") == "1 3 4 10"
    expect due_keys("--where 'year>=2027'") == "3 4"
    expect due_keys("--where 'year>2027'") == "4"
    expect due_keys("--where 'id>-1' --where 'owner<b' --where 'year<2030'") == "1"
    expect ok("dispose t --where 'year<0'") == header
    expect ok("find t") == rows
  })
}

test "a condition's value is all that follows its operator" with scenarios {
  with_files(() => {
    _ = ok("put t -", header + "5,=a<b,0,\n6,,0,\n7, ann,0,\n")
    expect due_keys("--where 'owner==a<b'") == "5"
    expect due_keys("--where owner=") == "6"
    expect due_keys("--where 'owner= ann'") == "7"
    expect due_keys("--where 'owner<?'") == "5 6 7"
    expect due_keys("--where 'owner<=>'") == "5 6 7"
  })
}

// Nothing is checked, so the damage isn't found.
fn expect_bad_request(command: Str, message: Str, input: Str = "") {
  _ = ok("tamper by_year drop 2020")
  before = ok("status")
  expect candor("dispose {command}", input) == refusal(2, message)
  expect ok("status") == before and ok("find t") == rows
}

test "a bad condition is refused, and changes nothing" with scenarios {
  with_files(() => {
    _ = ok("create-table plain id:int")
    form = "isn't a column, then =, !=, <, <=, > or >=, then a value"
    expect_bad_request("t --where year", "year {form}")
    expect_bad_request("t --where 'year!1'", "year!1 {form}")
    expect_bad_request("t --where =1", "=1 {form}")
    expect_bad_request("t --where age=1", "t has no column age")
    expect_bad_request("t --where year=x", "year has to be a 64-bit whole number, and isn't: x")
    expect_bad_request("t --where year=1 --where note=a", "note isn't in any index of t")
    expect_bad_request("plain --where id=1", "id isn't in any index of plain")
    expect_bad_request("by_year --where id=1", "there's no table by_year")
    expect candor("dispose t").exit_code == 2
  })
}

test "<> is refused as an operator, but not as a value" with scenarios {
  odd_owners = "id,owner,year\n1,17,2020\n2,<>,2021\n3,ann,2035\n4,bob,2024\n"
  with_table(["create-index i t year --include owner"], odd_owners, () => {
    start = "dispose t --where 'year<=2026' --where"
    expect candor("{start} 'owner<>17'") == refusal(2, "<> isn't an operator; use != in owner<>17")
    expect ok("{start} 'owner!=<>'") == "id,owner,year\n1,17,2020\n4,bob,2024\n"
  })
}

const files: List<Text> = [
  "catalog",
  "catalog.copy",
  "t.table",
  "by_year.index",
  "notes.summary",
  "orders.table",
  "by_customer.index",
  "log.table",
  "logged.index",
]

// The disposal has to report and keep just what a check of these tables does, in a twin database.
fn expect_check_to_stop(command: Str, tables: Str, input: Str = "") {
  for name in files {
    if read_file_bytes("db/{name}") is some(bytes) { write_file("twin/{name}", bytes) }
  }

  report = run_command("twin check {tables}").stdout
  expect candor("dispose {command}", input) == CommandResult { exit_code: 3, stderr: report }
  for name in files {
    expect read_file_bytes("db/{name}") == read_file_bytes("twin/{name}")
  }
}

test "any problem in the table stops a disposal" with scenarios {
  with_files(() => {
    _ = ok(
      each(
        "tamper by_year set 2020 4 ann",
        "tamper by_year rot 1",
        "tamper notes drop d",
        "tamper t set 4 ann 2020 d",
        "tamper t rot 1",
      )
    )
    expect_check_to_stop("t --where 'year<=2026'", "t")
  })
}

test "an old hold stops a disposal, though the copies agree again" with scenarios {
  with_files(() => {
    _ = ok("tamper t set 4 ann 2020 d")
    _ = candor("check")
    _ = ok("tamper t set 4 ann 2039 d")
    expect_check_to_stop("t --where 'year<=2026'", "t")
    _ = ok("trust t 4")
    expect due_keys("--where 'year<=2026'") == "1 2 10"
    expect not ok("status").contains("suspect")
  })
}

test "a table that a disposal doesn't name isn't checked" with scenarios {
  with_files(() => {
    _ = ok("tamper orders rot 1")
    expect due_keys("--where year=2026") == "2"
    expect not ok("status").contains("unreadable")
  })
}

test "a row that any exemption keeps isn't listed" with scenarios {
  with_files(() => {
    expect due_keys("--where 'id>0' --unless owner=orders.customer") == "1 3 4 10"
    expect due_keys("--where 'id>0' --unless id=orders.file --unless id=orders.id") == "2 3 4"
    expect due_keys("--where 'id>0' --unless owner=t.owner") == ""
    _ = ok("delete orders 1")
    expect due_keys("--where 'id>0' --unless owner=orders.customer") == "1 2 3 4 10"
  })
}

test "a bad exemption is refused, and changes nothing" with scenarios {
  with_files(() => {
    start = "t --where 'id>0' --unless"
    expect_bad_request("{start} owner", "owner isn't COLUMN=OTHER.COLUMN")
    expect_bad_request("{start} owner=orders", "owner=orders isn't COLUMN=OTHER.COLUMN")
    expect_bad_request("{start} owner=writs.customer", "there's no table writs")
    expect_bad_request("{start} owner=orders.owner", "orders has no column owner")
    expect_bad_request("{start} note=orders.customer", "note isn't in any index of t")
    expect_bad_request("{start} owner=orders.judge", "judge isn't in any index of orders")
    expect_bad_request("{start} owner=orders.file", "owner and orders.file aren't of one kind")
  })
}

test "a problem in an exemption's table stops a disposal, and is reported once" with scenarios {
  with_files(() => {
    _ = ok(each("tamper orders drop 1", "tamper by_customer drop bob", "tamper orders rot 1"))
    exemptions = "--unless owner=orders.customer --unless id=orders.file --unless id=t.year"
    expect_check_to_stop("t --where 'id>0' {exemptions}", "t orders")
  })
}

test "a list is made, has gone stale when it's used, and is refused after damage" with scenarios {
  with_machine(() => {
    _ = ok("init --practice")
    _ = ok("create-table t id:int year:int cites:int")
    _ = ok("create-index i t year --include cites")
    _ = ok("put t -", "id,year,cites\n1,2026,0\n2,2021,0\n3,2027,2\n4,2022,0\n5,2040,0\n10,999,0\n")
    command = "dispose t --where 'year<=2026' --unless id=t.cites"
    expect ok(command) == "id,year,cites\n1,2026,0\n4,2022,0\n10,999,0\n"
    write_file("list.csv", "id,year,cites\n9,2018,0\n1,2026,0\n2,2021,0\n4,2023,0\n5,2040,0\n")
    expect candor("{command} --approved list.csv") == CommandResult {
      exit_code: 1,
      stdout: """
        key 2: spared, kept by t
        key 4: spared, changed since it was listed
        key 5: spared, fails a condition
        key 9: already gone
        1 destroyed, 3 spared, 1 already gone

        """,
    }

    expect ok("find t --show id") == "id\n2\n3\n4\n5\n10\n"
    _ = ok("tamper t set 5 2025 0")
    refused = candor(command)
    expect refused.exit_code == 3 and refused.stdout == "" and refused.stderr.contains("held")
  })
}

const every_row = "t --where 'id>0' --approved -"

test "only the listed rows are destroyed, and a list can be used twice" with scenarios {
  with_files(() => {
    list = "note,year,owner,id\ne,999,dee,10\na,02020,ann,1\n"
    expect ok("dispose {every_row}", header) == "0 destroyed, 0 spared, 0 already gone\n"
    expect ok("dispose {every_row}", list) == "2 destroyed, 0 spared, 0 already gone\n"
    expect ok("dispose {every_row}", list)
      == "key 1: already gone\nkey 10: already gone\n0 destroyed, 0 spared, 2 already gone\n"
    expect ok("find t --by year --show id") == "id\n2\n3\n4\n"
    _ = ok("check")
  })
}

test "a row is kept by one that's destroyed with it, and the first keeper is named" with scenarios {
  with_files(() => {
    citing = "5,eve,10,cites 10\n"
    _ = ok("put t -", header + citing)
    (own, other) = ("--unless id=t.year", "--unless id=orders.file")
    (exemptions, keeper) = each(("{own} {other}", "t"), ("{other} {own}", "orders"), (own, "t"))
    expect candor("dispose {every_row} {exemptions}", rows + citing).stdout
      == "key 10: spared, kept by {keeper}\n5 destroyed, 1 spared, 0 already gone\n"
  })
}

test "a list keeps any text as it is, and a text key is quoted in a line" with scenarios {
  with_machine(() => {
    _ = ok("init")
    _ = ok("create-table t name:text")
    _ = ok("create-index i t name")
    _ = ok("put t -", "name\n\"\"\n\" a,\"\"b\"\"\r\n\"\n\"\u{feff}\u{0}\u{1}\"\n")
    list = ok("dispose t --where 'name>='")
    expect list == ok("find t")
    expect candor("dispose t --where 'name>!' --approved -", list).stdout.lines() == [
      `key "": spared, fails a condition`,
      `key " a,\"b\"\r\n": spared, fails a condition`,
      "1 destroyed, 2 spared, 0 already gone",
    ]
  })
}

test "a bad list is refused whole" with scenarios {
  with_files(() => {
    expect_bad_request(every_row, "the input has the key 1 twice", rows + "1,ann,2020,a\n")
    expect_bad_request(every_row, "the header has to name id, owner, year, note", "id\n1\n")
    expect_bad_request(
      every_row,
      "line 7: id has to be a 64-bit whole number, and isn't: x",
      rows + "x,,0,\n",
    )
    expect_bad_request("t --where 'id>0' --approved no.csv", `"no.csv": no such file or folder`)
  })
}

test "a false entry never gets a row destroyed" with scenarios {
  with_files(() => {
    _ = ok("tamper {each("by_year set 2020 4 ann", "t set 4 ann 2020 d", "orders drop 1")}")
    expect_check_to_stop(
      "t --where 'year<=2026' --unless owner=orders.customer --approved -",
      "t orders",
      header + "1,ann,2020,a\n2,bob,2026,b\n4,ann,2020,d\n",
    )
  })
}

test "a register gains just the destroyed rows, and none of its own is replaced" with scenarios {
  with_files(() => {
    earlier = "2,bob,1,kept\n3,cy,2027,other\n4,ann,2039,d\n"
    _ = ok("put log -", header + earlier)
    command = "dispose {every_row} --unless owner=orders.customer --record-in log"
    expect candor(command, rows + "11,eve,2000,f\n") == CommandResult {
      exit_code: 1,
      stdout: """
        key 2: spared, kept by orders
        key 3: spared, recorded differently in log
        key 11: already gone
        3 destroyed, 2 spared, 1 already gone

        """,
    }

    expect ok("find t") == header + "2,bob,2026,b\n3,cy,2027,c\n"
    expect ok("find log") == header + "1,ann,2020,a\n" + earlier + "10,dee,999,e\n"
    _ = ok("check")
  })
}

test "a register that's also an exemption's table is taken as it stood" with scenarios {
  with_files(() => {
    expect ok("dispose {every_row} --unless year=log.year --record-in log", rows)
      == "5 destroyed, 0 spared, 0 already gone\n"
    expect ok("find log") == rows
  })
}

test "a register is another table, with the same columns in the same order" with scenarios {
  with_files(() => {
    columns = each(
      "id:int owner:text year:int",
      "id:int owner:text year:int note:text more:int",
      "id:int note:text year:int owner:text",
      "id:int owner:text year:text note:text",
    )
    _ = ok("create-table u {columns}")
    start = "{every_row} --record-in"
    expect_bad_request("{start} u", "u has to have the columns of t, in the same order", rows)
    expect_bad_request("{start} t", "t can't be its own register", rows)
    expect_bad_request("{start} v", "there's no table v", rows)
    expect candor("dispose t --where 'id>0' --record-in log").exit_code == 2
  })
}

test "a problem in the register stops a disposal" with scenarios {
  with_files(() => {
    _ = ok("put log -", header + "1,ann,1999,a\n")
    _ = ok(each("tamper log drop 1", "tamper logged drop 1999", "tamper log rot 1"))
    expect_check_to_stop("{every_row} --record-in log", "t log", rows)
  })
}

// With `rows` in list.csv, this destroys the rows 1 and 10.
const full_disposal = "dispose t --where 'year<=2026' --unless owner=orders.customer "
  + "--approved list.csv --record-in log"

const every_copy: List<Text> = [
  "db find t",
  "db find t --by year --show id",
  "db totals notes",
  "db find log",
  "db find log --by year --show id",
]

test "whatever fails, a disposal and its register happen whole or not at all" with scenarios {
  set_time_limit(120s)
  with_files(() => {
    write_file("list.csv", header + "1,ann,2020,a\n10,dee,999,e\n")
    check_all_or_nothing("STRICT=1 db {full_disposal}", reads: every_copy)
  })
}

test "no other command comes between a disposal's check and its destruction" with scenarios {
  set_time_limit(120s)
  with_files(() => {
    write_file("list.csv", rows)
    write_file("order.csv", "id,customer,file,judge\n2,ann,0,x\n")
    write_file("row.csv", header + "1,ann,2039,a\n")
    other = each(
      "db put orders order.csv",
      "db put t row.csv",
      "db put log row.csv",
      "db tamper orders drop 1",
      "db find t",
      "db {full_disposal}",
    )
    check_concurrent("db {full_disposal}", other, reads: every_copy)
  })
}

const most_reads = 12

test "no one read error gets a kept row destroyed, or a record replaced" with scenarios {
  set_time_limit(120s)
  with_files(() => {
    write_file("list.csv", rows)
    record = "10,dee,1,other\n"
    _ = ok("put log -", header + record)
    (file, read) = (each(files[2..]), each(1..=most_reads))
    outcome = run_failing(file, full_disposal, only: read)
    if read == most_reads { expect outcome.exit_code == 1 }  // So no read was left out.
    expect candor("check").exit_code == 0 or candor("repair").exit_code == 0
    if outcome.exit_code == 3 {
      expect outcome.stdout == "" and ok("find t") == rows and ok("find log") == header + record
    } else {
      expect outcome.exit_code == 1
      expect ok("find t --show id") == "id\n2\n3\n4\n10\n"
      expect ok("find log") == header + "1,ann,2020,a\n" + record
    }
  })
}

test "a list is whole or refused, whichever read fails" with scenarios {
  with_files(() => {
    (file, read) = (each("t.table", "orders.table"), each(1..=most_reads))
    command = "dispose t --where 'year<=2026' --unless owner=orders.customer"
    outcome = run_failing(file, command, only: read)
    is_refused = read < most_reads and outcome.exit_code == 3
    expect (outcome.exit_code, outcome.stdout)
      == if is_refused { (3, "") } else { (0, header + "1,ann,2020,a\n10,dee,999,e\n") }
  })
}
