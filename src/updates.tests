import server/scenarios { CommandResult, check_all_or_nothing, check_concurrent, write_file }
import ./helpers {
  ann_and_bob, candor, expect_refusal, header, ok, refusal, sample_rows, with_machine, with_records,
  with_table,
}

test "a year is extended and an owner corrected, but no row is added" with scenarios {
  rows = ann_and_bob + "3,cy,2035\n10,dee,2040\n"
  with_table(["create-index i t year --include owner"], rows, is_practice: false, () => {
    expect ok("update t 2 10 2 --set year=2040") == "2 updated\n"
    expect ok("update t 3 --set 'owner=a=b, c' --set year=2030") == "1 updated\n"
    expect candor("update t 1 977 --set year=2050") == refusal(2, "t has no row 977")
    expect ok("find t --by year")
      == "id,owner,year\n3,\"a=b, c\",2030\n1,ann,2031\n2,bob,2040\n10,dee,2040\n"
  })
}

test "a column that's in no index is set, and its summary is kept in step" with scenarios {
  with_records(() => {
    expect ok("update records 5 02 2 --set size=-1 --set branch=west") == "2 updated\n"
    expect ok("find records")
      == header + sample_rows.replace("south,20", "west,-1").replace("east,50", "west,-1")
    expect ok("totals branches") == "branch,count,sum_size\nnorth,3,110\nsouth,1,30\nwest,2,-2\n"
    _ = ok("check")
  })
}

test "a value is all that follows the first =" with scenarios {
  with_records(() => {
    (value, printed) = each(
      ("", ""),
      ("==", "=="),
      ("--é", "--é"),
      (" a ", " a "),
      (`"a"`, `"""a"""`),
      ("a\nb\u{1}", "\"a\nb\u{1}\""),
    )
    _ = ok("update records 1 --set 'owner={value}'")
    expect ok("find records --is 1") == header + "1,{printed},2031,north,10\n"
    _ = ok("check")
  })
}

test "keys are written as for delete" with scenarios {
  with_machine(() => {
    (kind, key, words) = each(
      ("int", "-7", "-7"),
      ("text", "--set", "-- --set"),
      ("text", "a=b c", "'a=b c'"),
      ("text", "", "''"),
    )
    _ = ok("init")
    _ = ok("create-table t id:{kind} n:int")
    _ = ok("put t -", "id,n\n{key},1\n")
    expect ok("update t --set n=2 {words}") == "1 updated\n"
    expect ok("find t") == "id,n\n{key},2\n"
    expect ok("delete t {words}") == "1 deleted\n"
  })
}

test "a bad request is refused, and changes nothing" with scenarios {
  with_records(() => {
    not_number = "has to be a 64-bit whole number, and isn't:"
    start = "records 1 --set owner=eve --set"
    expect_refusal("update {start} size", 2, "size isn't COLUMN=VALUE")
    expect_refusal("update {start} age=1", 2, "records has no column age")
    expect_refusal("update {start} 'size =1'", 2, "records has no column size ")
    expect_refusal("update {start} id=1", 2, "id is the key of records, and can't be set")
    expect_refusal("update {start} owner=eve", 2, "owner is set twice")
    for value in ["", "x", " 1", "9223372036854775808"] {
      expect_refusal("update {start} 'size={value}'", 2, "size {not_number} {value}")
    }

    expect_refusal("update records 1 x --set size=1", 2, "id {not_number} x")
    expect_refusal("update records 8 1 7 --set size=1", 2, "records has no row 7")
    expect_refusal("update by_owner 1 --set size=1", 2, "there's no table by_owner")
    for command in ["update records 1", "update records --set size=1"] {
      expect candor(command) is CommandResult { exit_code: 2, stdout: "", .. }
    }
  })
}

const every_copy: List<Text> = [
  "db find records",
  "db find records --by owner --show id",
  "db find records --by keep_until --show id --show owner",
  "db totals branches",
]

test "whatever fails, an update happens whole or not at all" with scenarios {
  set_time_limit(120s)
  with_records(() => {
    check_all_or_nothing(
      "STRICT=1 db update records 1 5 --set owner=eve --set size=7",
      reads: every_copy,
    )
  })
}

test "an update and another command at once act as if one ran after the other" with scenarios {
  set_time_limit(120s)
  with_records(() => {
    write_file("row.csv", header + "2,eve,2050,west,5\n")
    other = each(
      "db update records 2 --set owner=eve",
      "db put records row.csv",
      "db delete records 5",
      "db find records",
    )
    check_concurrent("db update records 2 5 --set keep_until=2060", other, reads: every_copy)
  })
}

// The rest of this file compares updates with a plain model, which shares no code with them.
type Id = Int where 1 <= it <= 5
type Ids = List<Id> where 1 <= it.size <= 3
type Owner = ann | bob | cy
type Year = Int where -1 <= it <= 1
data Row { owner: Owner, year: Year, size: i8 }
data Request { ids: Ids, owner: Owner?, year: Year?, size: i8?, is_checked_first: Bool }
type Requests = List<Request> where it.size <= 6

fn csv_of(rows: Map<Id, Row>) -> Text {
  "id,owner,year,size\n"
    + rows.map((id, row) => "{id},{row.owner.name},{row.year},{row.size}\n").sorted().join("")
}

fn Request.options(self) -> Text {
  var options = ""
  if @size is some(size) { options.add(" --set size={size}") }
  if @owner is some(owner) { options.add(" --set owner={owner.name}") }
  if @year is some(year) { options.add(" --set year={year}") }
  options
}

test "an update changes just the named columns of the named rows" (
  start: Map<Id, Row>,
  requests: Requests,
) with scenarios {
  set_time_limit(120s)
  with_machine(() => {
    _ = ok("init --page-size 24")
    _ = ok("create-table t id:int owner:text year:int size:int")
    _ = ok("create-index by_owner t owner")
    _ = ok("create-index by_year t year --include owner")
    _ = ok("create-summary owners t owner --sum year")
    _ = ok("put t -", csv_of(start))
    var rows = copy start
    for request in requests {
      if request.is_checked_first { _ = ok("check") }
      outcome = candor("update t {request.ids.map(id => "{id}").join(" ")}{request.options()}")
      if request.options().is_empty() or not request.ids.all(id => rows.has(id)) {
        expect (outcome.exit_code, outcome.stdout) == (2, "")
      } else {
        expect outcome == CommandResult { stdout: "{Set.of(request.ids).size} updated\n" }
        for id in request.ids {
          edit row = rows.get(id) else panic("it has every row")
          row = Row {
            owner: request.owner else row.owner,
            year: request.year else row.year,
            size: request.size else row.size,
          }
        }
      }

      expect ok("find t") == csv_of(rows)
    }

    _ = ok("check")
  })
}
