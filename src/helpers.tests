// Runs the real main on a simulated machine, with its database in db/.
import server/scenarios { CommandResult, read_file_bytes, run_command }
import ./catalog
import ./cells
import ./failing_disks
import ./pages

pub fn with_machine(scene: fn()) { scenarios.run(failing_disks.main, autostart: false, scene) }

pub fn candor(command: Str, input: Str = "") -> CommandResult {
  run_command("db {command}", input: input)
}

// Runs a command that has to succeed, and returns what it prints.
pub fn ok(command: Str, input: Str = "") -> Text {
  outcome = candor(command, input)
  expect outcome == CommandResult { stdout: outcome.stdout }
  outcome.stdout
}

// Runs commands that may find problems, but that mustn't be refused.
pub fn run_all(commands: [Text]) {
  for command in commands { expect candor(command).exit_code <= 1 }
}

// Runs a command while the disk fails each read of one of the database's files, or `only` the read
// with that number. Number 0 is the file's opening. The `reason` `other` is an I/O error.
pub fn run_failing(
  file: Str,
  command: Str,
  only: Int? = none,
  reason: Str = "other",
  input: Str = "",
) -> CommandResult {
  which = if only is some(number) { "ONLY={number}" } else { "" }
  run_command("FAIL={file} {which} REASON={reason} db {command}", input: input)
}

pub fn refusal(exit_code: Int, message: Str) -> CommandResult {
  CommandResult { exit_code, stderr: "candor: {message}\n" }
}

// Runs a command that has to be refused, and to change no file.
pub fn expect_refusal(command: Str, exit_code: Int, message: Str) {
  before = database_files()
  expect candor(command) == refusal(exit_code, message)
  expect database_files() == before
}

// The catalog's two files, and each file that it names.
fn database_files() -> List<List<u8>?> {
  var names: List<Text> = ["catalog", "catalog.copy"]
  for source in saved_catalog().tables {
    names.push(source.rows.file_name)
    names.append(source.derived.map(one => one.run.file_name))
  }

  names.map(name => read_file_bytes("db/{name}"))
}

fn saved_catalog() -> catalog.Catalog {
  saved = read_file_bytes("db/catalog") else panic("init saved it")
  catalog.decode(saved) else panic("nothing damages it")
}

pub const header = "id,owner,keep_until,branch,size\n"

pub const sample_rows = """
  1,ann,2031,north,10
  2,bob,2029,south,20
  3,ann,2035,south,30
  4,cy,2028,north,40
  5,dee,2040,east,50
  6,bob,2033,north,60

  """

const create_records_table =
  "create-table records id:int owner:text keep_until:int branch:text size:int"

// Makes a table with `sample_rows` in it, two to a page, and its derived copies.
fn create_records() {
  _ = ok("init --practice --page-size 48")
  _ = ok(create_records_table)
  _ = ok("create-index by_owner records owner")
  _ = ok("create-summary branches records branch --sum size")
  _ = ok("put records -", header + sample_rows)
  _ = ok("create-index by_year records keep_until --include owner")
}

pub fn with_records(scene: fn()) {
  with_machine(() => {
    create_records()
    scene()
  })
}

// Makes the same table in one page, and then runs the commands that make its only copies.
pub fn with_records_and(copies: [Text], scene: fn()) {
  with_machine(() => {
    _ = ok("init --practice")
    _ = ok(create_records_table)
    _ = ok("put records -", header + sample_rows)
    for definition in copies { _ = ok(definition) }
    scene()
  })
}

pub const ann_and_bob = "id,owner,year\n1,ann,2031\n2,bob,2029\n"

// Makes a database with a table `t`. Then it runs the commands that make its `copies`, and puts the
// `rows`, which are CSV with a header.
pub fn with_table(
  copies: [Text] = [],
  rows: Str = ann_and_bob,
  page_size: Int? = none,
  is_practice: Bool = true,
  scene: fn(),
) {
  with_machine(() => {
    var init = if is_practice { "init --practice" } else { "init" }
    if page_size is some(size) { init.add(" --page-size {size}") }
    _ = ok(init)
    _ = ok("create-table t id:int owner:text year:int")
    for definition in copies { _ = ok(definition) }
    _ = ok("put t -", rows)
    scene()
  })
}

// Runs a check, and returns what each problem is.
pub fn problems(options: Str = "") -> List<Text> {
  problem_lines(options).map(line => copy line.cut_text(" -> ").0)
}

// Runs a check, and returns what's to be done about each problem.
pub fn rulings() -> List<Text> {
  problem_lines("").map(line => copy (line.cut_text(" -> ").1 else panic("each has a ruling")))
}

fn problem_lines(options: Str) -> List<Text> {
  outcome = candor("check {options}")
  found: List<Text> = outcome.stdout.lines().filter_map(line => {
    text = try line.strip_prefix("  ")
    if text.starts_with("scan ") or text.starts_with("not compared") {
      none
    } else {
      some(copy text)
    }
  })

  expect outcome.exit_code == Int(not found.is_empty())
  found
}

// Returns the cells of each entry in the sound pages of the first table's copy at this position.
pub fn stored_entries(at: Int) -> List<List<Text>> {
  run = saved_catalog().tables[0].derived[at].run
  file = read_file_bytes("db/{run.file_name}") else []
  var entries = List<List<Text>>()
  for ref in run.pages {
    page = pages.verify(copy file[ref.offset..ref.offset + ref.size], ref, run.layout) else continue
    for entry in page.entries() {
      entries.push(cells.split(entry.key, entry.value).map(cells.plain_text))
    }
  }

  entries
}
