// Compares disposals with a plain model, which follows README.md and shares no code with them.
import system
import server/scenarios { CommandResult }
import ./catalog
import ./helpers { candor, ok, with_machine }
import ./shapes

// As texts, these numbers would sort in another order.
type Id = Int where -2 <= it <= 11
type Owner = al | alan | bo
data Row { owner: Owner, cites: Id }
type Rows = Map<Id, Row>

table Sign | text: Str | if_less: Bool | if_same: Bool | if_more: Bool {
  same     | "="       | false         | true          | false
  other    | "!="      | true          | false         | true
  less     | "<"       | true          | false         | false
  up_to    | "<="      | true          | true          | false
  more     | ">"       | false         | false         | true
  starting | ">="      | false         | true          | true
}

fn Sign.holds<T: Ordered + Equal>(self, left: T, right: T) -> Bool {
  if left < right { @if_less } else if left == right { @if_same } else { @if_more }
}

type Term = id(Sign, Id) | owner(Sign, Owner) | cites(Sign, Id)

fn Term.option(self) -> Text {
  match self {
    :id(sign, id) => "--where 'id{sign.text}{id}'"
    :owner(sign, owner) => "--where 'owner{sign.text}{owner.name}'"
    :cites(sign, id) => "--where 'cites{sign.text}{id}'"
  }
}

fn Term.holds(self, id: Id, row: Row) -> Bool {
  match self {
    :id(sign, value) => sign.holds(id, value)
    :owner(sign, value) => sign.holds(row.owner.name, value.name)
    :cites(sign, value) => sign.holds(row.cites, value)
  }
}

table Link | option: Str                      | table_name: Str {
  ordered  | "--unless owner=orders.customer" | "orders"
  cited    | "--unless id=t.cites"            | "t"
}

// How a row appears in the list, or in the register.
type Version = same | other(Row) | absent

fn Version.of_row(self, row: Row?) -> Row? {
  match self {
    :same => row
    :other(given) => given
    :absent => none
  }
}

data World { rows: Rows, orders: Set<Owner>, first: Term, second: Term?, links: (Link?, Link?) }

fn World.terms(self) -> List<Term> { [some(@first), @second].filter_map(term => term) }

fn World.all_links(self) -> List<Link> { [@links.0, @links.1].filter_map(link => link) }

fn World.why_not_due(self, id: Id, row: Row) -> Text? {
  if @terms().any(term => not term.holds(id, row)) { return "fails a condition" }
  for link in @all_links() {
    is_kept = match link {
      :ordered => @orders.has(row.owner)
      :cited => @rows.any((_, other) => other.cites == id)
    }

    if is_kept { return "kept by {link.table_name}" }
  }

  none
}

fn csv_of(rows: Rows) -> Text {
  var text = "id,owner,cites\n"
  for id in -2..=11 {
    if rows.get(id) is some(row) { text.add("{id},{row.owner.name},{row.cites}\n") }
  }

  text
}

fn World.create(self, log: Rows) {
  _ = ok("init --page-size 24")
  for name in ["t", "log"] { _ = ok("create-table {name} id:int owner:text cites:int") }
  _ = ok("create-table orders customer:text")
  _ = ok("create-index i t owner --include cites")
  _ = ok("create-index j orders customer")
  _ = ok("create-summary s log owner --sum cites")
  _ = ok("put t -", csv_of(@rows))
  _ = ok("put log -", csv_of(log))
  _ = ok("put orders -", "customer\n" + @orders.map(owner => "{owner.name}\n").join(""))
}

fn World.command(self) -> Text {
  conditions = @terms().map(term => term.option()).join(" ")
  "dispose t {conditions} {@all_links().map(link => link.option).join(" ")}"
}

test "a disposal lists, destroys, records and spares just the rows that the model does" (
  world: World,
  changes: Map<Id, (Version, Version)>,
  has_register: Bool,
) with scenarios {
  var list: Rows = Map(), log: Rows = Map()
  for id in -2..=11 {
    (listed, recorded) = changes.get(id) else (:same, :absent)
    if listed.of_row(world.rows.get(id)) is some(row) { list[id] = row }
    if recorded.of_row(world.rows.get(id)) is some(row) { log[id] = row }
  }

  var rows_after = copy world.rows, log_after = copy log
  var printed = "", destroyed = 0, spared = 0, gone = 0
  for id in -2..=11 {
    listed = list.get(id) else continue
    row = world.rows.get(id) else {
      printed.add("key {id}: already gone\n")
      gone += 1
      continue
    }

    var reason = world.why_not_due(id, row)
    if listed != row { reason = "changed since it was listed" }
    if reason is none and has_register and log.has(id) and log.get(id) != row {
      reason = "recorded differently in log"
    }

    if reason is some(text) {
      printed.add("key {id}: spared, {text}\n")
      spared += 1
    } else {
      _ = rows_after.swap_remove(id)
      if has_register { log_after[id] = row }
      destroyed += 1
    }
  }

  with_machine(() => {
    world.create(log)
    expect ok(world.command())
      == csv_of(world.rows.filter((id, row) => world.why_not_due(id, row) is none))
    register = if has_register { "--record-in log" } else { "" }
    expect candor("{world.command()} --approved - {register}", csv_of(list)) == CommandResult {
      exit_code: Int(spared > 0),
      stdout: "{printed}{destroyed} destroyed, {spared} spared, {gone} already gone\n",
    }

    expect ok("find t") == csv_of(rows_after) and ok("find log") == csv_of(log_after)
    _ = ok("check")
  })
}

type Typed = text(Text) | bytes(List<u8>)

test "a condition that's meant to spare an owner spares just that one, or is refused" (
  typed: Typed,
  other: Text,
) {
  var current = Catalog { page_size: 64 }
  current.add_table("t", [catalog.Column { name: "owner", kind: :text }])
  edit source = current.tables[0]
  source.derived.push(source.new_derived("i", shapes.Shape { role: :index, column: 0, others: [] }))
  (sign, value) = (
    each("!=", "<>"),
    match typed {
      :text(text) => copy text.bytes
      :bytes(bytes) => bytes
    },
  )

  argument = system.decode_file_name(concat(["owner{sign}", value]))
  if sign == "!=" and value.utf8() is some(owner) {
    condition = parse_condition(source, argument)
    for one in [owner, other] {
      expect condition.is_met_by([cells.encode(:text(one))]) == (one != owner)
    }
  } else {
    expect parse_condition(source, argument) fails Failure.invalid(_)
  }
}
