// Turns the differences in a table's indexes into disputes about rows, each with what every index
// says about its row.
import ./catalog { Table }
import ./cells
import ./differences { Difference }
import ./failure { fail_unsteady }
import ./hearing { Voice }
import ./shapes { Shape }
import ./survey { Survey }

// What one copy says about a row: a cell for each column that it knows. The first column, the key,
// also says whether there's such a row at all, and is `no_row` if there isn't.
pub type Version = List<List<u8>?>

pub const no_row: List<u8> = []

// What the index at position `witness` says. It gives two accounts if it has the row twice.
pub data Account { witness: Int, version: Version }

pub data Dispute {
  row_key: List<u8>,
  in_table: Version,
  accounts: List<Account>,
  entries: List<(Int, List<u8>)>,  // The index and the key of each of the row's differences.
}

type Finding { row_key: [u8], index: Int, difference: read Difference }

// Visits a dispute for each row that some index has a difference for.
pub fn each_dispute<E>(
  folder: Path,
  source: Table,
  found: Survey,
  voices: [Voice],
  visit: fn(Dispute) fails E,
) {
  var findings = List<Finding>()
  for index, derived in source.derived {
    if derived.shape.role is :summary { continue }
    for range in found.copies[index].by_page {
      for difference in range {
        findings.push(Finding { row_key: shapes.row_key_of(difference.key), index, difference })
      }
    }
  }

  findings.sort_by(finding => finding.row_key)
  var reader = source.rows.open(folder)
  for own in findings.chunks_by(finding => finding.row_key) {
    row_key = own[0].row_key
    visit(match reader.get(row_key) {
      :found(value) => dispute_about(source, voices, own, cells.split(row_key, value))
      :absent => dispute_about(source, voices, own, none)
      :unreadable(_) => fail_unsteady(source.name)
    })
  }
}

fn dispute_about(source: Table, voices: [Voice], findings: [Finding], row: List<[u8]>?) -> Dispute {
  (width, row_key) = (source.columns.size, findings[0].row_key)
  var accounts = List<Account>()
  for witness, index in source.derived {
    if index.shape.role is :summary { continue }
    own = findings.filter(finding => finding.index == witness)
    for version in versions_in(index.shape, voices[witness], own, row_key, row, width) {
      accounts.push(Account { witness, version })
    }
  }

  Dispute {
    row_key: copy row_key,
    in_table: if row is some(known) { known.map(cell => some(copy cell)) } else { absent(width) },
    accounts,
    entries: findings.map(finding => (finding.index, finding.difference.key)),
  }
}

// Returns what one index says about a row, given the differences that it has for that row.
fn versions_in(
  shape: Shape,
  voice: Voice,
  findings: [Finding],
  row_key: [u8],
  row: List<[u8]>?,
  width: Int,
) -> List<Version> {
  var versions = List<Version>(), is_missing = false
  for finding in findings {
    if voice.condemned.cover(finding.difference) { continue }
    match finding.difference.stored {
      some(value) => versions.push(version_of(shape, finding.difference.key, value, width))
      none => is_missing = true
    }
  }

  if is_missing and versions.is_empty() { return [absent(width)] }

  // Where there's no difference, the index has just what the table gives, if it could be read.
  if row is some(known) {
    entry = shape.index_entry(known)
    is_as_expected = not findings.any(finding => finding.difference.key == entry.key)
    if is_as_expected and not voice.damaged.has(entry.key) {
      versions.push(version_of(shape, entry.key, entry.value, width))
    }
  } else if findings.is_empty() and not voice.hidden_rows.has(row_key) {
    versions.push(absent(width))
  }

  versions
}

fn version_of(shape: Shape, key: [u8], value: [u8], width: Int) -> Version {
  var version: Version = List.filled(width, none)
  columns = shape.entry_columns()

  // An index on the table's key gives that column twice, and only the first can be wrong.
  for at, cell in reverse cells.split(key, value) { version[columns[at]] = copy cell }
  version
}

fn absent(width: Int) -> Version {
  var version: Version = List.filled(width, none)
  version[0] = no_row
  version
}

// Returns the columns in which an account contradicts the table.
pub fn Dispute.contradicted(self, account: Account) -> List<Int> {
  var columns = List<Int>()
  for column, cell in account.version {
    if cell is not none and @in_table[column] is not none and cell != @in_table[column] {
      columns.push(column)
    }
  }

  columns
}

// Counts the indexes that give this cell for a column.
pub fn Dispute.witnesses_for(self, column: Int, cell: List<u8>?) -> Size {
  var witnesses = @accounts.filter_map(account => {
    if account.version[column] == cell { some(account.witness) } else { none }
  })

  witnesses.dedup()
  witnesses.size
}

pub fn Dispute.has_twice(self, witness: Int) -> Bool {
  @accounts.count(account => account.witness == witness) > 1
}

// Returns every cell that some copy gives for a column.
pub fn Dispute.candidates(self, column: Int) -> List<List<u8>> {
  given = [@in_table[column]] + @accounts.map(account => account.version[column])
  Set.of(given.filter_map(cell => cell).filter(cell => cell != no_row)).keys()
}

pub fn Dispute.cell_in_table(self, column: Int) -> List<u8> {
  @in_table[column] else panic("the table knows every column of a row that it has")
}
