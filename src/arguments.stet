// The command line. The comments here are its help.
import cli
import ./catalog { Name, PageSize }
import ./check

// Keeps tables with their indexes and summaries, and finds and repairs the copy that lies.
pub data Arguments {
  database: cli.File,  // the database's folder
  command: Command,
}

pub Arguments is cli.Cli { database as "DATABASE", command as "COMMAND" }

pub type Command =
  | init(Init)  // make an empty database
  | create_table(name: Name, columns: Words)  // add a table of NAME:int and NAME:text, key first
  | create_index(name: Name, table_name: Text, column: Text, Index)  // add an index on a column
  | create_summary(name: Name, table_name: Text, column: Text, Summary)  // add totals by a column
  | put(table_name: Text, file: cli.FileOrDash)  // add or replace the rows in a CSV file
  | update(table_name: Text, keys: Words, Update)  // set some columns of these rows
  | delete(table_name: Text, keys: Words)  // remove rows
  | dispose(table_name: Text, Dispose)  // list the rows that are due, or destroy approved ones
  | find(table_name: Text, Find)  // print rows as CSV
  | totals(summary: Text, Totals)  // print a summary's groups as CSV
  | check(tables: List<Text>, Check)  // compare tables with their indexes and summaries
  | repair(Repair)  // rebuild the ranges that a check found to be at fault
  | trust(table_name: Text, keys: List<Text>, Trust)  // settle held rows in the table's favor
  | restore(table_name: Text, backup: cli.FileOrDash, Restore)  // replace bad pages from a CSV file
  | status  // list the tables, and what's known to be damaged
  | tamper(name: Text, Tampering)  // damage a table, index or summary, for practice

pub type Tampering =
  | set(values: Words)     // add or replace one entry
  | drop(key: List<Text>)  // remove the entries whose keys start with these values
  | rot(page: Int)         // flip a bit in a page, counting from 1

pub type Words = List<Text> where it.size > 0

pub data Init {
  page_size: PageSize = 16384,  // the most bytes in a page, unless one entry needs more
  practice: Bool,               // allow the tamper command
}

pub data Index {
  include: List<Text>,  // keep this column in the index too
}

Index is cli.Cli { include as "--include COLUMN" }

pub data Summary {
  sum: List<Text>,  // add up this column, as well as counting the rows
}

Summary is cli.Cli { sum as "--sum COLUMN" }

pub data Update {
  assignments: List<Text>,  // give the column this value, which is all that follows the first =
} where not assignments.is_empty(), "--set is needed"

Update is cli.Cli { assignments as "--set COLUMN=VALUE" }

pub data Dispose {
  conditions: List<Text>,     // a due row meets this, as in year<=2026, with =, !=, <, <=, > or >=
  exemptions: List<Text>,     // keep each row whose COLUMN is that of any row in the table OTHER
  approved: cli.FileOrDash?,  // destroy the rows in this list that are unchanged and still due
  register: Text?,            // put each destroyed row in this table
}
  where not conditions.is_empty(), "--where is needed",
    register is none or approved is not none, "--record-in needs --approved"

Dispose is cli.Cli {
  conditions as "--where CONDITION"
  exemptions as "--unless COLUMN=OTHER.COLUMN"
  approved as "--approved FILE"
  register as "--record-in LOG"
}

pub data Find {
  column: Text?,     // search and sort by this column, in place of the key
  equal_to: Text?,   // only this value
  first: Text?,      // only this value and later ones
  last: Text?,       // only this value and earlier ones
  show: List<Text>,  // print this column, in place of all of them
  explain: Bool,     // say what was read, on standard error
} where equal_to is none or (first is none and last is none), "--is can't go with --from or --to"

Find is cli.Cli {
  column as "--by COLUMN"
  equal_to as "--is VALUE"
  first as "--from VALUE"
  last as "--to VALUE"
  show as "--show COLUMN"
}

pub data Totals {
  equal_to: Text?,  // only this group
  first: Text?,     // only this group and later ones
  last: Text?,      // only this group and earlier ones
  explain: Bool,    // say what was read, on standard error
} where equal_to is none or (first is none and last is none), "--is can't go with --from or --to"

Totals is cli.Cli {
  equal_to as "--is VALUE", first as "--from VALUE", last as "--to VALUE"
}

pub type Count = Size where it >= 1

pub data Check {
  batch: Count = check.default_batch,  // the most entries to compare in one scan
}

pub data Repair {
  batch: Count = 100_000,  // about how many entries to rebuild in one step
  steps: Count?,           // stop after this many steps
}

pub data Trust {
  all: Bool,  // settle every hold on the table
}

pub data Restore {
  allow_changes: Bool,  // take the rows even if they aren't just what the page had
}
