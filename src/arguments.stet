// The command line. The comments here are its help.
import cli
import ./catalog { Name, PageSize }

// Keeps tables with their indexes and summaries, and finds and repairs the copy that lies.
pub data Arguments {
  database: cli.File,  // the database's folder
  command: Command,
}

pub Arguments is cli.Cli { database as "DATABASE", command as "COMMAND" }

pub type Command =
  | init(Init)                                   // make an empty database
  | create_table(name: Name, columns: Words)     // add a table of NAME:int and NAME:text, key first
  | put(table_name: Text, file: cli.FileOrDash)  // add or replace the rows in a CSV file
  | delete(table_name: Text, keys: Words)        // remove rows
  | find(table_name: Text, Find)                 // print rows as CSV
  | status                                       // list the tables

pub type Words = List<Text> where it.size > 0

pub data Init {
  page_size: PageSize = 16384,  // the most bytes in a page, unless one entry needs more
}

pub data Find {
  equal_to: Text?,  // only this key
  first: Text?,     // only this key and later ones
  last: Text?,      // only this key and earlier ones
} where equal_to is none or (first is none and last is none), "--is can't go with --from or --to"

Find is cli.Cli {
  equal_to as "--is VALUE", first as "--from VALUE", last as "--to VALUE"
}
