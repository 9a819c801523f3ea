// The command line. The comments here are its help.
import cli
import ./catalog { Name, PageSize }

// Keeps tables with their indexes and summaries, and finds and repairs the copy that lies.
pub data Arguments {
  database: cli.File,  // the database's folder
  command: Command,
}

pub Arguments is cli.Cli { database as "DATABASE", command as "COMMAND" }

pub type Command =
  | init(Init)                                // make an empty database
  | create_table(name: Name, columns: Words)  // add a table of NAME:int and NAME:text, key first
  | status                                    // list the tables

pub type Words = List<Text> where it.size > 0

pub data Init {
  page_size: PageSize = 16384,  // the most bytes in a page, unless one entry needs more
}
