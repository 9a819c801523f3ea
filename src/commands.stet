// Runs each command, and prints its answer.
import ./arguments { Command }
import ./catalog { Catalog, Column, Name }
import ./cells { Kind }
import ./database
import ./failure { Failure }
import ./status

// Returns the exit code.
pub fn run(folder: Path, command: Command) -> u8 {
  match command {
    :init(options) => database.create(folder, Catalog { page_size: options.page_size })
    :create_table(name, columns) => create_table(folder, name, columns)
    :status => print_lines(database.read(folder, current => status.lines(current)))
  }

  0
}

fn print_lines(lines: [Text]) {
  for line in lines { Console.print(line) }
}

fn create_table(folder: Path, name: Name, definitions: [Text]) {
  columns = definitions.map(definition => {
    parse_column(definition) else fail Failure.invalid("{definition} isn't NAME:int or NAME:text")
  })

  database.change(folder, (edit current, edit _writer) => current.add_table(name, columns))
}

fn parse_column(definition: Str) -> Column? {
  (name, kind) = definition.cut(':')
  Column { name: try Name.of(copy name), kind: try Kind.from_name(try kind) }
}
