// candor DATABASE COMMAND
import cli
import io
import system
import ./arguments { Arguments }
import ./commands
import ./failure { Failure }
import ./output

fn report_error(exit_code: u8, message: Str) -> u8 {
  io.report(exit_code, "candor: {system.unquoted_line(message)}")
}

pub fn main() -> u8 {
  given = cli.read<Arguments>("candor", prints_help: false) catch e {
    if e.reason is not :help { return cli.report(e) }
    output.print_lines(e.help.map(line => "{line}")) catch lost { return report_error(2, "{lost}") }

    return 0
  }

  commands.run(given.database.path(), given.command) catch e {
    match e {
      Failure(:invalid(message) | :unreported(message)) => report_error(2, message)
      Failure(:damaged(message)) => report_error(3, message)
      io.Error(error) => report_error(2, "{error}")
    }
  }
}
