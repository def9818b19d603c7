// The command line: reads the inputs, prints one report, and chooses the exit code.
import cli
import glue
import io
import system
import ./legacy { Legacy }
import ./rate_card

// Works out the rent on tea in the warehouse.
type Command =
  | rates  // print the old module's rates

Command is cli.Cli

table Exit      | code: u8 {
  success       | 0
  legacy_failed | 3
  output_lost   | 4
}

type Failure { exit: Exit, message: Text }

fn print(report: Str) {
  io.write_stdout(report) catch e {
    fail Failure { exit: :output_lost, message: "the output is incomplete: {e}" }
  }
}

fn run(command: Command) {
  match command {
    :rates => print(rate_card.report(Legacy.tariffs()))
  }
}

fn exit_with(exit: Exit, message: Str) -> u8 {
  io.report(exit.code, "tea-rent: {system.unquoted_line(message)}")
}

fn main() -> u8 {
  command = cli.read<Command>("tea-rent") catch e { return cli.report(e) }
  run(command) catch e {
    return match e {
      Failure(failure) => exit_with(failure.exit, failure.message)
      glue.LibraryError(cause) => exit_with(:legacy_failed, "the old module failed: {cause}")
    }
  }

  Exit.success.code
}
