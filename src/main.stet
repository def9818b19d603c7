// The command line: reads the inputs, prints one report, and chooses the exit code.
import cli
import glue
import io
import system
import time
import ./billing { Billing }
import ./comparison
import ./days { Span }
import ./differences
import ./ledger { Ledger }
import ./legacy
import ./lot { Lot, is_sound }
import ./rate_card
import ./statements
import ./tally

// Works out the rent on tea in the warehouse.
type Command =
  | rates                                 // print the old module's rates
  | statements(ledger: cli.File, Period)  // print what each owner owes
  | compare(ledger: cli.File, Period)     // explain how that differs from the old billing

data Period {
  from: time.Date?,    // the first day to bill, by default the billed lots' first
  through: time.Date,  // the last day to bill
}

Command is cli.Cli
Period is cli.Cli { from as "--from DATE", through as "--through DATE" }

table Exit      | code: u8 {
  success       | 0
  lots_stopped  | 1
  invalid_input | 2
  legacy_failed | 3
  output_lost   | 4
}

type Failure { exit: Exit, message: Text }

fn print(report: Str) {
  io.write_stdout(report) catch e {
    fail Failure { exit: :output_lost, message: "the output is incomplete: {e}" }
  }
}

fn invalid_input(message: Str) -> Failure { Failure { exit: :invalid_input, message } }

// No row has a say in where a bill ends, and no lot's dates cut the first days off another's bill.
spec fn Period.is_met_by(self, span: Span, lots: [Lot]) -> Bool {
  span.end == @through.day_number() + 1
    and if @from is some(from) {
      span.start == from.day_number()
    } else {
      every received in lots {
        if is_sound(received.receipt, received.movements) { span.start <= received.receipt.day }
      }
    }
}

fn Period.span(self, entries: Ledger) -> Span {
  claim if succeeds { @is_met_by(result, entries.lots) }

  earliest = entries.first_day() else fail invalid_input("the ledger has no rows")
  prove every received in entries.lots { received.has_row_on(received.receipt.day) }
  first = @from?.day_number() else earliest
  last = @through.day_number()
  if first > last {
    dates = "from {days.date(first)} through {days.date(last)}"
    fail invalid_input("there are no days {dates}, so check --from and --through")
  }

  Span { start: first, end: last + 1 }
}

// Bills the ledger in a file, and prints a report of the result.
fn print_billing<E>(file: cli.File, period: Period, report: fn(Billing) -> Text fails E) -> Exit {
  claim before billing.bill_lots(lots, span) { period.is_met_by(span, lots) }

  text = io.read_text(file.path()) catch e { fail invalid_input("{e}") }
  tariffs = legacy.tariffs()
  entries = ledger.read(text, tariffs) catch e { fail invalid_input("{file}: {e.message}") }
  billed = billing.bill_lots(entries.lots, period.span(entries))
  print(report(billed))
  for stopped in billed.stopped { io.print_error("tea-rent: {stopped.explanation()}") }
  if billed.stopped.is_empty() { :success } else { :lots_stopped }
}

fn run(command: Command) -> Exit {
  match command {
    :rates => {
      print(rate_card.report(legacy.tariffs()))
      :success
    }
    :statements(file, period) => print_billing(file, period, statements.report)
    :compare(file, period) => print_billing(file, period, comparison.report)
  }
}

fn exit_with(exit: Exit, message: Str) -> u8 {
  io.report(exit.code, "tea-rent: {system.unquoted_line(message)}")
}

fn main() -> u8 {
  command = cli.read<Command>("tea-rent") catch e { return cli.report(e) }
  exit = run(command) catch e {
    return match e {
      Failure(failure) => exit_with(failure.exit, failure.message)
      tally.TotalTooLarge(_) => exit_with(:invalid_input, "the totals are too large to count")
      differences.Unexplained(account) => exit_with(
        :legacy_failed,
        "can't explain the old module's bill to {account.party} for lot {account.lot}",
      )
      glue.LibraryError(cause) => exit_with(:legacy_failed, "the old module failed: {cause}")
    }
  }

  exit.code
}
