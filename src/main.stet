// The command line: reads the inputs, prints one report, and chooses the exit code.
import cli
import glue
import io
import system
import time
import ./billing { Billing, StoppedLot }
import ./book { Book }
import ./comparison
import ./days { Day, Span }
import ./differences
import ./first_day { first_day }
import ./invoicing
import ./ledger { Ledger }
import ./legacy
import ./lot { Lot, is_sound }
import ./rate_card
import ./statements
import ./tally
import ./tariff { Tariff }

// Works out the rent on tea in the warehouse.
type Command =
  | rates                                 // print the old module's rates
  | statements(ledger: cli.File, Period)  // print what each owner owes
  | compare(ledger: cli.File, Period)     // explain how that differs from the old billing
  | invoice(ledger: cli.File, Invoicing)  // invoice the new days, and correct the earlier ones
  | reprint(book: cli.File, number: Int)  // print an invoice as it was issued

data Period {
  from: time.Date?,    // the first day to bill, by default the billed lots' first
  through: time.Date,  // the last day to bill
}

data Invoicing {
  book: cli.File,      // the file that remembers what was invoiced
  through: time.Date,  // the last day to invoice
  from: time.Date?,    // start a new book, with this as its first day
  draft: Bool,         // print drafts, and leave the book alone
}

Command is cli.Cli
Period is cli.Cli { from as "--from DATE", through as "--through DATE" }

Invoicing is cli.Cli {
  book as "--book BOOK", through as "--through DATE", from as "--from DATE"
}

table Exit      | code: u8 {
  success       | 0
  lots_stopped  | 1
  invalid_input | 2
  legacy_failed | 3
  write_failed  | 4
}

// Nothing else writes a file.
claim never uses files except [files.read, save_book]
claim never uses save_book except [invoice]

type Failure { exit: Exit, message: Text }

fn print(report: Str) {
  io.write_stdout(report) catch e {
    fail Failure { exit: :write_failed, message: "the output is incomplete: {e}" }
  }
}

fn invalid_input(message: Str) -> Failure { Failure { exit: :invalid_input, message } }

// No row has a say in where a bill ends, and no lot's dates cut the first days off another's bill.
spec fn Period.is_met_by(self, span: Span, lots: [Lot]) -> Bool {
  span.end == @through.day_number() + 1
    and if @from is some(from) {
      span.start == from.day_number()
    } else {
      every received in lots {
        if is_sound(received.receipt, received.movements) { span.start <= received.receipt.day }
      }
    }
}

fn refuse_if_no_days(first: Day, through: time.Date) {
  if first > through.day_number() {
    dates = "from {days.date(first)} through {through}"
    fail invalid_input("there are no days {dates}, so check --from and --through")
  }
}

fn Period.span(self, ledger: Ledger) -> Span {
  claim if succeeds { @is_met_by(result, ledger.lots) }

  first = @from?.day_number() else first_day(ledger) else panic("an empty ledger is refused")
  prove every received in ledger.lots { received.has_row_on(received.receipt.day) }
  refuse_if_no_days(first, @through)
  Span { start: first, end: @through.day_number() + 1 }
}

// Also returns the rate card that the lots took their tariffs from.
fn read_ledger(file: cli.File) -> (Ledger, Map<Text, Tariff>) {
  text = io.read_text(file.path()) catch e { fail invalid_input("{e}") }
  tariffs = legacy.tariffs()
  ledger = ledger.read(text, tariffs) catch e { fail invalid_input("{file}: {e.message}") }
  if ledger.lots.is_empty() { fail invalid_input("the ledger has no rows") }
  (ledger, tariffs)
}

fn report_stops(stops: [StoppedLot]) -> Exit {
  for stopped in stops { io.print_error("tea-rent: {stopped.explanation()}") }
  if stops.is_empty() { :success } else { :lots_stopped }
}

// Bills the ledger in a file, and prints a report of the result.
fn print_billing<E>(file: cli.File, period: Period, report: fn(Billing) -> Text fails E) -> Exit {
  claim before billing.bill_lots(lots, span) { period.is_met_by(span, lots) }

  (ledger, _) = read_ledger(file)
  billed = billing.bill_lots(ledger.lots, period.span(ledger))
  print(report(billed))
  report_stops(billed.stopped)
}

// Returns none if there's no such file.
fn read_book_file(file: cli.File) -> List<u8>? {
  io.read(file.path()) catch e {
    if e.reason is :missing | :not_folder { return none }
    fail invalid_input("{e}")
  }
}

fn decode_book(file: cli.File, contents: [u8]) -> Book {
  book.decode(contents) else fail invalid_input("{file} isn't an intact book of invoices")
}

fn Invoicing.open_book(self, saved: List<u8>?) -> Book {
  contents = saved else {
    from = @from else fail invalid_input("there's no book {@book}: to start one, give --from")
    return Book(from.day_number())
  }

  if @from is not none {
    fail invalid_input("{@book} already exists, and --from is only for a new book")
  }

  kept = decode_book(@book, contents)
  covered = kept.coverage.span()
  if @through.day_number() + 1 < covered.end {
    fail invalid_input("{@book} covers {covered.last_date()}, so --through can't be before that")
  }

  kept
}

// `seen` is what was in the file when this run read it. Saving over anything else would lose
// another run's invoices, and use their numbers again.
fn save_book(file: cli.File, seen: List<u8>?, changed: Book) {
  io.update(file.path(), current => {
    if current != seen {
      fail invalid_input("{file} was changed by another run, so try again")
    }

    changed.encode()
  }) catch io.Error(e) {
    fail Failure { exit: :write_failed, message: "saving the book failed: {e}" }
  }
}

fn invoices_text(texts: [Text]) -> Text {
  if texts.is_empty() { "Nothing to invoice.\n" } else { texts.join("\n") }
}

// These are in the saved book, so running again wouldn't print them if the output is lost.
fn print_issued(texts: [Text], last_number: Int) {
  print(invoices_text(texts)) catch e {
    if texts.is_empty() { fail e }
    numbers = "{last_number - texts.size + 1} through {last_number}"
    fail Failure { ..e, message: "{e.message}. The book was saved, so reprint numbers {numbers}" }
  }
}

fn invoice(file: cli.File, options: Invoicing) -> Exit {
  claim if options.draft { save_book never called }
  claim before print(_) { options.draft or save_book returned _ }

  // The book that's saved has every invoice of the one that was read.
  claim before save_book(_, _, changed) {
    last Invoicing.open_book returned was and changed.invoices.starts_with(was.invoices)
  }

  saved = read_book_file(options.book)
  var kept = options.open_book(saved)
  (ledger, card) = read_ledger(file)
  refuse_if_no_days(kept.coverage.span().start, options.through)

  prepared = invoicing.prepare(edit kept, ledger, card, options.through)
  if options.draft {
    print(invoices_text(prepared.drafts.map(draft => draft.printed("Draft"))))
  } else {
    texts = kept.issue_all(prepared.drafts)
    save_book(options.book, saved, kept)
    print_issued(texts, last_number: kept.invoices.size)
  }

  report_stops(prepared.stopped)
}

fn reprint(file: cli.File, number: Int) {
  contents = read_book_file(file) else fail invalid_input("there's no book {file}")
  kept = decode_book(file, contents)
  text = kept.copy_of(number) else {
    count = kept.invoices.size.with_noun("invoice", "invoices")
    fail invalid_input("there's no invoice {number}, as {file} has {count}")
  }

  print(text)
}

fn run(command: Command) -> Exit {
  match command {
    :rates => {
      print(rate_card.report(legacy.tariffs()))
      :success
    }
    :statements(file, period) => print_billing(file, period, statements.report)
    :compare(file, period) => print_billing(file, period, comparison.report)
    :invoice(file, options) => invoice(file, options)
    :reprint(file, number) => {
      reprint(file, number)
      :success
    }
  }
}

fn exit_with(exit: Exit, message: Str) -> u8 {
  io.report(exit.code, "tea-rent: {system.unquoted_line(message)}")
}

fn main() -> u8 {
  command = cli.read<Command>("tea-rent") catch e { return cli.report(e) }
  exit = run(command) catch e {
    return match e {
      Failure(failure) => exit_with(failure.exit, failure.message)
      tally.TotalTooLarge(_) => exit_with(:invalid_input, "the totals are too large to count")
      differences.Unexplained(unexplained) => exit_with(
        :legacy_failed,
        "can't explain the old module's bill to {unexplained.party} for lot {unexplained.lot}",
      )
      glue.LibraryError(cause) => exit_with(:legacy_failed, "the old module failed: {cause}")
    }
  }

  exit.code
}
