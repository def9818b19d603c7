// These tests run the real main, with the real Python module, on a simulated machine.
import server/scenarios {
  CommandResult, check_all_or_nothing, check_concurrent, read_file_bytes, run_command, write_file,
}
import ./book_model { ModelBook, Turn }
import ./fixtures { bill_as_in, columns, header, printed_cells, printed_number }
import ./legacy { Legacy }
import ./model { Draw, Grade, Model, Party }
import ./scenes/ledgers {
  after_september, collecting, dividing, october, october_with_m7_put_right, september,
  september_invoices, september_with_k101_as_k110, stopping, three_lots,
  three_lots_with_k101_and_d1_moved, two_lots,
}
import ./tariff { Band, Rate, Shillings, Tariff }

// Runs a scene on a machine whose ledger.csv has just this text.
pub fn with_ledger(text: Str, scene: fn()) {
  scenarios.run(main, autostart: false, files: [("ledger.csv", copy text.bytes)], scene)
}

pub fn refused(message: Str) -> CommandResult {
  CommandResult { exit_code: 2, stderr: "tea-rent: {message}\n" }
}

pub const first_run = "invoice ledger.csv --book book --through 2026-09-30 --from 2026-09-01"
pub const nothing = CommandResult { stdout: "Nothing to invoice.\n" }

pub fn invoice_through(through: Str, text: Str) -> CommandResult {
  write_file("ledger.csv", text)
  run_command("invoice ledger.csv --book book --through {through}")
}

// Checks that a run invoiced nothing, and stopped just these lots.
pub fn expect_only_stops(outcome: CommandResult, lots: [Str]) {
  expect outcome.exit_code == 1 and outcome.stdout == nothing.stdout
  expect outcome.stderr.lines().map(line => "{line.cut_text(" isn't billed: ").0}")
    == lots.map(lot => "tea-rent: Lot {lot}")
}

// Returns each invoice's heading and lines, with single spaces and without the table's headings.
pub fn brief(printed: Str) -> List<Text> {
  printed.lines()
    .filter(line => not line.is_empty() and not line.starts_with("Lot "))
    .map(line => line.trim_suffix(", in KES").words().list().join(" "))
}

// Gives the next run a rate card with one rate for each grade.
pub fn next_card(rates: [(Str, Rate)], free_days: Size = 7, grace_days: Size = 14) {
  Legacy.tariffs.answer_next(:ok(Map.of(rates, ((grade, rate)) => {
    ("{grade}", Tariff { free_days, grace_days, bands: [Band { from_age: 0, rate }] })
  })))
}

test "a file that isn't an intact book is refused, and is left as it is" with scenarios {
  after_september(() => {
    intact = read_file_bytes("book") else panic("the book was saved")
    edited = intact.replace("528.00", "128.00")
    for contents in [[], copy september.bytes, copy intact[..intact.size - 1], edited] {
      write_file("book", contents)
      damaged = refused("book isn't an intact book of invoices")
      expect invoice_through("2026-10-31", september) == damaged
      expect run_command("reprint book 3") == damaged
      expect run_command(first_run).exit_code == 2
      expect read_file_bytes("book") == contents
    }
  })
}

test "a late lot's old days have the old rates, free days and grace" with scenarios {
  late = "2026-09-21,receive,L1,1,Ann,,PD\n2026-09-22,sell,L1,1,Ann,Bob,"
  after_september(() => {
    next_card([("BP1", 5), ("PD", 9)], free_days: 0, grace_days: 0)
    expect invoice_through("2026-09-30", september) == nothing
    next_card([("BP1", 5), ("PD", 9)], free_days: 0, grace_days: 0)
    expect brief(invoice_through("2026-10-02", september + late).stdout)[..6] == [
      "Invoice 4 for Ann, through 2026-10-02",
      "L1 2026-09-28 2026-09-30 1 3 1.00 3.00 correction",
      "Due 3 3.00",
      "Invoice 5 for Bob, through 2026-10-02",
      "L1 2026-10-01 2026-10-02 1 2 9.00 18.00 bought at auction",
      "Due 2 18.00",
    ]

    expect invoice_through("2026-10-02", september + late) == nothing
  })
}

test "a new grade's old days take the first run's card that had it, and no draft's" with scenarios {
  after_september(() => {
    next_card([("BP1", 1), ("PD", 1), ("OP", 2)])
    expect invoice_through("2026-09-30 --draft", september) == nothing
    next_card([("BP1", 1), ("PD", 1), ("OP", 3)])
    expect invoice_through("2026-09-30", september) == nothing
    next_card([("BP1", 1), ("PD", 1), ("OP", 4)])
    late = "{september}2026-09-22,receive,L1,1,Ann,,op"
    expect brief(invoice_through("2026-10-01", late).stdout)[1..3] == [
      "L1 2026-09-29 2026-09-30 1 2 3.00 6.00 correction",
      "L1 2026-10-01 2026-10-01 1 1 4.00 4.00 before auction",
    ]

    expect invoice_through("2026-10-01", late).stderr.contains("line 5: `grade` must be one of")
  })
}

test "a card that drops one of two like grades doesn't reprice the other's old days"
    with scenarios {
  with_ledger(two_lots, () => {
    next_card([("Pd", 1), ("PD", 2)])
    expect run_command(first_run).exit_code == 0
    next_card([("Pd", 1)])
    expect invoice_through("2026-09-30", two_lots) == nothing
  })
}

const credit_invoice = """
  Invoice 4 for Murang'a Tea, through 2026-09-30, in KES
  Lot  From        Through     Sacks  Sack-days  Rate  Amount  Basis
  M7   2026-09-28  2026-09-30     -5        -15  1.00  -15.00  correction
  Due                                       -15        -15.00

  """

const k110_invoice = """
  Invoice 5 for Pwani Exports, through 2026-10-01, in KES
  Lot   From        Through     Sacks  Sack-days  Rate   Amount  Basis
  K101  2026-09-19  2026-09-30    -40       -480  1.20  -576.00  correction
  K110  2026-09-19  2026-09-30     40        480  1.20   576.00  correction
  K110  2026-10-01  2026-10-01     40         40  1.80    72.00  bought at auction
  Due                                         40          72.00

  """

const caught_up_invoice = """
  Invoice 6 for Murang'a Tea, through 2026-10-31, in KES
  Lot  From        Through     Sacks  Sack-days  Rate  Amount  Basis
  M7   2026-09-29  2026-09-30     -5        -10  1.00  -10.00  correction
  M7   2026-10-01  2026-10-01     10         10  1.00   10.00  correction
  M7   2026-10-02  2026-10-04     10         30  1.00   30.00  before auction
  Due                                        30         30.00

  """

const free_statement = """
  Rent from 2026-09-01 through 2026-09-03, in KES
  
  Statement for Kericho Hills
  Lot   From        Through     Sacks  Sack-days  Rate  Amount  Basis
  K110  2026-09-01  2026-09-03     40        120  free    0.00  before auction
  Free                                       120          0.00
  Due                                          0          0.00

  """

test "an owner with nothing due is passed over, and their lines come with their next invoice"
    with scenarios {
  late = "{september_with_k101_as_k110}2026-09-28,collect,M7,5,Murang'a Tea,,\n"
  later = "{late}2026-09-29,collect,M7,5,Murang'a Tea,,\n"
  emptied =
    later + "2026-10-02,collect,K110,40,Pwani Exports,,\n2026-10-05,collect,M7,10,Murang'a Tea,,\n"
  after_september(() => {
    expect invoice_through("2026-09-30 --draft", september_with_k101_as_k110) == nothing
    expect invoice_through("2026-09-30", september_with_k101_as_k110) == nothing
    expect invoice_through("2026-09-30", late) == CommandResult { stdout: credit_invoice }

    // Murang'a Tea's correction cancels the new day's rent.
    expect invoice_through("2026-10-01 --draft", later)
      == CommandResult { stdout: k110_invoice.replace("Invoice 5", "Draft") }
    expect invoice_through("2026-10-01", later) == CommandResult { stdout: k110_invoice }
    expect invoice_through("2026-10-31", emptied) == CommandResult { stdout: caught_up_invoice }
    expect run_command("reprint book 5") == CommandResult { stdout: k110_invoice }
    expect run_command("statements ledger.csv --through 2026-09-03")
      == CommandResult { stdout: free_statement }
  })
}

// This costs as much in September as the 20 sacks at 1.00 that it replaces.
const september_with_m7_regraded = september.replace("20,Murang'a Tea,,PD", "25,Murang'a Tea,,FNGS")

test "0.00 is still invoiced if the sack-days wouldn't add up to the statement without it"
    with scenarios {
  other_lot = each("", "2026-09-01,receive,K1,10,Nandi,,PD\n{stopping("K1")}")
  after_september(() => {
    expect brief(invoice_through("2026-09-30", september_with_m7_regraded + other_lot).stdout) == [
      "Invoice 4 for Murang'a Tea, through 2026-09-30",
      "M7 2026-09-17 2026-09-30 25 350 0.80 280.00 correction",
      "M7 2026-09-17 2026-09-30 -20 -280 1.00 -280.00 correction",
      "Due 70 0.00",
    ]
  })
}

test "with a second rate card, 0.00 is passed over whatever its sack-days" with scenarios {
  options = each("", " --draft")
  after_september(() => {
    next_card([("BP1", 5), ("FNGS", 9)])
    expect invoice_through("2026-09-30{options}", september_with_m7_regraded) == nothing
  })
}

test "a cent is invoiced, and so is a cent's credit" with scenarios {
  one_sack = "{header}2026-09-23,receive,K1,1,Nandi,,PD\n"
  with_ledger(one_sack, () => {
    next_card([("PD", 0.01)])
    expect brief(run_command(first_run).stdout).last() == "Due 1 0.01"
    collected = "{one_sack}2026-09-30,collect,K1,1,Nandi,,"
    expect brief(invoice_through("2026-09-30", collected).stdout).last() == "Due -1 -0.01"
  })
}

test "days are covered, and keep their rate card, when everyone is passed over" with scenarios {
  one_lot = two_lots.lines()[..2].join("\n")
  halved = "{one_lot}\n2026-09-29,collect,K1,5,Nandi,,"
  with_ledger(one_lot, () => {
    expect run_command(first_run).exit_code == 0
    next_card([("PD", 2)])
    expect invoice_through("2026-10-01", halved) == nothing
    expect invoice_through("2026-09-30", halved)
      == refused("book covers 2026-10-01, so --through can't be before that")
    expect brief(invoice_through("2026-10-02", halved).stdout) == [
      "Invoice 2 for Nandi, through 2026-10-02",
      "K1 2026-09-29 2026-09-30 -5 -10 1.00 -10.00 correction",
      "K1 2026-10-01 2026-10-01 5 5 2.00 10.00 correction",
      "K1 2026-10-02 2026-10-02 5 5 1.50 7.50 before auction",
      "Due 0 7.50",
    ]
  })
}

test "a mend that was passed over and then undone is never shown" with scenarios {
  after_september(() => {
    expect invoice_through("2026-09-30", september_with_k101_as_k110) == nothing
    expect brief(invoice_through("2026-10-01", september).stdout)[3..] == [
      "Invoice 5 for Pwani Exports, through 2026-10-01",
      "K101 2026-10-01 2026-10-01 40 40 1.80 72.00 bought at auction",
      "Due 40 72.00",
    ]
  })
}

// Runs a command on a turn's ledger, with its rate card.
fn Turn.run(self, command: Str, options: Str) -> CommandResult {
  csv = @walked(0, @through, @card).csv
  write_file("ledger.csv", if @is_shouted { csv.upper_ascii() } else { csv })
  Legacy.tariffs.answer_next(:ok(Map.of(Grade.all.filter(grade => grade != @missing), grade => {
    bands = [0, 30, 45, 60, 90].map(age => {
      Band { from_age: age, rate: Shillings.units(model.cents_at(grade, age) + @card.extra_cents) }
    })

    ("{grade.code}", Tariff { free_days: @card.free_days, grace_days: @card.grace_days, bands })
  })))

  run_command("{command} ledger.csv --through {model.date(@through)}{options}")
}

// Returns the lines of a party's statement or invoice, or no lines if they have neither.
fn section_for(party: Party, printed: Str) -> List<Text> {
  section = printed.split_text("\n\n")
    .first_where(section => section.cut('\n').0.lower_ascii().contains(" for {party.name}"))
  brief(section else "")
}

// Returns the sack-days and cents of all the Due lines.
fn total_due(lines: [Text]) -> (Int, Int) {
  dues = lines.filter(line => line.starts_with("Due")).map(line => line.words().list())
  (dues.sum(due => printed_number(due[1])), dues.sum(due => printed_number(due[2])))
}

fn due_line(lines: [Text]) -> Text {
  cells = lines.map(line => line.words().list())
  cents = cells.sum(words => printed_number(words[6]))
  "Due {cells.sum(words => printed_number(words[4])).with_commas()} {model.shillings(cents)}"
}

type FirstDay = Int where 0 <= it <= 19

test "generated runs give the model's invoices, which add up to a statement" (
  seed: u32,
  first_day: FirstDay,
  has_one_card: Bool,
  is_renumbered: Bool,
) with scenarios {
  set_time_limit(120s)
  turns = book_model.turns(seed, first_day, has_one_card, is_renumbered)
  from = " --from {model.date(first_day)}"
  with_ledger("", () => {
    var expected = ModelBook { first_day }, issued = List<Text>()
    for position, turn in turns {
      // This is refused, and prints nothing, if there are no new days.
      new_days = turn.run("statements", " --from {model.date(expected.next_day())}").stdout
      corrections = expected.run(turn)
      var options: Text = " --book book{if position == 0 { from[..] } else { "" }}"
      if turn.is_draft { options.add(" --draft") }
      outcome = turn.run("invoice", options)
      is_sound = turn.walked(0, turn.through, turn.card).stopped_lots().is_empty()
      expect outcome.exit_code == if is_sound { 0 } else { 1 }

      var wanted = List<Text>(), number = issued.size
      for party in Party.all {
        corrected = corrections.get(party) else continue
        lines = corrected + section_for(party, new_days)
          .filter(line => line.starts_with("K") and not line.contains(" free "))
        number += 1
        title: Text = if turn.is_draft { "Draft" } else { "Invoice {number}" }
        wanted.push("{title} for {party.name}, through {model.date(turn.through)}")
        wanted.append(lines + [due_line(lines)])
      }

      if wanted.is_empty() {
        expect outcome.stdout == nothing.stdout
        continue
      }

      expect brief(outcome.stdout).map(line => line.lower_ascii())
        == wanted.map(line => line.lower_ascii())
      if not turn.is_draft {
        issued.append(outcome.stdout.trim().split_text("\n\n").map(text => "{text}\n"))
      }
    }

    for at, text in issued { expect run_command("reprint book {at + 1}").stdout == text }
    if has_one_card {
      statements = turns[turns.size - 1].run("statements", from).stdout
      for party in Party.all {
        expect total_due(issued.flat_map(text => section_for(party, text)))
          == total_due(section_for(party, statements))
      }
    }
  })
}

const second_run = "invoice ledger.csv --book book --through 2026-10-31"

test "a run that can't save prints nothing, and uses no numbers" with scenarios {
  after_september(() => {
    before = read_file_bytes("book")
    scenarios.set_disk_fault(each(:full, :error))
    outcome = run_command(second_run)
    expect outcome.exit_code == 4 and outcome.stdout == ""
    expect outcome.stderr.starts_with("tea-rent: saving the book failed: ")
    expect read_file_bytes("book") == before

    scenarios.set_disk_fault(:ok)
    expect run_command(second_run).stdout.starts_with("Invoice 4 for")
  })
}

test "a new book is saved wholly or not at all" with scenarios {
  with_ledger(september, () => check_all_or_nothing(first_run))
}

test "a later run is saved wholly or not at all" with scenarios {
  after_september(() => check_all_or_nothing(second_run))
}

test "of two runs that start a book at once, one is refused" with scenarios {
  with_ledger(september, () => {
    check_concurrent(first_run, first_run.replace("09-30", "09-20"), busy: ["another run"])
  })
}

test "two runs at once issue what they would one after the other" with scenarios {
  after_september(() => {
    write_file("repaired.csv", october_with_m7_put_right)
    other = second_run.replace("ledger.csv", "repaired.csv")
    check_concurrent(second_run, other, busy: ["another run"])
  })
}
