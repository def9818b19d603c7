// These tests run the real main, with the real Python module, on a simulated machine.
import server/scenarios {
  CommandResult, check_all_or_nothing, check_concurrent, read_file_bytes, run_command, write_file,
}
import ./book_model { ModelBook, Turn }
import ./fixtures { bill_as_in, columns, header, printed_cells, printed_number }
import ./legacy { Legacy }
import ./model { Draw, Grade, Model, Party }
import ./scenes/ledgers {
  after_september, collecting, dividing, october, october_with_m7_put_right, september,
  september_invoices, september_with_k101_as_k110, stopping, three_lots,
  three_lots_with_k101_and_d1_moved, two_lots,
}
import ./tariff { Band, Rate, Shillings, Tariff }

// Runs a scene on a machine whose ledger.csv has just this text.
pub fn with_ledger(text: Str, scene: fn()) {
  scenarios.run(main, autostart: false, files: [("ledger.csv", copy text.bytes)], scene)
}

pub fn refused(message: Str) -> CommandResult {
  CommandResult { exit_code: 2, stderr: "tea-rent: {message}\n" }
}

pub const first_run = "invoice ledger.csv --book book --through 2026-09-30 --from 2026-09-01"
pub const nothing = CommandResult { stdout: "Nothing to invoice.\n" }

pub fn invoice_through(through: Str, text: Str) -> CommandResult {
  write_file("ledger.csv", text)
  run_command("invoice ledger.csv --book book --through {through}")
}

// Checks that a run invoiced nothing, and stopped just these lots.
pub fn expect_only_stops(outcome: CommandResult, lots: [Str]) {
  expect outcome.exit_code == 1 and outcome.stdout == nothing.stdout
  expect outcome.stderr.lines().map(line => "{line.cut_text(" isn't billed: ").0}")
    == lots.map(lot => "tea-rent: Lot {lot}")
}

// Returns each invoice's heading and lines, with single spaces and without the table's headings.
pub fn brief(printed: Str) -> List<Text> {
  printed.lines()
    .filter(line => not line.is_empty() and not line.starts_with("Lot "))
    .map(line => line.trim_suffix(", in KES").words().list().join(" "))
}

// Gives the next run a rate card with one rate for each grade.
pub fn next_card(rates: [(Str, Rate)], free_days: Size = 7, grace_days: Size = 14) {
  Legacy.tariffs.answer_next(:ok(Map.of(rates, ((grade, rate)) => {
    ("{grade}", Tariff { free_days, grace_days, bands: [Band { from_age: 0, rate }] })
  })))
}

test "a file that isn't an intact book is refused, and is left as it is" with scenarios {
  after_september(() => {
    intact = read_file_bytes("book") else panic("the book was saved")
    edited = intact.replace("528.00", "128.00")
    for contents in [[], copy september.bytes, copy intact[..intact.size - 1], edited] {
      write_file("book", contents)
      damaged = refused("book isn't an intact book of invoices")
      expect invoice_through("2026-10-31", september) == damaged
      expect run_command("reprint book 3") == damaged
      expect run_command(first_run).exit_code == 2
      expect read_file_bytes("book") == contents
    }
  })
}

// Runs a command on a turn's ledger, with its rate card.
fn Turn.run(self, command: Str, options: Str) -> CommandResult {
  csv = @walked(0, @through, @card).csv
  write_file("ledger.csv", if @is_shouted { csv.upper_ascii() } else { csv })
  Legacy.tariffs.answer_next(:ok(Map.of(Grade.all.filter(grade => grade != @missing), grade => {
    bands = [0, 30, 45, 60, 90].map(age => {
      Band { from_age: age, rate: Shillings.units(model.cents_at(grade, age) + @card.extra_cents) }
    })

    ("{grade.code}", Tariff { free_days: @card.free_days, grace_days: @card.grace_days, bands })
  })))

  run_command("{command} ledger.csv --through {model.date(@through)}{options}")
}

// Returns the lines of a party's statement or invoice, or no lines if they have neither.
fn section_for(party: Party, printed: Str) -> List<Text> {
  section = printed.split_text("\n\n")
    .first_where(section => section.cut('\n').0.lower_ascii().contains(" for {party.name}"))
  brief(section else "")
}

// Returns the sack-days and cents of all the Due lines.
fn total_due(lines: [Text]) -> (Int, Int) {
  dues = lines.filter(line => line.starts_with("Due")).map(line => line.words().list())
  (dues.sum(due => printed_number(due[1])), dues.sum(due => printed_number(due[2])))
}

fn due_line(lines: [Text]) -> Text {
  cells = lines.map(line => line.words().list())
  cents = cells.sum(words => printed_number(words[6]))
  "Due {cells.sum(words => printed_number(words[4])).with_commas()} {model.shillings(cents)}"
}

type FirstDay = Int where 0 <= it <= 19

test "generated runs give the model's invoices, which add up to a statement" (
  seed: u32,
  first_day: FirstDay,
  has_one_card: Bool,
  is_renumbered: Bool,
) with scenarios {
  set_time_limit(120s)
  turns = book_model.turns(seed, first_day, has_one_card, is_renumbered)
  from = " --from {model.date(first_day)}"
  with_ledger("", () => {
    var expected = ModelBook { first_day }, issued = List<Text>()
    for position, turn in turns {
      // This is refused, and prints nothing, if there are no new days.
      new_days = turn.run("statements", " --from {model.date(expected.next_day())}").stdout
      corrections = expected.run(turn)
      var options: Text = " --book book{if position == 0 { from[..] } else { "" }}"
      if turn.is_draft { options.add(" --draft") }
      outcome = turn.run("invoice", options)
      is_sound = turn.walked(0, turn.through, turn.card).stopped_lots().is_empty()
      expect outcome.exit_code == if is_sound { 0 } else { 1 }

      var wanted = List<Text>(), number = issued.size
      for party in Party.all {
        corrected = corrections.get(party) else continue
        lines = corrected + section_for(party, new_days)
          .filter(line => line.starts_with("K") and not line.contains(" free "))
        number += 1
        title: Text = if turn.is_draft { "Draft" } else { "Invoice {number}" }
        wanted.push("{title} for {party.name}, through {model.date(turn.through)}")
        wanted.append(lines + [due_line(lines)])
      }

      if wanted.is_empty() {
        expect outcome.stdout == nothing.stdout
        continue
      }

      expect brief(outcome.stdout).map(line => line.lower_ascii())
        == wanted.map(line => line.lower_ascii())
      if not turn.is_draft {
        issued.append(outcome.stdout.trim().split_text("\n\n").map(text => "{text}\n"))
      }
    }

    for at, text in issued { expect run_command("reprint book {at + 1}").stdout == text }
    if has_one_card {
      statements = turns[turns.size - 1].run("statements", from).stdout
      for party in Party.all {
        expect total_due(issued.flat_map(text => section_for(party, text)))
          == total_due(section_for(party, statements))
      }
    }
  })
}

const second_run = "invoice ledger.csv --book book --through 2026-10-31"

test "a run that can't save prints nothing, and uses no numbers" with scenarios {
  after_september(() => {
    before = read_file_bytes("book")
    scenarios.set_disk_fault(each(:full, :error))
    outcome = run_command(second_run)
    expect outcome.exit_code == 4 and outcome.stdout == ""
    expect outcome.stderr.starts_with("tea-rent: saving the book failed: ")
    expect read_file_bytes("book") == before

    scenarios.set_disk_fault(:ok)
    expect run_command(second_run).stdout.starts_with("Invoice 4 for")
  })
}

test "a new book is saved wholly or not at all" with scenarios {
  with_ledger(september, () => check_all_or_nothing(first_run))
}

test "a later run is saved wholly or not at all" with scenarios {
  after_september(() => check_all_or_nothing(second_run))
}

test "of two runs that start a book at once, one is refused" with scenarios {
  with_ledger(september, () => {
    check_concurrent(first_run, first_run.replace("09-30", "09-20"), busy: ["another run"])
  })
}

test "two runs at once issue what they would one after the other" with scenarios {
  after_september(() => {
    write_file("repaired.csv", october_with_m7_put_right)
    other = second_run.replace("ledger.csv", "repaired.csv")
    check_concurrent(second_run, other, busy: ["another run"])
  })
}
