// Helpers for the tests in scenes/, which has a file for each subject. A scene runs the real main,
// with the real Python module, on a simulated machine.
import server/scenarios { CommandResult, run_command, write_file }
import ./legacy { Legacy }
import ./tariff { Band, Rate }

// Runs a scene on a machine whose ledger.csv has just this text.
pub fn with_ledger(text: Str, scene: fn()) {
  scenarios.run(main, autostart: false, files: [("ledger.csv", copy text.bytes)], scene)
}

pub fn refused(message: Str) -> CommandResult {
  CommandResult { exit_code: 2, stderr: "tea-rent: {message}\n" }
}

pub const first_run = "invoice ledger.csv --book book --through 2026-09-30 --from 2026-09-01"
pub const nothing = CommandResult { stdout: "Nothing to invoice.\n" }

pub fn invoice_through(through: Str, text: Str) -> CommandResult {
  write_file("ledger.csv", text)
  run_command("invoice ledger.csv --book book --through {through}")
}

// Checks that a run invoiced nothing, and stopped just these lots.
pub fn expect_only_stops(outcome: CommandResult, lots: [Str]) {
  expect outcome.exit_code == 1 and outcome.stdout == nothing.stdout
  expect outcome.stderr.lines().map(line => "{line.cut_text(" isn't billed: ").0}")
    == lots.map(lot => "tea-rent: Lot {lot}")
}

// Returns each invoice's heading and lines, with single spaces and without the table's headings.
pub fn brief(printed: Str) -> List<Text> {
  printed.lines()
    .filter(line => not line.is_empty() and not line.starts_with("Lot "))
    .map(line => line.trim_suffix(", in KES").words().list().join(" "))
}

// Gives the next run a rate card with one rate for each grade.
pub fn next_card(rates: [(Str, Rate)], free_days: Size = 7, grace_days: Size = 14) {
  Legacy.tariffs.answer_next(:ok(Map.of(rates, ((grade, rate)) => {
    ("{grade}", Tariff { free_days, grace_days, bands: [Band { from_age: 0, rate }] })
  })))
}
