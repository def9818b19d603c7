// Values that several modules' tests share.
import time
import ./billing { Billing }
import ./charges { Charge, Line }
import ./days { Day, Span }
import ./differences { Reason }
import ./ledger
import ./legacy
import ./lot { Action, Lot, Movement, Receipt, Sacks }
import ./model { Model }
import ./runs { Run }
import ./stock { Stock }
import ./tariff { Band, Rate, Tariff }

pub const columns = "date,event,lot,sacks,owner,to,grade"
pub const header = "{columns}\n"

pub const leaf_tariff = Tariff {
  free_days: 7,
  grace_days: 14,
  bands: [Band { from_age: 0, rate: 1.20 }, Band { from_age: 30, rate: 1.80 }],
}

pub fn on(day: Day, owner: Str, action: Action, sacks: Sacks, lot: Str = "K1") -> Movement {
  Movement { line: 0, day, lot, owner, sacks, action }
}

// Farm delivers 40 sacks as lot K1 on day 0, and then these movements happen.
pub fn lot_with(movements: [Movement]) -> Lot {
  receipt = Receipt { day: 0, lot: "K1", producer: "Farm", sacks: 40 }
  Lot { receipt, grade: "BP1", typed_grade: "BP1", tariff: leaf_tariff, movements }
}

pub fn stock_after(movements: [Movement]) -> Stock { Stock.after(lot_with([]).receipt, movements) }

pub fn line_of(start: Day, end: Day, sacks: Int, rate: Rate = 1.20) -> Line {
  Line { span: Span { start, end }, sacks, charge: Charge { owner: "Ann", lot: "K1", rate } }
}

pub fn short_reason(reason: Reason) -> Text {
  match reason {
    :collected => "collected"
    :aged => "aged"
    :moved_to(party, basis) => "{basis.name}, to {party}"
    :moved_from(party, basis) => "{basis.name}, from {party}"
  }
}

// Runs a model's ledger through the program, for the model's period.
pub fn bill_as_in(expected: Model) -> Billing {
  period = Span { start: expected.first_day, end: expected.last_day + 1 }
  billing.bill_lots(ledger.read(expected.csv, legacy.tariffs()).lots, period)
}

// Splits a line of a printed table into its cells, leaving out the empty ones.
pub fn printed_cells(line: Str) -> List<Text> {
  line.split_text("  ").filter(cell => not cell.is_blank()).map(cell => "{cell.trim()}")
}

// Reads a printed count, or an amount as cents. "-" and "free" are rates of 0.
pub fn printed_number(cell: Str) -> Int {
  if cell == "-" or cell == "free" { return 0 }
  cell.replace(",", "").replace(".", "").to_int() else panic("a number is printed here")
}

pub fn printed_day(cell: Str) -> Int {
  time.Date.parse(cell)?.day_number() else panic("a date is printed here")
}

// Returns an entry for each sack on each day of some runs, sorted.
pub fn each_sack_day<T>(listed: [Run<T>], describe: fn(T) -> Text) -> List<Text> {
  var entries = List<Text>()
  for run in listed {
    for day in run.span.start..run.span.end {
      entries.grow_by(run.sacks, "{day} {describe(run.detail)}")
    }
  }

  entries.sorted()
}
