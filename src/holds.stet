// Nothing is due for a stopped lot, but that's no reason to credit it. This decides which of the
// invoiced lines stand as they are.
import ./billing { Billing }
import ./charges { Charge, Line }
import ./names { Names }
import ./origins { Origins }

// One of a stopped lot's numbers as its rows spell it, and the owners that they name.
data Stop { number: Text, owners: Frozen<Set<Text>> }

// `billed_lots` has the numbers of the received lots that aren't stopped.
pub type Holds { stops: Map<Text, Stop>, billed_lots: Set<Text> }

spec fn Holds.concerns(self, owner: Str) -> Bool {
  any _, stop in @stops { stop.owners.has(owner) }
}

pub fn Holds.new(billed: Billing, edit numbers: Names) -> Holds {
  claim every owner: Text {
    if result.concerns(owner) {
      billed.stopped.any(stopped => stopped.lot.has_row_for(owner))
    }
  }

  var stops = Map<Text, Stop>()
  for stopped in billed.stopped {
    owners = Frozen.of(stopped.lot.owners())
    for number in stopped.lot.numbers() { stops[numbers.add(number)] = Stop { number, owners } }
  }

  Holds { stops, billed_lots: Set.of(billed.bills.map(bill => bill.lot.receipt.lot)) }
}

// The ledger can't say which lot an old number meant, so a stop only counts for those it names.
fn Holds.stop_for(self, owner: Str, number: Str) -> read Stop? {
  stop = try @stops.get(number)
  if stop.owners.has(owner) { stop } else { none }
}

// A number is stopped along with the lot that it was last billed with, even if its rows are gone.
fn Holds.is_stopped(self, owner: Str, number: Str, origins: Origins) -> Bool {
  @stop_for(owner, number) is not none
    or (origins.billed_with.get(number) is some(received)
      and @stop_for(owner, received) is not none)
}

// A lot that's billed has all of its sacks charged, so what was invoiced as part of it can't stand
// as well.
pub fn Holds.is_held(self, owner: Str, number: Str, origins: Origins) -> Bool {
  if not @is_stopped(owner, number, origins) { return false }
  not (origins.invoiced_with(owner, number) is some(received) and @billed_lots.has(received))
}

// Returns the lines that don't stand. Any that a stopped lot has given up take its spelling.
pub fn Holds.to_correct(self, take invoiced: List<Line>, origins: Origins) -> List<Line> {
  // Anyone whom no stopped lot names has all of their lines corrected, just as they were invoiced.
  claim every owner: Text {
    if not @concerns(owner) {
      result.filter(line => line.charge.owner == owner)
        == (old invoiced).filter(line => line.charge.owner == owner)
    }
  }

  var lines = List<Line>()
  for at, line in take invoiced {
    invariant every owner: Text {
      if not @concerns(owner) {
        lines.filter(kept => kept.charge.owner == owner)
          == (old invoiced)[..at].filter(kept => kept.charge.owner == owner)
      }
    }

    if @is_held(line.charge.owner, line.charge.lot, origins) { continue }
    if @stop_for(line.charge.owner, line.charge.lot) is some(stop) {
      lines.push(Line { ..line, charge: Charge { ..line.charge, lot: stop.number } })
    } else {
      lines.push(line)
    }
  }

  lines
}
