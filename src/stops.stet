// Nothing is due for a stopped lot, but that's no reason to credit it. This decides which of the
// invoiced lines stand as they are, by rule 6 of NOTES.md.
import ./billing { Billing }
import ./charges { Line }
import ./names { Names }
import ./origins { Origins }

// One of a stopped lot's numbers as its rows spell it, and the owners that they name.
data StoppedNumber { spelling: Text, owners: Frozen<Set<Text>> }

// `billed_lots` has the numbers of the received lots that aren't stopped.
pub type Stops { stopped_numbers: Map<Text, StoppedNumber>, billed_lots: Set<Text> }

pub spec fn Stops.concern(self, owner: Str) -> Bool {
  any _, stopped in @stopped_numbers { stopped.owners.has(owner) }
}

pub fn Stops.new(billed: Billing, edit numbers: Names) -> Stops {
  claim every owner: Text {
    if result.concern(owner) {
      billed.stopped.any(stopped => stopped.lot.has_row_for(owner))
    }
  }

  var stopped_numbers = Map<Text, StoppedNumber>()
  for stopped in billed.stopped {
    owners = Frozen.of(stopped.lot.owners())
    for spelling in stopped.lot.numbers() {
      stopped_numbers[numbers.add(spelling)] = StoppedNumber { spelling, owners }
    }
  }

  Stops { stopped_numbers, billed_lots: Set.of(billed.bills.map(bill => bill.lot.receipt.lot)) }
}

// Returns a number as a stopped lot's rows have it, if they name this owner. The ledger can't say
// which lot an old number meant, so a stop only counts for those it names.
pub fn Stops.number_for(self, owner: Str, number: Str) -> Str? {
  stopped = try @stopped_numbers.get(number)
  if stopped.owners.has(owner) { stopped.spelling } else { none }
}

// A number is stopped along with the lot that it was last billed with, even if its rows are gone.
fn Stops.cover(self, owner: Str, number: Str, origins: Origins) -> Bool {
  @number_for(owner, number) is not none
    or (origins.billed_with.get(number) is some(received)
      and @number_for(owner, received) is not none)
}

// A lot that's billed has all of its sacks charged, so what was invoiced as part of it can't stand
// as well.
pub fn Stops.let_stand(self, owner: Str, number: Str, origins: Origins) -> Bool {
  if not @cover(owner, number, origins) { return false }
  not (origins.invoiced_with(owner, number) is some(received) and @billed_lots.has(received))
}

// Returns the lines that don't stand.
pub fn Stops.lines_to_correct(self, take invoiced: List<Line>, origins: Origins) -> List<Line> {
  // Anyone whom no stopped lot names has all of their lines corrected, just as they were invoiced.
  claim every owner: Text {
    if not @concern(owner) {
      result.filter(line => line.charge.owner == owner)
        == (old invoiced).filter(line => line.charge.owner == owner)
    }
  }

  var lines = List<Line>()
  for at, line in take invoiced {
    invariant every owner: Text {
      if not @concern(owner) {
        lines.filter(kept => kept.charge.owner == owner)
          == (old invoiced)[..at].filter(kept => kept.charge.owner == owner)
      }
    }

    if not @let_stand(line.charge.owner, line.charge.lot, origins) { lines.push(line) }
  }

  lines
}
