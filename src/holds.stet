// Nothing is due for a stopped lot, but that's no reason to credit it. This decides which of the
// invoiced lines stand as they are.
import ./billing { Billing }
import ./charges { Line }
import ./names { Names }

// What a stopped lot's rows say of one of its numbers.
data Stop { owners: Frozen<Set<Text>> }

// `origins` is the book's, brought up to date by this run.
pub type Holds { stops: Map<Text, Stop>, origins: Map<Text, Text> }

pub fn Holds.new(billed: Billing, take origins: Map<Text, Text>, edit numbers: Names) -> Holds {
  var stops = Map<Text, Stop>()
  for stopped in billed.stopped {
    owners = Frozen.of(stopped.lot.owners())
    for number in stopped.lot.numbers() { stops[numbers.add(number)] = Stop { owners } }
  }

  Holds { stops, origins }
}

// The ledger can't say which lot an old number meant, so a stop only counts for those it names.
fn Holds.stop_for(self, owner: Str, number: Str) -> read Stop? {
  stop = try @stops.get(number)
  if stop.owners.has(owner) { stop } else { none }
}

// A number is stopped along with the lot that it was last billed with, even if its rows are gone.
fn Holds.is_held(self, owner: Str, number: Str) -> Bool {
  @stop_for(owner, number) is not none
    or (@origins.get(number) is some(origin) and @stop_for(owner, origin) is not none)
}

// Returns the lines that don't stand.
pub fn Holds.to_correct(self, take invoiced: List<Line>) -> List<Line> {
  invoiced.retain(line => not @is_held(line.charge.owner, line.charge.lot))
  invoiced
}
