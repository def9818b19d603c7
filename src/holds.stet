// Nothing is due for a stopped lot, but that's no reason to credit it. This decides which of the
// invoiced lines stand as they are.
import ./billing { Billing }
import ./book { Account }
import ./charges { Charge, Line }
import ./names { Names }

// One of a stopped lot's numbers as its rows spell it, and the owners that they name.
data Stop { number: Text, owners: Frozen<Set<Text>> }

// `billed` has the numbers of the received lots that aren't stopped. The last two fields are the
// book's, brought up to date by this run.
pub type Holds {
  stops: Map<Text, Stop>,
  billed: Set<Text>,
  origins: Map<Text, Text>,
  moved_from: Map<Account, Text>,
}

spec fn Holds.concerns(self, owner: Str) -> Bool {
  any _, stop in @stops { stop.owners.has(owner) }
}

pub fn Holds.new(
  billed: Billing,
  take origins: Map<Text, Text>,
  take moved_from: Map<Account, Text>,
  edit numbers: Names,
) -> Holds {
  claim every owner: Text {
    if result.concerns(owner) {
      billed.stopped.any(stopped => stopped.lot.has_row_for(owner))
    }
  }

  var stops = Map<Text, Stop>()
  for stopped in billed.stopped {
    owners = Frozen.of(stopped.lot.owners())
    for number in stopped.lot.numbers() { stops[numbers.add(number)] = Stop { number, owners } }
  }

  Holds {
    stops,
    billed: Set.of(billed.bills.map(bill => bill.lot.receipt.lot)),
    origins,
    moved_from,
  }
}

// The ledger can't say which lot an old number meant, so a stop only counts for those it names.
fn Holds.stop_for(self, owner: Str, number: Str) -> read Stop? {
  stop = try @stops.get(number)
  if stop.owners.has(owner) { stop } else { none }
}

// A number is stopped along with the lot that it was last billed with, even if its rows are gone.
fn Holds.is_stopped(self, owner: Str, number: Str) -> Bool {
  @stop_for(owner, number) is not none
    or (@origins.get(number) is some(origin) and @stop_for(owner, origin) is not none)
}

// A lot that's billed has all of its sacks charged, so what was invoiced as part of it can't stand
// as well.
fn Holds.is_held(self, owner: Str, number: Str) -> Bool {
  if not @is_stopped(owner, number) { return false }
  invoiced_with = @moved_from.get(Account { owner, lot: number }) else @origins.get(number)
  not (invoiced_with is some(received) and @billed.has(received))
}

// Returns the lines that don't stand. Any that a stopped lot has given up take its spelling.
pub fn Holds.to_correct(self, take invoiced: List<Line>) -> List<Line> {
  // Anyone whom no stopped lot names has all of their lines corrected, just as they were invoiced.
  claim every owner: Text {
    if not @concerns(owner) {
      result.filter(line => line.charge.owner == owner)
        == (old invoiced).filter(line => line.charge.owner == owner)
    }
  }

  var lines = List<Line>()
  for at, line in take invoiced {
    invariant every owner: Text {
      if not @concerns(owner) {
        lines.filter(kept => kept.charge.owner == owner)
          == (old invoiced)[..at].filter(kept => kept.charge.owner == owner)
      }
    }

    if @is_held(line.charge.owner, line.charge.lot) { continue }
    if @stop_for(line.charge.owner, line.charge.lot) is some(stop) {
      lines.push(Line { ..line, charge: Charge { ..line.charge, lot: stop.number } })
    } else {
      lines.push(line)
    }
  }

  lines
}

// Returns what remains of `moved_from` once these owners are invoiced. That brings each of their
// accounts into line with the ledger, unless it's held.
pub fn Holds.moves_left(self, invoiced_owners: Set<Text>) -> Map<Account, Text> {
  var left = copy @moved_from
  left.retain((account, _) => {
    not invoiced_owners.has(account.owner) or @is_held(account.owner, account.lot)
  })

  left
}
