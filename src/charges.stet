// What an invoice charges or credits.
import ./days { Span }
import ./names
import ./rent { Terms }
import ./runs { Run }
import ./tally { Tally, Unit }
import ./tariff { Rate }

pub data Charge { owner: Text, lot: Text, rate: Rate }

// `sacks` is negative for a credit.
pub data Line { span: Span, sacks: Int, charge: Charge } where span.start < span.end, sacks != 0

// Returns none for free days.
pub fn line_for(run: Run<Terms>) -> Line? {
  charge = Charge { owner: run.detail.party, lot: run.detail.lot, rate: try run.detail.rate }
  Line { span: run.span, sacks: run.sacks, charge }
}

// What a line comes to, with no limit on its size.
pub spec fn Line.cost(self, unit: Unit) -> Int {
  count = @sacks * (@span.end - @span.start)
  match unit {
    :sack_days => count
    :cents => count * @charge.rate.units
  }
}

pub fn Line.total(self) -> Tally {
  claim if succeeds {
    every unit: Unit { result.counted_in(unit) == @cost(unit) }
  }

  tally.priced(@sacks, @span, @charge.rate)
}

// How many sacks some lines charge on a day, less those that they credit.
pub spec fn net_sacks(lines: [Line], day: Int, charge: Charge) -> Int {
  lines.sum(line => if line.span.start <= day < line.span.end and line.charge == charge {
    line.sacks
  } else {
    0
  })
}

// For each charge, how much the number of sacks changes on each day. A sum can pass Int's range on
// its way to a difference that fits.
type Changes = Map<Charge, Map<Int, i128>>

spec fn level(changes: [MapEntry<Int, i128>], day: Int) -> Int {
  changes.sum(change => if change.key <= day { change.value } else { 0 })
}

spec fn level_of(by_charge: Changes, day: Int, charge: Charge) -> Int {
  if by_charge.get(charge) is some(changes) { level(changes.entry_list(), day) } else { 0 }
}

fn add_line(edit changes: Map<Int, i128>, span: Span, sacks: i128) {
  require span.start < span.end
  claim every day: Int {
    level(changes.entry_list(), day)
      == level((old changes).entry_list(), day)
        + if span.start <= day < span.end { sacks } else { 0 }
  }

  changes.get_or_insert(span.start, 0) += sacks
  changes.get_or_insert(span.end, 0) -= sacks
}

fn changes_between(due: [Line], invoiced: [Line]) -> Changes {
  claim every day: Int, charge: Charge {
    level_of(result, day, charge) == net_sacks(due, day, charge) - net_sacks(invoiced, day, charge)
  }

  var by_charge: Changes = Map()
  for at, line in due {
    invariant every day: Int, charge: Charge {
      level_of(by_charge, day, charge) == net_sacks(due[..at], day, charge)
    }

    add_line(edit by_charge.get_or_insert(line.charge, Map()), line.span, line.sacks)
  }

  for at, line in invoiced {
    invariant every day: Int, charge: Charge {
      level_of(by_charge, day, charge)
        == net_sacks(due, day, charge) - net_sacks(invoiced[..at], day, charge)
    }

    add_line(edit by_charge.get_or_insert(line.charge, Map()), line.span, -i128(line.sacks))
  }

  by_charge
}

// Adds a line for each stretch of days between two changes, unless it has no sacks.
fn push_lines(edit lines: List<Line>, charge: Charge, changes: Map<Int, i128>) {
  proved require level(changes.entry_list(), Int.max_value()) == 0

  claim every day: Int, other: Charge {
    net_sacks(lines, day, other)
      == net_sacks(old lines, day, other)
        + if other == charge { level(changes.entry_list(), day) } else { 0 }
  }

  var in_order = changes.entry_list(), start = 0, sacks: i128 = 0
  in_order.sort_by_int(change => change.key)
  for at, change in in_order {
    invariant sacks == level(in_order[..at], Int.max_value())
    invariant every day: Int, other: Charge {
      net_sacks(lines, day, other) + (if other == charge and start <= day { sacks } else { 0 })
        == net_sacks(old lines, day, other)
          + if other == charge { level(in_order[..at], day) } else { 0 }
    }

    if change.value == 0 { continue }
    if sacks != 0 {
      lines.push(Line { span: Span { start, end: change.key }, sacks: Int(sacks), charge })
    }

    start = change.key
    sacks += change.value
  }
}

// Returns the lines that take what was invoiced to what's due, day by day. A new one only begins
// where the difference changes. They're sorted by lot, first day and rate.
pub fn corrections(due: [Line], invoiced: [Line]) -> List<Line> {
  claim every day: Int, charge: Charge {
    net_sacks(invoiced, day, charge) + net_sacks(result, day, charge) == net_sacks(due, day, charge)
  }

  // Nobody is credited for more than they were invoiced.
  claim if due.all(line => line.sacks > 0) {
    every day: Int, charge: Charge {
      net_sacks(result, day, charge) >= 0 - net_sacks(invoiced, day, charge)
    }
  }

  by_charge = changes_between(due, invoiced)
  var lines = List<Line>()
  for charge, changes in by_charge {
    invariant every day: Int, other: Charge {
      net_sacks(lines, day, other)
        == if _rest.has(other) { 0 } else { level_of(by_charge, day, other) }
    }

    push_lines(edit lines, charge, changes)
  }

  lines.sort_by(line => (names.sort_key(line.charge.lot), line.span.start, line.charge.rate))
  lines
}
