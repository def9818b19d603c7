// What an invoice charges or credits.
import ./days { Span }
import ./names
import ./rent { Terms }
import ./runs { Run }
import ./sweep { Sweep }
import ./tally { Tally, Unit }
import ./tariff { Rate }

pub data Charge { owner: Text, lot: Text, rate: Rate }

// `sacks` is negative for a credit.
pub data Line { span: Span, sacks: Int, charge: Charge } where span.start < span.end, sacks != 0

// Returns none for free days.
pub fn line_for(run: Run<Terms>) -> Line? {
  charge = Charge { owner: run.detail.party, lot: run.detail.lot, rate: try run.detail.rate }
  Line { span: run.span, sacks: run.sacks, charge }
}

// What a line comes to, with no limit on its size.
pub spec fn Line.cost(self, unit: Unit) -> Int {
  count = @sacks * (@span.end - @span.start)
  match unit {
    :sack_days => count
    :cents => count * @charge.rate.units
  }
}

pub fn Line.total(self) -> Tally {
  claim if succeeds {
    every unit: Unit { result.counted_in(unit) == @cost(unit) }
  }

  tally.priced(@sacks, @span, @charge.rate)
}

// How many sacks some lines charge on a day, less those that they credit.
pub spec fn net_sacks(lines: [Line], day: Int, charge: Charge) -> Int {
  lines.sum(line => if line.span.start <= day < line.span.end and line.charge == charge {
    line.sacks
  } else {
    0
  })
}

// Returns the lines that take what was invoiced to what's due, day by day. A new one only begins
// where the difference changes. They're sorted by lot, first day and rate.
pub fn corrections(due: [Line], invoiced: [Line]) -> List<Line> {
  claim every day: Int, charge: Charge {
    net_sacks(invoiced, day, charge) + net_sacks(result, day, charge) == net_sacks(due, day, charge)
  }

  // Nobody is credited for more than they were invoiced.
  claim if due.all(line => line.sacks > 0) {
    every day: Int, charge: Charge {
      net_sacks(result, day, charge) >= 0 - net_sacks(invoiced, day, charge)
    }
  }

  var differences = Sweep<Charge>()
  for at, line in due {
    invariant every day: Int, charge: Charge {
      differences.sacks_on(day, charge) == net_sacks(due[..at], day, charge)
    }

    differences.add(line.span, line.sacks, line.charge)
  }

  for at, line in invoiced {
    invariant every day: Int, charge: Charge {
      differences.sacks_on(day, charge)
        == net_sacks(due, day, charge) - net_sacks(invoiced[..at], day, charge)
    }

    differences.add(line.span, -i128(line.sacks), line.charge)
  }

  var lines = differences.stretches().map(stretch => {
    Line { span: stretch.span, sacks: stretch.sacks, charge: stretch.detail }
  })

  lines.sort_by(line => (names.sort_key(line.charge.lot), line.span.start, line.charge.rate))
  lines
}
