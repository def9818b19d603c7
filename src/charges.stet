// What an invoice charges or credits.
import ./days { Span }
import ./names
import ./rent { Terms }
import ./runs { Run }
import ./tally { Tally }
import ./tariff { Rate }

pub data Charge { owner: Text, lot: Text, rate: Rate }

// `sacks` is negative for a credit.
pub data Line { span: Span, sacks: Int, charge: Charge } where span.start < span.end, sacks != 0

// Returns none for free days.
pub fn line_for(run: Run<Terms>) -> Line? {
  charge = Charge { owner: run.detail.party, lot: run.detail.lot, rate: try run.detail.rate }
  Line { span: run.span, sacks: run.sacks, charge }
}

pub fn Line.total(self) -> Tally { tally.priced(@sacks, @span, @charge.rate) }

// For each charge, how much the number of sacks changes on each day. A sum can pass Int's range on
// its way to a difference that fits.
type Changes = Map<Charge, Map<Int, i128>>

fn add_line(edit changes: Map<Int, i128>, span: Span, sacks: i128) {
  changes.get_or_insert(span.start, 0) += sacks
  changes.get_or_insert(span.end, 0) -= sacks
}

// Adds a line for each stretch of days between two changes, unless it has no sacks.
fn push_lines(edit lines: List<Line>, charge: Charge, changes: Map<Int, i128>) {
  var in_order = changes.entry_list(), start = 0, sacks: i128 = 0
  in_order.sort_by_int(change => change.key)
  for change in in_order {
    if change.value == 0 { continue }
    if sacks != 0 {
      lines.push(Line { span: Span { start, end: change.key }, sacks: Int(sacks), charge })
    }

    start = change.key
    sacks += change.value
  }
}

// Returns the lines that take what was invoiced to what's due, day by day. A new one only begins
// where the difference changes. They're sorted by lot, first day and rate.
pub fn corrections(due: [Line], invoiced: [Line]) -> List<Line> {
  var by_charge: Changes = Map()
  for line in due {
    add_line(edit by_charge.get_or_insert(line.charge, Map()), line.span, line.sacks)
  }

  for line in invoiced {
    add_line(edit by_charge.get_or_insert(line.charge, Map()), line.span, -i128(line.sacks))
  }

  var lines = List<Line>()
  for charge, changes in by_charge { push_lines(edit lines, charge, changes) }
  lines.sort_by(line => (names.sort_key(line.charge.lot), line.span.start, line.charge.rate))
  lines
}
