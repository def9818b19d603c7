// What an invoice charges or credits.
import ./days { Span }
import ./rent { Terms }
import ./runs { Run }
import ./tally { Tally }
import ./tariff { Rate }

pub data Charge { owner: Text, lot: Text, rate: Rate }

// `sacks` is negative for a credit.
pub data Line { span: Span, sacks: Int, charge: Charge } where span.start < span.end, sacks != 0

// Returns none for free days.
pub fn line_for(run: Run<Terms>) -> Line? {
  charge = Charge { owner: run.detail.party, lot: run.detail.lot, rate: try run.detail.rate }
  Line { span: run.span, sacks: run.sacks, charge }
}

pub fn Line.total(self) -> Tally { tally.priced(@sacks, @span, @charge.rate) }
