// Calls the old Python module, legacy/godown.py. The glue in legacy.py answers the port.
import glue
import ./days { Span }
import ./lot { Lot, Sacks }
import ./tally { TotalTooLarge }
import ./tariff { Rate, Shillings, Tariff }

// A line of an old bill.
pub data OldCharge { party: Text, span: Span, sacks: Sacks, rate: Rate, amount: Shillings }
  where span.start < span.end

pub port Legacy {
  // Returns the tariff for each grade.
  tariffs() readonly -> Map<Text, Tariff> fails glue.LibraryError | TotalTooLarge

  // Returns what the old billing charges for a lot during a period.
  bill(lot: Lot, period: Span) readonly -> List<OldCharge> fails glue.LibraryError | TotalTooLarge
}
