// Finds the day that a report begins on when there's no --from.
import ./days { Day }
import ./ledger { Ledger }
import ./lot { Lot, is_sound }
import ./stock

spec fn has_billed_row_on(ledger: Ledger, day: Int) -> Bool {
  ledger.lots.any(
    received => is_sound(received.receipt, received.movements) and received.has_row_on(day)
  )
}

// Returns the day of the earliest row, or none if there are no rows. A stopped lot's dates may be
// what's wrong with it, so they count only if there's nothing to bill.
pub fn first_day(ledger: Ledger) -> Day? {
  claim (result is none) == ledger.lots.is_empty()

  // No row of a billed lot is earlier than this day, and no stopped lot makes it earlier.
  claim every day: Int {
    if has_billed_row_on(ledger, day) and result is some(first) {
      first <= day and has_billed_row_on(ledger, first)
    }
  }

  billable = ledger.lots.filter(received => stock.adds_up(received.receipt, received.movements))
  prove every day: Int {
    has_billed_row_on(ledger, day) == billable.any(received => received.has_row_on(day))
  }

  if billable.is_empty() { earliest_day(ledger.lots) } else { earliest_day(billable) }
}

fn earliest_day(lots: [Lot]) -> Day? {
  claim (result is none) == lots.is_empty()
  claim if result is some(first) {
    lots.any(received => received.has_row_on(first)) and every received in lots, day: Int {
      if received.has_row_on(day) { first <= day }
    }
  }

  dated = lots.flat_map(
    received => received.movements.map(movement => movement.day) + [received.receipt.day]
  )

  dated.min()
}
