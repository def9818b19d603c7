// Bills each lot for a period, and sets aside those whose stock doesn't add up.
import ./days { Span }
import ./lot { Lot, is_in_date_order, is_sound }
import ./rent { Terms }
import ./runs { Run }
import ./stock { Shortfall, Stock }

// `lines` has every sack-day that the lot spent in storage during the period.
pub data Bill { lot: Lot, stock: Stock, lines: List<Run<Terms>> }

pub data Stopped { lot: Lot, shortfall: Shortfall }

pub fn Stopped.explanation(self) -> Text {
  movement = @shortfall.movement
  verb: Str = match movement.action {
    :sell(_) => "sells"
    :divide(_) => "divides off"
    :collect => "collects"
  }

  "Lot {@lot.receipt.lot} isn't billed: on line {movement.line}, {movement.owner} {verb} "
    + "{movement.sacks.with_noun("sack", "sacks")} of {movement.lot}, "
    + "but holds {@shortfall.held} on {days.date(movement.day)}."
}

pub data Billing { period: Span, bills: List<Bill> = [], stopped: List<Stopped> = [] }

pub fn bill_lot(received: Lot, period: Span) -> Bill {
  proved require is_in_date_order(received.movements)

  // A lot is only billed if every one of its movements was within its owner's stock.
  claim if succeeds { Stock.apply.calls.size == received.movements.size }
  claim if succeeds { Stock.apply never failed }
  claim succeeds == is_sound(received.receipt, received.movements)
  claim if succeeds { result.lot == received }

  followed = Stock.after(received.receipt, received.movements)
  lines = rent.lines(received.receipt, received.tariff, followed.parcels, period)
  Bill { lot: received, stock: followed, lines }
}

pub fn bill_lots(lots: [Lot], period: Span) -> Billing {
  proved require every received in lots { is_in_date_order(received.movements) }

  claim result.bills.size + result.stopped.size == lots.size

  // Each sound lot is billed once, and each other lot is stopped, whatever lots are beside it.
  claim result.bills.map(bill => bill.lot)
    == lots.filter(lot => is_sound(lot.receipt, lot.movements))
  claim result.stopped.map(stopped => stopped.lot)
    == lots.filter(lot => not is_sound(lot.receipt, lot.movements))

  var billing = Billing { period }
  for received in lots {
    bill = bill_lot(received, period) catch shortfall {
      billing.stopped.push(Stopped { lot: received, shortfall })
      continue
    }

    billing.bills.push(bill)
  }

  billing
}
