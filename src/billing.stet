// Bills each lot for a period, and sets aside those whose stock doesn't add up.
part proofs/billing

import ./days { Span }
import ./lot { Lot, balance_on, collected_by, is_in_date_order, is_sound, sold_by }
import ./rent { Terms, listed_for, listed_on }
import ./runs { Run }
import ./stock { Shortfall, Stock }
import ./tally { Unit }

// `lines` has every sack-day that the lot spent in storage during the period.
pub data Bill { lot: Lot, stock: Stock, lines: List<Run<Terms>> }

pub data StoppedLot { lot: Lot, shortfall: Shortfall }

pub fn StoppedLot.explanation(self) -> Text {
  movement = @shortfall.movement
  verb: Str = match movement.action {
    :sell(_) => "sells"
    :divide(_) => "divides off"
    :collect => "collects"
  }

  "Lot {@lot.receipt.lot} isn't billed: on line {movement.line}, {movement.owner} {verb} "
    + "{movement.sacks.with_noun("sack", "sacks")} of {movement.lot}, "
    + "but holds {@shortfall.held} on {days.date(movement.day)}."
}

pub data Billing { period: Span, bills: List<Bill> = [], stopped: List<StoppedLot> = [] }

// What some lines charge one party.
pub spec fn charged_to(lines: [Run<Terms>], party: Str, unit: Unit) -> Int {
  lines.sum(line => if line.detail.party == party {
    tally.cost(line, line.detail.rate, unit)
  } else {
    0
  })
}

// What a party owes for all of these lots. Both reports are proved to give this.
pub spec fn owed(bills: [Bill], party: Str, unit: Unit) -> Int {
  bills.sum(bill => charged_to(bill.lines, party, unit))
}

spec fn Bill.covers(self, period: Span, day: Int) -> Bool {
  max(@lot.receipt.day, period.start) <= day < period.end
}

// Each day lists the sacks that the ledger says had arrived and hadn't been collected, and no more.
pub spec fn Bill.has_each_sack_day(self, period: Span) -> Bool {
  every day: Int {
    listed_on(@lines, day)
      == if @covers(period, day) {
        @lot.receipt.sacks - collected_by(@lot.movements, day)
      } else {
        0
      }
  }
}

// Owners pay for the stock that the ledger gives them that day, except for sacks in their grace
// period. So no buyer ever pays for a sack that isn't theirs.
pub spec fn Bill.charges_owners(self, period: Span) -> Bool {
  producer = @lot.receipt.producer
  every day: Int, lot: Text, party: Text {
    if @covers(period, day) {
      listed = listed_for(@lines, day, lot, party)
      owned = balance_on(@lot.receipt, @lot.movements, day, lot, party)
      in_grace = sold_by(@lot.movements, producer, day - @lot.tariff.grace_days + 1, day)
      if party == producer {
        owned <= listed <= owned + in_grace
      } else {
        owned - in_grace <= listed <= owned
      }
    }
  }
}

// No buyer pays for more sacks than the producer had sold a whole grace period earlier.
pub spec fn Bill.gives_grace(self, period: Span) -> Bool {
  producer = @lot.receipt.producer
  every day: Int, lot: Text, party: Text {
    if @covers(period, day) and party != producer {
      listed_for(@lines, day, lot, party)
        <= sold_by(@lot.movements, producer, Int.min_value(), day - @lot.tariff.grace_days)
    }
  }
}

// Rules 1 to 4 of NOTES.md. The first two parts say exactly who pays, by way of the histories. The
// others say what mustn't happen to an owner, from the ledger's rows alone.
pub spec fn Bill.is_right(self, period: Span) -> Bool {
  stock.follows(@stock.parcels, @lot.receipt, @lot.movements)
    and rent.lists_each_day(@lines, @lot.receipt, @lot.tariff, @stock.parcels, period)
    and @has_each_sack_day(period)
    and @charges_owners(period)
    and @gives_grace(period)
}

pub fn bill_lot(received: Lot, period: Span) -> Bill {
  proved require is_in_date_order(received.movements)

  // A lot is billed exactly when every one of its movements was within its owner's stock.
  claim succeeds == is_sound(received.receipt, received.movements)
  claim if succeeds { result.lot == received and result.is_right(period) }

  followed = Stock.after(received.receipt, received.movements)
  lines = rent.lines(received.receipt, received.tariff, followed.parcels, period)
  bill = Bill { lot: received, stock: followed, lines }
  proof owners_are_charged(bill, period)
  bill
}

pub fn bill_lots(lots: [Lot], period: Span) -> Billing {
  proved require every received in lots { is_in_date_order(received.movements) }

  // Each sound lot is billed once, and each other lot is stopped, whatever lots are beside it.
  claim result.bills.map(bill => bill.lot)
    == lots.filter(lot => is_sound(lot.receipt, lot.movements))
  claim result.stopped.map(stopped => stopped.lot)
    == lots.filter(lot => not is_sound(lot.receipt, lot.movements))
  claim result.period == period and every bill in result.bills { bill.is_right(period) }

  var billing = Billing { period }
  for received in lots {
    bill = bill_lot(received, period) catch shortfall {
      billing.stopped.push(StoppedLot { lot: received, shortfall })
      continue
    }

    billing.bills.push(bill)
  }

  billing
}
