// Values that several modules' tests share.
import ./days { Day }
import ./differences { Reason }
import ./lot { Action, Lot, Movement, Receipt, Sacks }
import ./stock { Stock }
import ./tariff { Band, Tariff }

pub const leaf_tariff = Tariff {
  free_days: 7,
  grace_days: 14,
  bands: [Band { from_age: 0, rate: 1.20 }, Band { from_age: 30, rate: 1.80 }],
}

pub fn on(day: Day, owner: Str, action: Action, sacks: Sacks, lot: Str = "K1") -> Movement {
  Movement { line: 0, day, lot, owner, sacks, action }
}

// Farm delivers 40 sacks as lot K1 on day 0, and then these movements happen.
pub fn lot_with(movements: [Movement]) -> Lot {
  receipt = Receipt { day: 0, lot: "K1", producer: "Farm", sacks: 40 }
  Lot { receipt, grade: "BP1", tariff: leaf_tariff, movements }
}

pub fn stock_after(movements: [Movement]) -> Stock { Stock.after(lot_with([]).receipt, movements) }

pub fn short_reason(reason: Reason) -> Text {
  match reason {
    :collected => "collected"
    :aged => "aged"
    :moved_to(party, basis) => "{basis.name}, to {party}"
    :moved_from(party, basis) => "{basis.name}, from {party}"
  }
}
