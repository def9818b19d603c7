part of rent

// merge keeps the sacks for each set of terms, so it keeps them for each day, party and rate.
proof fn merging_keeps_terms(
  stays: [Run<Terms>],
  merged: [Run<Terms>],
  receipt: Receipt,
  tariff: Tariff,
) {
  require every day: Int, terms: Terms {
    runs.sacks_with(merged, day, terms) == runs.sacks_with(stays, day, terms)
  }

  require every run in stays { has_right_rate(receipt, tariff, run) }

  claim every day: Int { listed_on(merged, day) == listed_on(stays, day) } by {
    runs.same_sacks_where(merged, stays, day, _ => true)
  }

  claim every day: Int, lot: Text, party: Text {
    listed_for(merged, day, lot, party) == listed_for(stays, day, lot, party)
  } by {
    runs.same_sacks_where(merged, stays, day, terms => terms.lot == lot and terms.party == party)
  }

  claim every run in merged { has_right_rate(receipt, tariff, run) }
}

// Only sacks in their grace period fall to someone other than their owner.
pub proof fn only_grace_shifts_rent(
  receipt: Receipt,
  tariff: Tariff,
  parcels: [Parcel],
  day: Boundary,
  lot: Str,
  party: Str,
) {
  require every parcel in parcels { parcel.came_from(receipt.producer) }

  spec gap = falling_to(receipt, tariff, parcels, day, lot, party)
    - stock.holding_on(parcels, day, lot, party)
  spec in_grace = stock.auctioned(parcels, day - tariff.grace_days + 1, day)
  claim 0 - in_grace <= gap <= in_grace
}
