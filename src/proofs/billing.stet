part of billing

// The lines follow the histories, and the histories follow the ledger.
proof fn owners_are_charged(bill: Bill, period: Span) {
  spec receipt = bill.lot.receipt
  spec parcels = bill.stock.parcels

  require bill.stock.receipt == receipt, stock.follows(parcels, receipt, bill.lot.movements)
  require rent.lists_each_day(bill.lines, receipt, bill.lot.tariff, parcels, period)

  claim bill.charges_owners(period)

  prove every day: Int, lot: Text, party: Text {
    if bill.covers(period, day) {
      gap = listed_for(bill.lines, day, lot, party) - stock.holding_on(parcels, day, lot, party)
      gap.abs() <= stock.auctioned(parcels, day - bill.lot.tariff.grace_days + 1, day)
    }
  } by {
    rent.only_grace_shifts_rent(receipt, bill.lot.tariff, parcels, day, lot, party)
  }
}
