import ./fixtures { lot_with, on, short_reason }
import ./legacy { Legacy }
import ./lot { Movement }

const period = Span { start: 0, end: 50 }

fn explained(movements: [Movement]) -> List<Text> {
  received = lot_with(movements)
  reconciled = explain(billing.bill_lot(received, period), Legacy.bill(received, period))
  reconciled.flat_map(reconciliation => reconciliation.figures.items).map(item => {
    detail = item.run.detail
    "{detail.party} {item.change.sack_days} {item.change.amount} {short_reason(detail.reason)}"
  })
}

test "a lot that's sold whole and collected soon is billed alike" {
  expect explained([on(10, "Farm", :sell("Ann"), 40), on(30, "Ann", :collect, 40)]).is_empty()
}

test "collected sacks come off the bill, at the rate that was charged for them" {
  expect explained([on(20, "Farm", :collect, 10)])
    == ["Farm -100 -120.00 collected", "Farm -200 -360.00 collected"]
}

test "a sale no longer resets the age" {
  expect explained([on(10, "Farm", :sell("Ann"), 40)]) == ["Ann 0 240.00 aged"]
}

test "resold sack-days move from one buyer to the next" {
  expect explained([on(0, "Farm", :sell("Ann"), 40), on(40, "Ann", :sell("Bob"), 5)])
    == ["Ann -50 -90.00 resold, to Bob", "Bob 50 90.00 resold, from Ann"]
}

test "sacks that were auctioned later go back to the producer until their own grace ends" {
  expect explained([on(0, "Farm", :sell("Ann"), 30), on(30, "Farm", :sell("Bob"), 10)]) == [
    "Farm 160 192.00 unsold, from Ann",
    "Farm 140 252.00 grace, from Ann",
    "Ann -160 -192.00 unsold, to Farm",
    "Ann -140 -252.00 grace, to Farm",
    "Ann -60 -108.00 bought, to Bob",
    "Bob 60 108.00 bought, from Ann",
  ]
}

test "an old bill that differs for no known reason is refused" {
  bill = billing.bill_lot(lot_with([]), Span { start: 0, end: 8 })
  right = OldCharge {
    party: "Farm",
    span: Span { start: 7, end: 8 },
    sacks: 40,
    rate: 1.20,
    amount: 48,
  }

  expect explain(bill, [right]).size == 1

  wrong_bills: List<List<OldCharge>> = [
    [],
    [right, right],
    [OldCharge { ..right, amount: 48.01 }],
    [OldCharge { ..right, sacks: 20, amount: 24 }],
    [OldCharge { ..right, span: Span { start: 6, end: 8 }, amount: 96 }],
  ]
  for wrong in wrong_bills {
    expect explain(bill, wrong) fails Unexplained { lot: "K1", party: "Farm" }
  }
}

test "a surcharge on a lot that was never sold isn't put down to a sale" {
  span = Span { start: 7, end: 8 }
  doubled = OldCharge { party: "Farm", span, sacks: 40, rate: 2.40, amount: 96 }
  expect explain(billing.bill_lot(lot_with([]), span), [doubled]) fails Unexplained {
    lot: "K1",
    party: "Farm",
  }
}

test "a day's rate is put down to the sale exactly when the sale accounts for it" {
  sold = each(0, 10, 45)
  day = each(0..50)
  cents = each(120, 180, 240)

  // With no grace period, a buyer's old rates begin on the day of the sale, with no free days.
  var received = lot_with([on(sold, "Farm", :sell("Ann"), 40)])
  received.tariff.grace_days = 0
  span = Span { start: day, end: day + 1 }
  party: Str = if day < sold { "Farm" } else { "Ann" }
  rate = tariff.Shillings.units(cents)
  charge = OldCharge { party, span, sacks: 40, rate, amount: rate * 40 }
  bill = billing.bill_lot(received, span)

  if day >= 7 and cents == (if day < 30 { 120 } else { 180 }) {
    expect explain(bill, [charge])[0].figures.items.is_empty()
  } else if day >= max(7, sold) and cents == (if day - sold < 30 { 120 } else { 180 }) {
    expect explain(bill, [charge])[0].figures.items.map(item => item.run.detail.reason)
      == [Reason.aged]
  } else {
    expect explain(bill, [charge]) fails Unexplained { .. }
  }
}

test "a rate that was right from the sale, but never rose, isn't put down to the sale" {
  span = Span { start: 30, end: 41 }
  bill = billing.bill_lot(lot_with([on(10, "Farm", :sell("Ann"), 40)]), span)
  frozen = OldCharge { party: "Ann", span, sacks: 40, rate: 1.20, amount: 528 }
  expect explain(bill, [frozen]) fails Unexplained { lot: "K1", party: "Ann" }
}
