import ./fixtures { lot_with, on }
import ./lot { Action }

const period = Span { start: 7, end: 20 }

test "the bill falls with each partial collection" {
  bill = bill_lot(lot_with([on(10, "Farm", :collect, 15), on(12, "Farm", :collect, 20)]), period)
  expect bill.lines.map(run => "{run.span.start}..{run.span.end}: {run.sacks}")
    == ["7..10: 40", "10..12: 25", "12..20: 5"]
}

test "too large a collection from a part stops its whole lot, whatever its date, and no other" {
  collection = on(each(5, 10, 99), "Farm", :collect, 11, "K1-A")
  faulty = lot_with([on(1, "Farm", :divide("K1-A"), 10), collection])
  sound = lot_with([])
  billing = bill_lots([faulty, sound], period)
  expect billing.bills == [bill_lot(sound, period)]
  expect billing.stopped
    == [StoppedLot { lot: faulty, shortfall: Shortfall { movement: collection, held: 10 } }]
}

test "a stopped lot's explanation says what its row tried to do" {
  (action, verb) = each((Action.sell("Ann"), "sells"), (Action.divide("K1-A"), "divides off"))
  billing = bill_lots([lot_with([on(1, "Farm", action, 41)])], period)
  expect billing.stopped[0].explanation()
    == "Lot K1 isn't billed: on line 0, Farm {verb} 41 sacks of K1, but holds 40 on 1970-01-02."
}
