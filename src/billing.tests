import ./fixtures { bill_as_in, each_sack_day, lot_with, on }
import ./lot { Action }
import ./model { Draw, Model, Position, Wait }

const period = Span { start: 7, end: 20 }

test "the bill falls with each partial collection" {
  bill = bill_lot(lot_with([on(10, "Farm", :collect, 15), on(12, "Farm", :collect, 20)]), period)
  expect bill.lines.map(run => "{run.span.start}..{run.span.end}: {run.sacks}")
    == ["7..10: 40", "10..12: 25", "12..20: 5"]
}

test "too large a collection from a part stops its whole lot, whatever its date, and no other" {
  collection = on(each(5, 10, 99), "Farm", :collect, 11, "K1-A")
  faulty = lot_with([on(1, "Farm", :divide("K1-A"), 10), collection])
  sound = lot_with([])
  billing = bill_lots([faulty, sound], period)
  expect billing.bills == [bill_lot(sound, period)]
  expect billing.stopped
    == [StoppedLot { lot: faulty, shortfall: Shortfall { movement: collection, held: 10 } }]
}

test "a stopped lot's explanation says what its row tried to do" {
  (action, verb) = each((Action.sell("Ann"), "sells"), (Action.divide("K1-A"), "divides off"))
  billing = bill_lots([lot_with([on(1, "Farm", action, 41)])], period)
  expect billing.stopped[0].explanation()
    == "Lot K1 isn't billed: on line 0, Farm {verb} 41 sacks of K1, but holds 40 on 1970-01-02."
}

test "each sack-day is billed as in the model" (draw: Draw) {
  expected = Model(draw.season())
  billed = bill_as_in(expected)
  stored = expected.sound_lots().flat_map(lot => lot.stored)
  listed = each_sack_day(billed.bills.flat_map(bill => bill.lines), terms => {
    "{terms.lot} {terms.party} {terms.rate?.units else 0} {terms.basis.name}"
  })

  expect listed
    == stored
      .map(sack => "{sack.day} {sack.lot} {sack.payer.name} {sack.cents} {sack.basis}")
      .sorted()
}

test "collecting one sack too many stops its lot, and no other" (
  draw: Draw,
  sack: Position,
  late: Wait,
) {
  var faulty = draw.season()
  before_step = min(late, faulty.deliveries[0].steps.size)
  faulty.deliveries[0].mistake = :too_many(before_step, sack, :collect)
  expected = Model(faulty)
  billed = bill_as_in(expected)
  expect billed.bills.map(bill => bill.lot.receipt.lot).sorted()
    == expected.sound_lots().map(lot => lot.number)
  expect billed.stopped
      .map(stopped => "{stopped.lot.receipt.lot} {stopped.shortfall.held}")
      .sorted()
    == expected.stopped_lots().map(lot => "{lot.number} {lot.fault?.held else -1}")
  expect billed.stopped.any(stopped => stopped.lot.receipt.lot == "K0")
}
