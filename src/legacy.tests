// These tests call the real Python, and record how the old billing behaves, faults included.
import ./fixtures { lot_with, on }
import ./lot { Movement }

fn old_bill(movements: [Movement], period: Span = Span { start: 0, end: 50 }) -> List<Text> {
  Legacy.bill(lot_with(movements), period).map(charge => {
    "{charge.party} {charge.span.start}..{charge.span.end}: {charge.sacks} at {charge.rate} = {charge.amount}"
  })
}

test "a whole lot is billed until its last sack leaves, even from a part" {
  movements: List<Movement> = [
    on(1, "Farm", :divide("K1-A"), 1),
    on(8, "Farm", :collect, 39),
    on(32, "Farm", :collect, 1, "K1-A"),
  ]
  expect old_bill(movements)
    == ["Farm 7..30: 40 at 1.20 = 1104.00", "Farm 30..32: 40 at 1.80 = 144.00"]
}

test "the first buyer of any of a lot pays for all of it, at rates counted from the sale" {
  expect old_bill([on(10, "Farm", :sell("Zed"), 1), on(10, "Farm", :sell("Ann"), 39)]) == [
    "Farm 7..24: 40 at 1.20 = 816.00",
    "Zed 24..40: 40 at 1.20 = 768.00",
    "Zed 40..50: 40 at 1.80 = 720.00",
  ]
}

test "only the period is billed, without the free days" {
  expect old_bill([], Span { start: 60, end: 61 }) == ["Farm 60..61: 40 at 2.70 = 108.00"]
  expect old_bill([], Span { start: 0, end: 7 }).is_empty()
}

test "an exception in the old module is a failure" {
  unknown = Lot { ..lot_with([]), grade: "XX" }
  expect Legacy.bill(unknown, Span { start: 0, end: 50 }) fails glue.LibraryError { .. }
}

test "an old bill that's too large to count is a failure" {
  var huge = lot_with([])
  huge.receipt.sacks = Int.max_value()
  expect Legacy.bill(huge, Span { start: 0, end: 50 }) fails TotalTooLarge {}
}
