import ./billing
import ./days { Span }
import ./fixtures { line_of, lot_with, on }

// Bills D1 as a division of this lot, when Ann has been invoiced for D1 and Bob hasn't.
fn Origins.bill_d1_with(edit self, number: Text) {
  var received = lot_with([on(1, "Farm", :divide("D1"), 4, number)])
  received.receipt.lot = number
  var invoiced = line_of(7, 9, 4)
  invoiced.charge.lot = "D1"
  @record_bills(billing.bill_lots([received], Span { start: 0, end: 9 }).bills, [invoiced])
}

fn moved_twice() -> Origins {
  var origins = Origins(Map(), Map())
  for number in ["K1", "K2", "K3"] { origins.bill_d1_with(number) }
  origins
}

test "an account stays with the lot that it was invoiced with, however often its number moves" {
  origins = moved_twice()
  expect origins.billed_with.get("D1") == "K3"
  expect origins.invoiced_with("Ann", "D1") == "K1"
  expect origins.invoiced_with("Bob", "D1") == "K3"
}

test "a move ends with its own owner's invoice, unless the account stands" {
  (owner, stands, expected) = each(("Ann", false, "K3"), ("Ann", true, "K1"), ("Bob", false, "K1"))
  var origins = moved_twice()
  origins.record_invoices(Set.of(["{owner}"]), (_, _) => stands)
  expect origins.invoiced_with("Ann", "D1") == expected
}
