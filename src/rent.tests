import ./fixtures { leaf_tariff, on, stock_after }
import ./lot { Movement }

// Describes the stay of the lot's first parcel.
fn first_stay(movements: [Movement], period: Span = Span { start: -5, end: 50 }) -> List<Text> {
  stock = stock_after(movements)
  stay(stock.receipt, leaf_tariff, stock.parcels[0], period).map(run => {
    rate = run.detail.rate?.text() else "free"
    "{run.span.start}..{run.span.end} {run.detail.lot} {run.detail.party} {run.detail.basis.name} {rate}"
  })
}

test "rent passes to the buyer after the grace period, and ends at collection" {
  expect first_stay([on(10, "Farm", :sell("Ann"), 40), on(35, "Ann", :collect, 5)]) == [
    "0..7 K1 Farm unsold free",
    "7..10 K1 Farm unsold 1.20",
    "10..24 K1 Farm grace 1.20",
    "24..30 K1 Ann bought 1.20",
    "30..35 K1 Ann bought 1.80",
  ]
}

test "a divided and resold lot keeps its age, and gets no more free days or grace" {
  movements: List<Movement> = [
    on(0, "Farm", :sell("Ann"), 40),
    on(27, "Ann", :divide("K1-A"), 10),
    on(28, "Ann", :sell("Bob"), 10, "K1-A"),
  ]
  expect first_stay(movements, Span { start: 20, end: 50 }) == [
    "20..27 K1 Ann bought 1.20",
    "27..28 K1-A Ann bought 1.20",
    "28..30 K1-A Bob resold 1.20",
    "30..50 K1-A Bob resold 1.80",
  ]
}

test "a buyer who resells within the grace period pays nothing" {
  expect first_stay([on(7, "Farm", :sell("Ann"), 40), on(20, "Ann", :sell("Bob"), 40)]) == [
    "0..7 K1 Farm unsold free",
    "7..20 K1 Farm grace 1.20",
    "20..21 K1 Farm grace 1.20",
    "21..30 K1 Bob resold 1.20",
    "30..50 K1 Bob resold 1.80",
  ]
}

test "tea that leaves on the day it came, or comes after the period, has no days" {
  expect first_stay([on(0, "Farm", :collect, 40)]).is_empty()
  expect first_stay([], Span { start: -9, end: 0 }).is_empty()
}
