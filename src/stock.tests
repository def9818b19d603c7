import ./fixtures { on, stock_after }
import ./lot { Action }

fn Stock.summary(self) -> List<Text> {
  @parcels.map(parcel => {
    place = if parcel.collected is some(day) { "left on {day}" } else { "here" }
    "{parcel.sacks} {parcel.lot.latest()} {parcel.owner.latest()} {place}"
  })
}

test "a lot is sold, divided, resold and collected in stages" {
  stock = stock_after([
    on(10, "Farm", :sell("Ann"), 30),
    on(11, "Ann", :divide("K1-A"), 12),
    on(12, "Ann", :sell("Bob"), 12, "K1-A"),
    on(13, "Bob", :collect, 5, "K1-A"),
  ])
  expect stock.summary()
    == ["5 K1-A Bob left on 13", "7 K1-A Bob here", "18 K1 Ann here", "10 K1 Farm here"]
}

test "the sacks that were auctioned first leave first" {
  stock = stock_after([
    on(10, "Farm", :sell("Ann"), 10),
    on(20, "Farm", :sell("Ann"), 30),
    on(21, "Ann", :collect, 15),
  ])
  expect stock.summary() == ["10 K1 Ann left on 21", "5 K1 Ann left on 21", "25 K1 Ann here"]
  expect stock.parcels.map(parcel => Int(parcel.owner.changes[0].day)) == [10, 20, 20]
}

test "an owner can move all that they have left, and not one sack more" {
  action: Action = each(Action.collect, Action.sell("Bob"), Action.divide("K1-A"))
  before: List<Movement> = [on(10, "Farm", :sell("Ann"), 10), on(11, "Ann", :collect, 4)]
  _ = stock_after(before + [on(12, "Ann", action, 6)])
  expect stock_after(before + [on(12, "Ann", action, 7)]) fails Shortfall { held: 6, .. }
}

test "sacks that were sold or divided off are no longer there to collect" {
  action: Action = each(Action.sell("Ann"), Action.divide("K1-A"))
  expect stock_after([on(10, "Farm", action, 40), on(11, "Farm", :collect, 1)]) fails Shortfall {
    held: 0,
    ..,
  }
}

test "nobody holds a lot before it arrives" {
  expect stock_after([on(-1, "Farm", :collect, 1)]) fails Shortfall { held: 0, .. }
}
