// Follows the sacks of one received lot through sales, divisions and collections.
import ./days { Day }
import ./history { History }
import ./lot {
  Movement, Receipt, Sacks, balance, balance_on, collected_by, gain, is_in_date_order, is_possible,
  is_sound, sold_by,
}

// Sacks that have shared everything so far. A parcel has no arrival date of its own, so there's no
// age here for a sale or a division to reset.
pub data Parcel { sacks: Sacks, lot: History, owner: History, collected: Day? = none }

// Collected parcels are kept, since their rent is still due. Sacks are always taken from the front,
// so those that were auctioned first are the first to be resold, divided off or collected.
pub type Stock { pub readonly receipt: Receipt, pub readonly parcels: List<Parcel> }
  // No sack is made or lost.
  claim @parcels.sum(parcel => parcel.sacks) == @receipt.sacks
  claim every parcel in @parcels { parcel.came_from(@receipt.producer) }

// A movement asked for more sacks than its owner held.
pub data Shortfall { movement: Movement, held: Int }

pub fn Stock.new(receipt: Receipt) -> Stock {
  claim result.receipt == receipt
  claim every lot: Text, owner: Text {
    holding(result.parcels, lot, owner) == balance(receipt, [], lot, owner)
  }

  whole = Parcel {
    sacks: receipt.sacks,
    lot: History { original: receipt.lot },
    owner: History { original: receipt.producer },
  }

  Stock { receipt, parcels: [whole] }
}

fn Parcel.is_held(self, lot: Str, owner: Str) -> Bool {
  @collected is none and @lot.latest() == lot and @owner.latest() == owner
}

// An owner's remaining stock in a lot.
spec fn holding(parcels: [Parcel], lot: Str, owner: Str) -> Int {
  parcels.sum(parcel => if parcel.is_held(lot, owner) { parcel.sacks } else { 0 })
}

pub spec fn Parcel.has_left_by(self, day: Int) -> Bool {
  @collected is some(collected) and collected <= day
}

pub spec fn Parcel.was_held(self, day: Int, lot: Str, owner: Str) -> Bool {
  not @has_left_by(day) and @lot.on(day) == lot and @owner.on(day) == owner
}

// It was the producer's until its first sale.
pub spec fn Parcel.came_from(self, producer: Str) -> Bool {
  @owner.original == producer and every sale in @owner.changes { @owner.changes[0].day <= sale.day }
}

// A sack's first sale is its auction.
pub spec fn Parcel.was_auctioned(self, first: Int, last: Int) -> Bool {
  @owner.changes.first() is some(auction) and first <= auction.day <= last
}

// Nothing that has happened to it is dated later than this day.
spec fn Parcel.is_settled_by(self, day: Int) -> Bool {
  @lot.is_settled_by(day)
    and @owner.is_settled_by(day)
    and (@collected is none or @has_left_by(day))
}

pub spec fn holding_on(parcels: [Parcel], day: Int, lot: Str, owner: Str) -> Int {
  parcels.sum(parcel => if parcel.was_held(day, lot, owner) { parcel.sacks } else { 0 })
}

pub spec fn left_by(parcels: [Parcel], day: Int) -> Int {
  parcels.sum(parcel => if parcel.has_left_by(day) { parcel.sacks } else { 0 })
}

pub spec fn auctioned(parcels: [Parcel], first: Int, last: Int) -> Int {
  parcels.sum(parcel => if parcel.was_auctioned(first, last) { parcel.sacks } else { 0 })
}

// The parcels' histories have the ledger's dates.
pub spec fn follows(parcels: [Parcel], receipt: Receipt, movements: [Movement]) -> Bool {
  every day: Int, lot: Text, owner: Text {
    holding_on(parcels, day, lot, owner) == balance_on(receipt, movements, day, lot, owner)
  }
    and every day: Int { left_by(parcels, day) == collected_by(movements, day) }
    // It's fewer if the producer sold some sacks that they had bought back.
    and every first: Int, last: Int {
      auctioned(parcels, first, last) <= sold_by(movements, receipt.producer, first, last)
    }
}

// From `before` to `after`, this many sacks underwent the movement, on its date.
spec fn is_dated(
  before: [Parcel],
  after: [Parcel],
  movement: Movement,
  sacks: Int,
  producer: Str,
) -> Bool {
  every day: Int, lot: Text, owner: Text {
    holding_on(after, day, lot, owner)
      == holding_on(before, day, lot, owner)
        + if movement.day <= day { gain(movement, sacks, lot, owner) } else { 0 }
  }
    and every day: Int {
      left_by(after, day)
        == left_by(before, day)
          + if movement.action is :collect and movement.day <= day { sacks } else { 0 }
    }
    and every first: Int, last: Int {
      auctioned(after, first, last)
        <= auctioned(before, first, last)
          + if movement.is_sale_by(producer, first, last) { sacks } else { 0 }
    }
}

fn Parcel.undergo(edit self, movement: Movement) {
  proved require @is_held(movement.lot, movement.owner) and @is_settled_by(movement.day)

  claim @is_settled_by(movement.day)
  claim every day: Int, lot: Text, owner: Text {
    (if @was_held(day, lot, owner) { @sacks } else { 0 })
      == (if (old self).was_held(day, lot, owner) { @sacks } else { 0 })
        + if movement.day <= day { gain(movement, @sacks, lot, owner) } else { 0 }
  }

  match movement.action {
    :sell(buyer) => @owner.record(movement.day, buyer)
    :divide(new_lot) => @lot.record(movement.day, new_lot)
    :collect => @collected = movement.day
  }
}

// Moves the first parcel that the owner holds, or as much of it as is wanted. Returns how many
// sacks that was.
fn move_first(
  edit parcels: List<Parcel>,
  movement: Movement,
  wanted: Sacks,
  producer: ProofOnly<Text>,
) -> Sacks {
  proved require every parcel in parcels {
    parcel.is_settled_by(movement.day) and parcel.came_from(producer)
  }

  claim every parcel in parcels {
    parcel.is_settled_by(movement.day) and parcel.came_from(producer)
  }

  claim result <= wanted
  claim parcels.sum(parcel => parcel.sacks) == (old parcels).sum(parcel => parcel.sacks)
  claim is_dated(old parcels, parcels, movement, result, producer)
  claim every lot: Text, owner: Text {
    holding(parcels, lot, owner)
      == holding(old parcels, lot, owner) + gain(movement, result, lot, owner)
  }

  at = parcels.find_where(parcel => parcel.is_held(movement.lot, movement.owner))
    else panic("the owner holds enough sacks")
  if parcels[at].sacks > wanted {
    rest = Parcel { ..parcels[at], sacks: parcels[at].sacks - wanted }
    parcels[at].sacks = wanted
    parcels.insert(at + 1, rest)
  }

  // Splitting a parcel changes no count.
  prove every day: Int, lot: Text, owner: Text {
    holding_on(parcels, day, lot, owner) == holding_on(old parcels, day, lot, owner)
  }

  prove every day: Int { left_by(parcels, day) == left_by(old parcels, day) }
  prove every first: Int, last: Int {
    auctioned(parcels, first, last) == auctioned(old parcels, first, last)
  }

  parcels[at].undergo(movement)
  parcels[at].sacks
}

pub fn Stock.apply(edit self, movement: Movement) {
  proved require every parcel in @parcels { parcel.is_settled_by(movement.day) }

  claim every parcel in @parcels { parcel.is_settled_by(movement.day) }
  claim if succeeds {
    is_dated(old @parcels, @parcels, movement, movement.sacks, @receipt.producer)
  }

  claim fails == (movement.sacks > holding(old @parcels, movement.lot, movement.owner))
  claim @receipt == old @receipt
  claim if succeeds {
    every lot: Text, owner: Text {
      holding(@parcels, lot, owner)
        == holding(old @parcels, lot, owner) + gain(movement, movement.sacks, lot, owner)
    }
  }

  held = @parcels.sum(parcel => if parcel.is_held(movement.lot, movement.owner) {
    parcel.sacks
  } else {
    0
  })

  if movement.sacks > held { fail Shortfall { movement, held } }

  var wanted: Int = movement.sacks
  while wanted > 0 {
    invariant is_dated(old @parcels, @parcels, movement, movement.sacks - wanted, @receipt.producer)
    invariant every lot: Text, owner: Text {
      holding(@parcels, lot, owner)
        == holding(old @parcels, lot, owner) + gain(movement, movement.sacks - wanted, lot, owner)
    }

    wanted -= move_first(edit @parcels, movement, wanted, proof_only(@receipt.producer))
  }
}

pub fn Stock.after(receipt: Receipt, movements: [Movement]) -> Stock {
  proved require is_in_date_order(movements)

  claim succeeds == is_sound(receipt, movements)
  claim if succeeds { result.receipt == receipt }
  claim if succeeds { follows(result.parcels, receipt, movements) }

  var stock = Stock.new(receipt)
  for at, movement in movements {
    invariant every lot: Text, owner: Text {
      holding(stock.parcels, lot, owner) == balance(receipt, movements[..at], lot, owner)
    }

    invariant follows(stock.parcels, receipt, movements[..at])

    // The movements are in date order, so the next one never goes back in time.
    invariant if movements.get(at) is some(next) {
      every parcel in stock.parcels { parcel.is_settled_by(next.day) }
    }

    // So a lot that gets to the end is sound.
    invariant every earlier in 0..at { is_possible(receipt, movements, earlier) }

    if movement.day < receipt.day { fail Shortfall { movement, held: 0 } }
    stock.apply(movement)
  }

  stock
}

// Returns false for a lot that has to be stopped.
pub fn adds_up(receipt: Receipt, movements: [Movement]) -> Bool {
  proved require is_in_date_order(movements)

  claim result == is_sound(receipt, movements)

  _ = Stock.after(receipt, movements) catch Shortfall(_) { return false }
  true
}
