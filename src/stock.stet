// Follows the sacks of one received lot through sales, divisions and collections.
import ./days { Day }
import ./history { History }
import ./lot { Movement, Receipt, Sacks, balance, gain, is_in_date_order, is_possible, is_sound }

// Sacks that have shared everything so far. A parcel has no arrival date of its own, so there's no
// age here for a sale or a division to reset.
pub data Parcel { sacks: Sacks, lot: History, owner: History, collected: Day? = none }

// Collected parcels are kept, since their rent is still due. Sacks are always taken from the front,
// so those that were auctioned first are the first to be resold, divided off or collected.
pub type Stock { pub readonly receipt: Receipt, pub readonly parcels: List<Parcel> }
  // No sack is made or lost.
  claim @parcels.sum(parcel => parcel.sacks) == @receipt.sacks

// A movement asked for more sacks than its owner held.
pub data Shortfall { movement: Movement, held: Int }

pub fn Stock.new(receipt: Receipt) -> Stock {
  claim result.receipt == receipt
  claim holding(result.parcels, receipt.lot, receipt.producer) == receipt.sacks
  claim every lot: Text, owner: Text {
    holding(result.parcels, lot, owner) == balance(receipt, [], lot, owner)
  }

  whole = Parcel {
    sacks: receipt.sacks,
    lot: History { original: receipt.lot },
    owner: History { original: receipt.producer },
  }

  Stock { receipt, parcels: [whole] }
}

fn Parcel.is_held(self, lot: Str, owner: Str) -> Bool {
  @collected is none and @lot.latest() == lot and @owner.latest() == owner
}

// An owner's remaining stock in a lot.
spec fn holding(parcels: [Parcel], lot: Str, owner: Str) -> Int {
  parcels.sum(parcel => if parcel.is_held(lot, owner) { parcel.sacks } else { 0 })
}

fn Parcel.undergo(edit self, movement: Movement) {
  match movement.action {
    :sell(buyer) => @owner.record(movement.day, buyer)
    :divide(new_lot) => @lot.record(movement.day, new_lot)
    :collect => @collected = movement.day
  }
}

pub fn Stock.apply(edit self, movement: Movement) {
  claim fails == (movement.sacks > holding(old @parcels, movement.lot, movement.owner))
  claim @receipt == old @receipt
  claim if succeeds {
    every lot: Text, owner: Text {
      holding(@parcels, lot, owner)
        == holding(old @parcels, lot, owner) + gain(movement, movement.sacks, lot, owner)
    }
  }

  held = @parcels.sum(parcel => if parcel.is_held(movement.lot, movement.owner) {
    parcel.sacks
  } else {
    0
  })

  if movement.sacks > held { fail Shortfall { movement, held } }

  var wanted: Int = movement.sacks
  while wanted > 0 {
    invariant every lot: Text, owner: Text {
      holding(@parcels, lot, owner)
        == holding(old @parcels, lot, owner) + gain(movement, movement.sacks - wanted, lot, owner)
    }

    at = @parcels.find_where(parcel => parcel.is_held(movement.lot, movement.owner))
      else panic("the owner holds enough sacks")
    if @parcels[at].sacks > wanted {
      rest = Parcel { ..@parcels[at], sacks: @parcels[at].sacks - wanted }
      @parcels[at].sacks = wanted
      @parcels.insert(at + 1, rest)
    }

    wanted -= @parcels[at].sacks
    @parcels[at].undergo(movement)
  }
}

pub fn Stock.after(receipt: Receipt, movements: [Movement]) -> Stock {
  proved require is_in_date_order(movements)

  claim succeeds == is_sound(receipt, movements)
  claim if succeeds { result.receipt == receipt }

  var stock = Stock.new(receipt)
  for at, movement in movements {
    invariant every lot: Text, owner: Text {
      holding(stock.parcels, lot, owner) == balance(receipt, movements[..at], lot, owner)
    }

    invariant every earlier in 0..at { is_possible(receipt, movements, earlier) }

    if movement.day < receipt.day { fail Shortfall { movement, held: 0 } }
    stock.apply(movement)
  }

  stock
}
