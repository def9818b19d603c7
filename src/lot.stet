// What the ledger records about a lot of tea.
import ./days { Day }
import ./tariff { Tariff }

pub type Sacks = Int where it >= 1, "must be at least 1"

pub data Receipt { day: Day, lot: Text, producer: Text, sacks: Sacks }

pub type Action = sell(buyer: Text) | divide(new_lot: Text) | collect

// An owner does something with some of their sacks in a lot. `line` is the ledger's.
pub data Movement { line: Int, day: Day, lot: Text, owner: Text, sacks: Sacks, action: Action }

// A lot as it was received. Its movements are in date order, and include those of every lot that
// was divided from it. `grade` is as today's rate card spells it, but on an earlier card
// `typed_grade` may match a different one.
pub data Lot {
  receipt: Receipt,
  grade: Text,
  typed_grade: Text,
  tariff: Tariff,
  movements: List<Movement> = [],
}

// Returns everyone who is recorded as having owned some of the lot.
pub fn Lot.owners(self) -> Set<Text> {
  claim every owner: Text { result.has(owner) == @has_row_for(owner) }

  var owners = Set.of([@receipt.producer])
  for movement in @movements {
    _ = owners.add(movement.owner)
    if movement.action is :sell(buyer) { _ = owners.add(buyer) }
  }

  owners
}

// Returns its own number, and those of all the lots that came from it.
pub fn Lot.numbers(self) -> List<Text> {
  var numbers: List<Text> = [@receipt.lot]
  for movement in @movements {
    if movement.action is :divide(new_lot) { numbers.push(new_lot) }
  }

  numbers
}

// The rest of this file says what a ledger's rows add up to, for claims to set the code beside.

pub spec fn is_in_date_order(movements: [Movement]) -> Bool {
  every at in 1..movements.size { movements[at - 1].day <= movements[at].day }
}

pub spec fn Lot.has_row_on(self, day: Int) -> Bool {
  @receipt.day == day or @movements.any(movement => movement.day == day)
}

pub spec fn Lot.has_row_for(self, owner: Str) -> Bool {
  @receipt.producer == owner or @movements.any(movement => {
    movement.owner == owner or (movement.action is :sell(buyer) and buyer == owner)
  })
}

// How moving this many sacks should change an owner's stock in a lot.
pub spec fn gain(movement: Movement, sacks: Int, lot: Str, owner: Str) -> Int {
  is_source = lot == movement.lot and owner == movement.owner
  is_destination = match movement.action {
    :sell(buyer) => lot == movement.lot and owner == buyer
    :divide(new_lot) => lot == new_lot and owner == movement.owner
    :collect => false
  }

  (if is_destination { sacks } else { 0 }) - (if is_source { sacks } else { 0 })
}

// An owner's stock in a lot after these movements.
pub spec fn balance(receipt: Receipt, movements: [Movement], lot: Str, owner: Str) -> Int {
  received: Int = if lot == receipt.lot and owner == receipt.producer { receipt.sacks } else { 0 }
  received + movements.sum(movement => gain(movement, movement.sacks, lot, owner))
}

// The tea had arrived, and the earlier movements left the owner enough of it for the one at `at`.
pub spec fn is_possible(receipt: Receipt, movements: [Movement], at: Int) -> Bool {
  0 <= at < movements.size
    and receipt.day <= movements[at].day
    and movements[at].sacks
      <= balance(receipt, movements[..at], movements[at].lot, movements[at].owner)
}

pub spec fn is_sound(receipt: Receipt, movements: [Movement]) -> Bool {
  every at in 0..movements.size { is_possible(receipt, movements, at) }
}

// An owner's stock in a lot at the close of a day, if the tea has arrived by then.
pub spec fn balance_on(
  receipt: Receipt,
  movements: [Movement],
  day: Int,
  lot: Str,
  owner: Str,
) -> Int {
  balance(receipt, [], lot, owner) + movements.sum(movement => if movement.day <= day {
    gain(movement, movement.sacks, lot, owner)
  } else {
    0
  })
}

// How many sacks have left by the close of a day.
pub spec fn collected_by(movements: [Movement], day: Int) -> Int {
  movements.sum(movement => if movement.action is :collect and movement.day <= day {
    movement.sacks
  } else {
    0
  })
}

pub spec fn Movement.is_sale_by(self, seller: Str, first: Int, last: Int) -> Bool {
  @action is :sell(_) and @owner == seller and first <= @day <= last
}

// How many sacks an owner sold from the day `first` through the day `last`.
pub spec fn sold_by(movements: [Movement], seller: Str, first: Int, last: Int) -> Int {
  movements.sum(movement => if movement.is_sale_by(seller, first, last) {
    movement.sacks
  } else {
    0
  })
}
