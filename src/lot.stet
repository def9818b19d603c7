// What the ledger records about a lot of tea.
import ./days { Day }
import ./tariff { Tariff }

pub type Sacks = Int where it >= 1, "must be at least 1"

pub data Receipt { day: Day, lot: Text, producer: Text, sacks: Sacks }

pub type Action = sell(buyer: Text) | divide(new_lot: Text) | collect

// An owner does something with some of their sacks in a lot. `line` is the ledger's.
pub data Movement { line: Int, day: Day, lot: Text, owner: Text, sacks: Sacks, action: Action }

// A lot as it was received. Its movements are in date order, and include those of every lot that
// was divided from it.
pub data Lot { receipt: Receipt, grade: Text, tariff: Tariff, movements: List<Movement> = [] }

// Returns everyone who is recorded as having owned some of the lot.
pub fn Lot.owners(self) -> Set<Text> {
  var owners = Set.of([@receipt.producer])
  for movement in @movements {
    _ = owners.add(movement.owner)
    if movement.action is :sell(buyer) { _ = owners.add(buyer) }
  }

  owners
}
