// Reads the warehouse's ledger, and gathers its rows into the lots that were received.
import ./entries { read_entries }
import ./lot { Lot, Movement, is_in_date_order }
import ./rows { invalid }
import ./tariff { Tariff }

pub type Ledger { pub readonly lots: List<Lot> }
  claim every received in @lots { is_in_date_order(received.movements) }

// Maps each lot number to the position of the received lot that it descends from. This ends,
// because no number is created twice.
fn lot_positions(lots: [Lot], movements: [Movement]) -> Map<Text, Int> {
  var parts = Map<Text, List<Text>>(), positions = Map<Text, Int>()
  for movement in movements {
    if movement.action is :divide(new_lot) { parts.get_or_insert(movement.lot, []).push(new_lot) }
  }

  for position, received in lots {
    var waiting: List<Text> = [received.receipt.lot]
    while waiting.pop() is some(number) {
      if parts.get(number) is some(divided) { waiting.extend(divided) }
      positions[number] = position
    }
  }

  positions
}

// Gives each movement to the received lot that its own lot descends from.
fn gathered(take lots: List<Lot>, take movements: List<Movement>) -> List<Lot> {
  proved require every received in lots { received.movements.is_empty() }

  claim if succeeds {
    result.map(received => received.receipt) == (old lots).map(received => received.receipt)
  }

  claim if succeeds {
    every received in result { is_in_date_order(received.movements) }
  }

  // No row is lost or counted twice.
  claim if succeeds {
    every movement: Movement {
      result.sum(received => received.movements.count_of(movement))
        == (old movements).count_of(movement)
    }
  }

  // The sort is stable, so the rows for one day stay in the file's order.
  movements.sort_by_int(movement => movement.day)
  positions = lot_positions(lots, movements)
  for at, movement in movements {
    invariant every received in lots {
      if received.movements.last() is some(last) { at > 0 and last.day <= movements[at - 1].day }
    }

    invariant every other: Movement {
      lots.sum(received => received.movements.count_of(other)) == movements[..at].count_of(other)
    }

    // A mistyped number means that some other lot is missing a row, and there's no telling which.
    position = positions.get(movement.lot)
      else fail invalid(movement.line, "lot {movement.lot} was never received or divided off")
    lots[position].movements.push(movement)
  }

  lots
}

pub fn read(text: Str, tariffs: Map<Text, Tariff>) -> Ledger {
  (lots, movements) = read_entries(text, tariffs)
  Ledger { lots: gathered(lots, movements) }
}
