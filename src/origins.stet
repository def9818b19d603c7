// Which received lot an invoiced lot number belongs to. The book has to remember that, because a
// division's rows may later be removed, or mended to divide another lot.
import ./billing { Bill }
import ./charges { Line }
import ./names { Names }

// One owner's invoiced lines for one lot number.
pub data Account { owner: Text, lot: Text }

pub type Origins {
  // The received lot that each number was last billed with, even in a run that passed over its
  // owners. An entry changes when its number is billed with another lot, and never ends.
  pub readonly billed_with: Map<Text, Text>,

  // The received lot that an account was invoiced with, if its number has moved since. An entry
  // begins with the first such move. It ends with the first invoice to its owner that could correct
  // the account, which is any invoice unless a stop leaves the account standing.
  pub readonly moved_from: Map<Account, Text>,
}

pub fn Origins.new(
  take billed_with: Map<Text, Text>,
  take moved_from: Map<Account, Text>,
) -> Origins {
  Origins { billed_with, moved_from }
}

// Returns the received lot that an owner's lines for a number were invoiced as part of.
pub fn Origins.invoiced_with(self, owner: Str, number: Str) -> read Text? {
  @moved_from.get(Account { owner, lot: number }) else @billed_with.get(number)
}

// Returns the same origins, with each name spelled as it is in this run.
pub fn Origins.respelled(self, edit owners: Names, edit numbers: Names) -> Origins {
  billed_with = @billed_with.map((number, received) => (numbers.add(number), numbers.add(received)))
  moved_from = @moved_from.map((account, received) => {
    respelled = Account { owner: owners.add(account.owner), lot: numbers.add(account.lot) }
    (respelled, numbers.add(received))
  })

  Origins { billed_with: Map.of_pairs(billed_with), moved_from: Map.of_pairs(moved_from) }
}

// Records the lot that each number is billed with in this run. `invoiced` is every line in the
// book.
pub fn Origins.record_bills(edit self, bills: [Bill], invoiced: [Line]) {
  var lots_left = Map<Text, Text>()
  for bill in bills {
    received = bill.lot.receipt.lot
    for number in bill.lot.numbers() {
      edit origin = @billed_with.get_or_insert(number, received)
      if origin != received { lots_left[number] = replace(edit origin, received) }
    }
  }

  for line in invoiced {
    left = lots_left.get(line.charge.lot) else continue
    _ = @moved_from.get_or_insert(Account { owner: line.charge.owner, lot: line.charge.lot }, left)
  }
}

// Records that these owners are invoiced in this run, which ends the moves of their accounts that
// don't stand.
pub fn Origins.record_invoices(edit self, owners: Set<Text>, stands: fn(Account, Origins) -> Bool) {
  var moves = copy @moved_from
  moves.retain((account, _) => not owners.has(account.owner) or stands(account, self))
  @moved_from = moves
}
