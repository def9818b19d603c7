// How owners and lot numbers are spelled in a run of `invoice`, so that the book's lines match the
// ledger's.
import ./billing { Bill }
import ./book { Book }
import ./charges { Charge, Line }
import ./lot { Lot }
import ./names { Names }
import ./stops { Stops }

// A name keeps the spelling that it was first added with, so the ledger's go in first.
pub data Spellings { owners: Names = Names.new(), numbers: Names = Names.new() }

pub fn Spellings.new(lots: [Lot], bills: [Bill]) -> Spellings {
  var spellings = Spellings {}
  for received in lots {
    for owner in received.owners() { _ = spellings.owners.add(owner) }
  }

  // A stopped lot mustn't respell a number for an owner whom it doesn't name.
  for bill in bills {
    for number in bill.lot.numbers() { _ = spellings.numbers.add(number) }
  }

  spellings
}

// Returns every line in the book. It starts with the latest invoice, so a name that the ledger no
// longer has is spelled as it was last invoiced.
pub fn Spellings.invoiced_lines(edit self, kept: Book) -> List<Line> {
  var lines = List<Line>()
  for invoice in reverse kept.invoices {
    for line in invoice.lines {
      owner = @owners.add(line.charge.owner)
      number = @numbers.add(line.charge.lot)
      lines.push(Line { ..line, charge: Charge { owner, lot: number, rate: line.charge.rate } })
    }
  }

  lines
}

// For the owners that a stopped lot does name, its numbers are spelled as in its rows.
pub fn as_in_stopped_rows(take lines: List<Line>, stops: Stops) -> List<Line> {
  // Nobody else's lines change.
  claim every owner: Text {
    if not stops.concern(owner) {
      result.filter(line => line.charge.owner == owner)
        == (old lines).filter(line => line.charge.owner == owner)
    }
  }

  for edit line in lines {
    if stops.number_for(line.charge.owner, line.charge.lot) is some(typed) {
      line.charge.lot = typed
    }
  }

  lines
}
