// Works out one run's invoices from the book and the ledger.
import time
import ./billing { Billing, Stopped }
import ./book { Book }
import ./charges
import ./days { Span }
import ./draft { Draft, Item }
import ./ledger { Ledger }
import ./names
import ./tariff { Tariff }

pub data Prepared { drafts: List<Draft>, stopped: List<Stopped> }

// These are the statements' charged lines, in the statements' order.
fn new_items(billed: Billing) -> List<Item> {
  billed.bills.flat_map(bill => bill.lines.filter_map(run => {
    Item { line: try charges.line_for(run), basis: run.detail.basis }
  }))
}

fn by_owner(items: [Item], through: time.Date) -> List<Draft> {
  grouped = items.group_by(item => item.line.charge.owner)
  names.in_order(grouped.keys()).map(owner => Draft { owner, through, items: grouped[owner] })
}

// Records in the book that its days are covered up to `through`, but issues nothing.
pub fn prepare(
  edit kept: Book,
  entries: Ledger,
  card: Map<Text, Tariff>,
  through: time.Date,
) -> Prepared {
  new_days = Span { start: kept.coverage.span().end, end: through.day_number() + 1 }
  billed = billing.bill_lots(entries.lots, new_days)
  kept.cover(new_days.end, card)
  Prepared { drafts: by_owner(new_items(billed), through), stopped: billed.stopped }
}
