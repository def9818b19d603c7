// Works out one run's invoices from the book and the ledger.
import time
import ./billing { Billing, StoppedLot }
import ./book { Book }
import ./charges { Line }
import ./coverage { Coverage }
import ./days { Span }
import ./draft { Draft, Item }
import ./ledger { Ledger }
import ./names
import ./rent
import ./spellings { Spellings, as_in_stopped_rows }
import ./stops { Stops }
import ./tally { Unit }
import ./tariff { Tariff }

pub data Prepared { drafts: List<Draft>, stopped: List<StoppedLot> }

// Returns what the billed lots should have been charged before the new days, on each day's own
// card.
fn due_lines(billed: Billing, covered: Coverage) -> List<Line> {
  old_days = Span { start: covered.span().start, end: billed.period.start }
  var lines = List<Line>()
  for bill in billed.bills {
    for part in covered.tariffs(bill.lot.typed_grade) {
      span = part.span.overlap(old_days) else continue
      listed = rent.lines(bill.lot.receipt, part.tariff, bill.stock.parcels, span)
      lines.append(listed.filter_map(run => charges.line_for(run)))
    }
  }

  lines
}

// These are the statements' charged lines, in the statements' order.
fn new_items(billed: Billing) -> List<Item> {
  billed.bills.flat_map(bill => bill.lines.filter_map(run => {
    Item { line: try charges.line_for(run), basis: run.detail.basis }
  }))
}

fn by_owner(items: [Item], through: time.Date) -> List<Draft> {
  // Each item is on its owner's draft, and on nobody else's.
  claim every unnumbered in result {
    unnumbered.items == items.filter(item => item.line.charge.owner == unnumbered.owner)
  }

  claim every item in items {
    result.map(unnumbered => unnumbered.owner).count_of(item.line.charge.owner) == 1
  }

  grouped = items.group_by(item => item.line.charge.owner)
  owners = names.in_order(grouped.keys())
  prove every owner: Text {
    if grouped.has(owner) { grouped.keys().count_of(owner) == 1 }
  }

  drafts = owners.map(owner => Draft { owner, through, items: grouped[owner] })
  prove drafts.map(unnumbered => unnumbered.owner) == owners
  drafts
}

// Lines that are passed over never enter the book, so a later run finds them as corrections.
fn to_issue(take drafts: List<Draft>, has_one_card: Bool) -> List<Draft> {
  // The drafts that aren't passed over stay as they were, and in order.
  claim if succeeds {
    result == (old drafts).filter(unnumbered => {
      unnumbered.cost(:cents) != 0 or (has_one_card and unnumbered.cost(:sack_days) != 0)
    })
  }

  // No rent or credit is put off. With one rate card, no sack-day is either.
  claim if succeeds {
    every unnumbered in old drafts, unit: Unit {
      if has_one_card or unit == :cents { result.has(unnumbered) or unnumbered.cost(unit) == 0 }
    }
  }

  var wanted = List<Draft>()
  for unnumbered in take drafts {
    if not unnumbered.is_passed_over(has_one_card) { wanted.push(unnumbered) }
  }

  wanted
}

// Records in the book that its days are covered up to `through`, but issues nothing.
pub fn prepare(
  edit kept: Book,
  ledger: Ledger,
  card: Map<Text, Tariff>,
  through: time.Date,
) -> Prepared {
  claim kept.invoices == (old kept).invoices

  new_days = Span { start: kept.coverage.span().end, end: through.day_number() + 1 }
  billed = billing.bill_lots(ledger.lots, new_days)

  // This comes first, since a grade may be on no card but this run's.
  kept.cover(new_days.end, card)

  var spellings = Spellings(ledger.lots, billed.bills)
  invoiced = spellings.invoiced_lines(kept)
  var origins = kept.origins().respelled(edit spellings.owners, edit spellings.numbers)
  origins.record_bills(billed.bills, invoiced)
  stops = Stops(billed, edit spellings.numbers)

  to_correct = as_in_stopped_rows(stops.lines_to_correct(invoiced, origins), stops)
  corrections = charges.corrections(due_lines(billed, kept.coverage), to_correct)
  items = corrections.map(line => Item { line }) + new_items(billed)
  drafts = to_issue(by_owner(items, through), kept.coverage.has_one_card())

  owners = Set.of(drafts.map(unnumbered => unnumbered.owner))
  origins.record_invoices(
    owners,
    (account, known) => stops.let_stand(account.owner, account.lot, known),
  )
  kept.remember(origins)
  Prepared { drafts, stopped: billed.stopped }
}
