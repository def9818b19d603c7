// Prints what producers and buyers owe under the old billing and the new, and why those differ.
import unicode
import ./billing { Billing, owed }
import ./differences {
  Reconciliation, Figures, PricedDifference, adds_up, new_bill_among, new_bill_in, old_bill_among,
  old_bill_in,
}
import ./legacy { Legacy }
import ./names
import ./tally { Tally, Unit }

// Someone who produced one lot and bought another is among both the producers and the buyers.
pub type Comparison {
  pub readonly producers: Map<Text, Figures> = Map(),
  pub readonly buyers: Map<Text, Figures> = Map(),
}
  // An owner's old bill plus their differences is their new bill, however many lots they have.
  claim every _, figures in @producers { adds_up(figures) }
  claim every _, figures in @buyers { adds_up(figures) }

spec fn Comparison.old_bill(self, owner: Str, unit: Unit) -> Int {
  old_bill_in(@producers, owner, unit) + old_bill_in(@buyers, owner, unit)
}

spec fn Comparison.new_bill(self, owner: Str, unit: Unit) -> Int {
  new_bill_in(@producers, owner, unit) + new_bill_in(@buyers, owner, unit)
}

// Asks the old module for its bill for each lot that was billed, and sets that beside the new one.
pub fn compare(billed: Billing) -> Comparison {
  // An owner's new bills in their two roles come to what's due on their statement.
  claim if succeeds {
    every owner: Text, unit: Unit {
      result.new_bill(owner, unit) == owed(billed.bills, owner, unit)
    }
  }

  // Their old bills come to what the old module answered, when it was asked about the same lots.
  claim if succeeds {
    Legacy.bill.calls.map(call => call.args.lot) == billed.bills.map(bill => bill.lot)
  }

  claim before Legacy.bill(_, period) { period == billed.period }
  claim if succeeds {
    every owner: Text, unit: Unit {
      result.old_bill(owner, unit)
        == Legacy.bill.calls.sum(call => if call.result is some(charges) {
          differences.charged_before(charges, owner, unit)
        } else {
          0
        })
    }
  }

  var comparison = Comparison {}
  for bill in billed.bills {
    reconciled = differences.explain(bill, Legacy.bill(bill.lot, billed.period))
    comparison.add_lot(reconciled, bill.lot.receipt.producer)
  }

  comparison
}

fn Comparison.add_lot(edit self, reconciled: [Reconciliation], producer: Str) {
  claim if succeeds {
    every owner: Text, unit: Unit {
      @old_bill(owner, unit)
          == (old self).old_bill(owner, unit) + old_bill_among(reconciled, owner, unit)
        and @new_bill(owner, unit)
          == (old self).new_bill(owner, unit) + new_bill_among(reconciled, owner, unit)
    }
  }

  for at, reconciliation in reconciled {
    invariant every owner: Text, unit: Unit {
      @old_bill(owner, unit)
          == (old self).old_bill(owner, unit) + old_bill_among(reconciled[..at], owner, unit)
        and @new_bill(owner, unit)
          == (old self).new_bill(owner, unit) + new_bill_among(reconciled[..at], owner, unit)
    }

    edit side = if reconciliation.party == producer { @producers } else { @buyers }
    side.get_or_insert(reconciliation.party, Figures {}).add(reconciliation.figures)
  }
}

fn cells(total: Tally) -> List<Text> {
  [total.sack_days.with_commas(), total.amount.text().with_commas()]
}

fn signed_cells(change: Tally) -> List<Text> {
  var shown = cells(change)
  if change.sack_days > 0 { shown[0].insert(0, "+") }
  if change.amount > 0 { shown[1].insert(0, "+") }
  shown
}

data Totals { old_bill: Tally, new_bill: Tally, change: Tally }

fn totals(members: [Figures]) -> Totals {
  proved require every figures in members { adds_up(figures) }

  // A row of the summary adds up its owners' bills, and its change is all their listed differences.
  claim if succeeds {
    every unit: Unit {
      result.old_bill.counted_in(unit) == members.sum(figures => figures.old_bill.counted_in(unit))
        and result.new_bill.counted_in(unit)
          == members.sum(figures => figures.new_bill.counted_in(unit))
        and result.change.counted_in(unit)
          == members.sum(figures => figures.items.sum(item => item.change.counted_in(unit)))
    }
  }

  var old_bill = Tally {}, new_bill = Tally {}
  for at, member in members {
    invariant every unit: Unit {
      old_bill.counted_in(unit) == members[..at].sum(figures => figures.old_bill.counted_in(unit))
        and new_bill.counted_in(unit)
          == members[..at].sum(figures => figures.new_bill.counted_in(unit))
        and new_bill.counted_in(unit) - old_bill.counted_in(unit)
          == members[..at].sum(figures => figures.items.sum(item => item.change.counted_in(unit)))
    }

    old_bill = old_bill.plus(member.old_bill)
    new_bill = new_bill.plus(member.new_bill)
  }

  Totals { old_bill, new_bill, change: new_bill.minus(old_bill) }
}

fn summary_row(title: Str, members: [Figures]) -> List<Text> {
  proved require every figures in members { adds_up(figures) }

  total = totals(members)
  ["{title}"] + cells(total.old_bill) + cells(total.new_bill) + signed_cells(total.change)
}

fn side_rows(title: Str, side: Map<Text, Figures>) -> List<List<Text>> {
  proved require every _, figures in side { adds_up(figures) }

  [summary_row(title, side.values())]
    + names.in_order(side.keys()).map(owner => summary_row("  {owner}", [side[owner]]))
}

fn Comparison.summary(self) -> Text {
  var rows: List<List<Text>> = [
    ["", "Old", "Old", "New", "New", "Change in", "Change"],
    ["", "sack-days", "rent", "sack-days", "rent", "sack-days", "in rent"],
  ]
  rows.append(side_rows("Producers", @producers))
  rows.append(side_rows("Buyers", @buyers))
  rows.push(summary_row("Everyone", @producers.values() + @buyers.values()))
  unicode.format_table(rows, [:left, :right, :right, :right, :right, :right, :right])
}

fn reason(item: PricedDifference) -> Text {
  match item.run.detail.reason {
    :collected => "already collected"
    :moved_to(party, basis) => "{basis.text}, now charged to {party}"
    :moved_from(party, basis) => "{basis.text}, was charged to {party}"
    :aged => {
      count = tally.sack_days(item.run.sacks, item.run.span)
      "{count.with_noun("sack-day", "sack-days")} aged from arrival, not from the sale"
    }
  }
}

fn item_row(item: PricedDifference) -> List<Text> {
  run = item.run
  facts: List<Text> = [
    run.detail.lot,
    run.span.first_date().text(),
    run.span.last_date().text(),
    run.sacks.with_commas(),
    run.detail.old_rate?.text() else "-",
    run.detail.new_rate?.text() else "-",
  ]

  facts + signed_cells(item.change) + [reason(item)]
}

fn bill_row(title: Str, total: Tally) -> List<Text> {
  label: List<Text> = [title, "", "", "", "", ""]
  label + cells(total)
}

// Leads from an owner's old bill to their new one.
fn itemize(figures: Figures) -> Text {
  proved require adds_up(figures)

  var rows: List<List<Text>> = [
    ["Lot", "From", "Through", "Sacks", "Old rate", "New rate", "Sack-days", "Rent", "Reason"],
    bill_row("Old bill", figures.old_bill),
  ]
  for item in figures.items { rows.push(item_row(item)) }
  rows.push(bill_row("New bill", figures.new_bill))
  unicode.format_table(rows, [:left, :left, :left, :right, :right, :right, :right, :right])
}

fn explanations(role: Str, side: Map<Text, Figures>) -> Text {
  proved require every _, figures in side { adds_up(figures) }

  var text = ""
  for owner in names.in_order(side.keys()) {
    if side[owner].items.is_empty() { continue }
    text.add("\nDifferences for {owner}, as a {role}\n{itemize(side[owner])}")
  }

  text
}

pub fn report(billed: Billing) -> Text {
  comparison = compare(billed)
  period = billed.period
  var text = "Old and new rent from {period.first_date()} through {period.last_date()}, in KES\n"
  for stopped in billed.stopped {
    text.add("Lot {stopped.lot.receipt.lot} is left out of both: its stock doesn't add up.\n")
  }

  text.add("\n{comparison.summary()}")
  text.add(explanations("producer", comparison.producers))
  text.add(explanations("buyer", comparison.buyers))
  text
}
