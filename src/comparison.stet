// Prints what producers and buyers owe under the old billing and the new, and why those differ.
import unicode
import ./billing { Billing }
import ./differences { Account, Figures, Item }
import ./legacy { Legacy }
import ./names
import ./tally { Tally }

// Someone who produced one lot and bought another is among both the producers and the buyers.
pub data Comparison { producers: Map<Text, Figures> = Map(), buyers: Map<Text, Figures> = Map() }

// Asks the old module for its bill for each lot that was billed, and sets that beside the new one.
pub fn compare(billed: Billing) -> Comparison {
  var comparison = Comparison {}
  for bill in billed.bills {
    for account in differences.explain(bill, Legacy.bill(bill.lot, billed.period)) {
      is_producer = account.party == bill.lot.receipt.producer
      edit side = if is_producer { comparison.producers } else { comparison.buyers }
      add(edit side, account)
    }
  }

  comparison
}

fn add(edit side: Map<Text, Figures>, account: Account) {
  edit total = side.get_or_insert(account.party, Figures {})
  total.old_bill = total.old_bill.plus(account.figures.old_bill)
  total.items.extend(account.figures.items)
  total.new_bill = total.new_bill.plus(account.figures.new_bill)
}

fn cells(total: Tally) -> List<Text> {
  [total.sack_days.with_commas(), total.amount.text().with_commas()]
}

fn signed_cells(change: Tally) -> List<Text> {
  var shown = cells(change)
  if change.sack_days > 0 { shown[0].insert(0, "+") }
  if change.amount > 0 { shown[1].insert(0, "+") }
  shown
}

fn summary_row(title: Str, members: [Figures]) -> List<Text> {
  var old_bill = Tally {}, new_bill = Tally {}
  for figures in members {
    old_bill = old_bill.plus(figures.old_bill)
    new_bill = new_bill.plus(figures.new_bill)
  }

  ["{title}"] + cells(old_bill) + cells(new_bill) + signed_cells(new_bill.minus(old_bill))
}

fn side_rows(title: Str, side: Map<Text, Figures>) -> List<List<Text>> {
  [summary_row(title, side.values())]
    + names.in_order(side.keys()).map(owner => summary_row("  {owner}", [side[owner]]))
}

fn Comparison.summary(self) -> Text {
  var rows: List<List<Text>> = [
    ["", "Old", "Old", "New", "New", "Change in", "Change"],
    ["", "sack-days", "rent", "sack-days", "rent", "sack-days", "in rent"],
  ]
  rows.append(side_rows("Producers", @producers))
  rows.append(side_rows("Buyers", @buyers))
  rows.push(summary_row("Everyone", @producers.values() + @buyers.values()))
  unicode.format_table(rows, [:left, :right, :right, :right, :right, :right, :right])
}

fn reason(item: Item) -> Text {
  match item.run.detail.reason {
    :collected => "already collected"
    :moved_to(party, basis) => "{basis.text}, now charged to {party}"
    :moved_from(party, basis) => "{basis.text}, was charged to {party}"
    :aged => {
      count = tally.sack_days(item.run.sacks, item.run.span)
      "{count.with_noun("sack-day", "sack-days")} aged from arrival, not from the sale"
    }
  }
}

fn item_row(item: Item) -> List<Text> {
  run = item.run
  facts: List<Text> = [
    run.detail.lot,
    run.span.first_date().text(),
    run.span.last_date().text(),
    run.sacks.with_commas(),
    run.detail.old_rate?.text() else "-",
    run.detail.new_rate?.text() else "-",
  ]

  facts + signed_cells(item.change) + [reason(item)]
}

fn bill_row(title: Str, total: Tally) -> List<Text> {
  label: List<Text> = [title, "", "", "", "", ""]
  label + cells(total)
}

// Leads from an owner's old bill to their new one.
fn itemize(figures: Figures) -> Text {
  var rows: List<List<Text>> = [
    ["Lot", "From", "Through", "Sacks", "Old rate", "New rate", "Sack-days", "Rent", "Reason"],
    bill_row("Old bill", figures.old_bill),
  ]
  for item in figures.items { rows.push(item_row(item)) }
  rows.push(bill_row("New bill", figures.new_bill))
  unicode.format_table(rows, [:left, :left, :left, :right, :right, :right, :right, :right])
}

fn explanations(role: Str, side: Map<Text, Figures>) -> Text {
  var text = ""
  for owner in names.in_order(side.keys()) {
    if side[owner].items.is_empty() { continue }
    text.add("\nDifferences for {owner}, as a {role}\n{itemize(side[owner])}")
  }

  text
}

pub fn report(billed: Billing) -> Text {
  comparison = compare(billed)
  period = billed.period
  var text = "Old and new rent from {period.first_date()} through {period.last_date()}, in KES\n"
  for stopped in billed.stopped {
    text.add("Lot {stopped.lot.receipt.lot} is left out of both: its stock doesn't add up.\n")
  }

  text.add("\n{comparison.summary()}")
  text.add(explanations("producer", comparison.producers))
  text.add(explanations("buyer", comparison.buyers))
  text
}
