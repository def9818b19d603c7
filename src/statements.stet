// Prints a statement for each owner, under the new billing.
import unicode
import ./billing { Billing }
import ./names
import ./rent { Terms }
import ./runs { Run }
import ./tally { Tally }

type Statement { lines: List<Run<Terms>> = [], stopped_lots: List<Text> = [] }

fn by_owner(billed: Billing) -> Map<Text, Statement> {
  var statements = Map<Text, Statement>()
  for bill in billed.bills {
    for line in bill.lines {
      statements.get_or_insert(line.detail.party, Statement {}).lines.push(line)
    }
  }

  for stopped in billed.stopped {
    for owner in stopped.lot.owners() {
      statements.get_or_insert(owner, Statement {}).stopped_lots.push(stopped.lot.receipt.lot)
    }
  }

  statements
}

fn itemize(lines: [Run<Terms>]) -> Text {
  var rows: List<List<Text>> = [
    ["Lot", "From", "Through", "Sacks", "Sack-days", "Rate", "Amount", "Basis"],
  ]
  var due = Tally {}, free = Tally {}
  for line in lines {
    sack_days = tally.sack_days(line.sacks, line.span)
    charge = tally.charged(line, line.detail.rate)
    due = due.plus(charge)
    if line.detail.rate is none { free = free.plus(Tally { sack_days }) }
    rows.push([
      line.detail.lot,
      line.span.first_date().text(),
      line.span.last_date().text(),
      line.sacks.with_commas(),
      sack_days.with_commas(),
      line.detail.rate?.text() else "free",
      charge.amount.text().with_commas(),
      line.detail.basis.text,
    ])
  }

  rows.push(total_row("Free", free))
  rows.push(total_row("Due", due))
  unicode.format_table(rows, [:left, :left, :left, :right, :right, :right, :right])
}

fn total_row(title: Str, total: Tally) -> List<Text> {
  [title, "", "", "", total.sack_days.with_commas(), "", total.amount.text().with_commas()]
}

pub fn report(billed: Billing) -> Text {
  period = billed.period
  var text = "Rent from {period.first_date()} through {period.last_date()}, in KES\n"
  statements = by_owner(billed)
  for owner in names.in_order(statements.keys()) {
    statement = statements[owner]
    text.add("\nStatement for {owner}\n")
    if not statement.lines.is_empty() { text.add(itemize(statement.lines)) }
    for number in statement.stopped_lots {
      text.add(
        "Lot {number}, with any lots divided from it, isn't billed: its stock doesn't add up.\n"
      )
    }
  }

  text
}
