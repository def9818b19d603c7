// Prints a statement for each owner, under the new billing.
import ./billing { Billing, charged_to, owed }
import ./layout
import ./names
import ./rent { Terms }
import ./runs { Run }
import ./tally { Tally, Unit }

type Statement { lines: List<Run<Terms>> = [], stopped_lots: List<Text> = [] }

spec fn lines_for(statements: Map<Text, Statement>, owner: Str) -> [Run<Terms>] {
  if statements.get(owner) is some(statement) { statement.lines } else { [] }
}

spec fn own_lines(lines: [Run<Terms>], owner: Str) -> [Run<Terms>] {
  lines.filter(line => line.detail.party == owner)
}

spec fn total_cost(lines: [Run<Terms>], unit: Unit) -> Int {
  lines.sum(line => tally.cost(line, line.detail.rate, unit))
}

fn by_owner(billed: Billing) -> Map<Text, Statement> {
  // Each line of each bill is on its party's statement once, and on nobody else's.
  claim every owner: Text {
    lines_for(result, owner) == billed.bills.flat_map(bill => own_lines(bill.lines, owner))
  }

  claim every owner: Text, unit: Unit {
    total_cost(lines_for(result, owner), unit) == owed(billed.bills, owner, unit)
  }

  var statements = Map<Text, Statement>()
  for done, bill in billed.bills {
    invariant every owner: Text {
      lines_for(statements, owner)
        == billed.bills[..done].flat_map(earlier => own_lines(earlier.lines, owner))
    }

    invariant every owner: Text, unit: Unit {
      total_cost(lines_for(statements, owner), unit) == owed(billed.bills[..done], owner, unit)
    }

    spec before = statements
    for at, line in bill.lines {
      invariant every owner: Text {
        lines_for(statements, owner)
          == lines_for(before, owner) + own_lines(bill.lines[..at], owner)
      }

      invariant every owner: Text, unit: Unit {
        total_cost(lines_for(statements, owner), unit)
          == total_cost(lines_for(before, owner), unit) + charged_to(bill.lines[..at], owner, unit)
      }

      statements.get_or_insert(line.detail.party, Statement {}).lines.push(line)
    }
  }

  spec filled = statements
  for stopped in billed.stopped {
    invariant every other: Text { lines_for(statements, other) == lines_for(filled, other) }

    for owner in stopped.lot.owners() {
      invariant every other: Text { lines_for(statements, other) == lines_for(filled, other) }

      statements.get_or_insert(owner, Statement {}).stopped_lots.push(stopped.lot.receipt.lot)
    }
  }

  statements
}

fn total_due(lines: [Run<Terms>]) -> Tally {
  claim if succeeds {
    every unit: Unit { result.counted_in(unit) == total_cost(lines, unit) }
  }

  var due = Tally {}
  for line in lines { due = due.plus(tally.charged(line, line.detail.rate)) }

  due
}

fn itemize(lines: [Run<Terms>]) -> Text {
  var rows = List<List<Text>>(), free = Tally {}
  for line in lines {
    terms = line.detail
    sack_days = tally.sack_days(line.sacks, line.span)
    total = Tally { sack_days, amount: tally.charged(line, terms.rate).amount }
    if terms.rate is none { free = free.plus(total) }
    rate = terms.rate?.text() else "free"
    rows.push(layout.line_row(terms.lot, line.span, line.sacks, rate, total, terms.basis.text))
  }

  rows.push(layout.total_row("Free", free))
  rows.push(layout.total_row("Due", total_due(lines)))
  layout.with_headings(rows)
}

pub fn report(billed: Billing) -> Text {
  period = billed.period
  var text = "Rent from {period.first_date()} through {period.last_date()}, in KES\n"
  statements = by_owner(billed)
  for owner in names.in_order(statements.keys()) {
    statement = statements[owner]
    text.add("\nStatement for {owner}\n")
    if not statement.lines.is_empty() { text.add(itemize(statement.lines)) }
    for number in statement.stopped_lots {
      text.add(
        "Lot {number}, with any lots divided from it, isn't billed: its stock doesn't add up.\n"
      )
    }
  }

  text
}
