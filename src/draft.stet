// An invoice that has no number yet, and how it's printed.
import time
import ./charges { Line }
import ./layout
import ./rent { Basis }
import ./tally { Tally, Unit }

// A correction has no basis.
pub data Item { line: Line, basis: Basis? = none }

pub data Draft { owner: Text, through: time.Date, items: List<Item> }

fn Item.row(self) -> List<Text> {
  charge = @line.charge
  basis = @basis?.text else "correction"
  layout.line_row(charge.lot, @line.span, @line.sacks, charge.rate.text(), @line.total(), basis)
}

// What a draft's lines come to, with no limit on its size.
pub spec fn Draft.cost(self, unit: Unit) -> Int { @items.sum(item => item.line.cost(unit)) }

fn Draft.due(self) -> Tally {
  claim if succeeds {
    every unit: Unit { result.counted_in(unit) == @cost(unit) }
  }

  var due = Tally {}
  for item in @items { due = due.plus(item.line.total()) }

  due
}

// Whether the owner gets no invoice. Lines at different rates can cancel in cents and not in
// sack-days. With one rate card those are still invoiced, since an owner's invoices then have to
// add up to their statement in both.
pub fn Draft.is_passed_over(self, has_one_card: Bool) -> Bool {
  claim if succeeds {
    result == (@cost(:cents) == 0 and (@cost(:sack_days) == 0 or not has_one_card))
  }

  due = @due()
  due.amount == 0 and (due.sack_days == 0 or not has_one_card)
}

// `title` is "Draft", or "Invoice" and a number.
pub fn Draft.printed(self, title: Str) -> Text {
  var rows = @items.map(item => item.row())
  rows.push(layout.total_row("Due", @due()))
  "{title} for {@owner}, through {@through}, in KES\n{layout.with_headings(rows)}"
}
