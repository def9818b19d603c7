// The table that statements and invoices share.
import unicode
import ./days { Span }
import ./tally { Tally }

// `rate` is as it's printed.
pub fn line_row(
  lot: Str,
  span: Span,
  sacks: Int,
  rate: Str,
  total: Tally,
  basis: Str,
) -> List<Text> {
  [
    lot,
    span.first_date().text(),
    span.last_date().text(),
    sacks.with_commas(),
    total.sack_days.with_commas(),
    rate,
    total.amount.text().with_commas(),
    basis,
  ]
}

pub fn total_row(title: Str, total: Tally) -> List<Text> {
  [title, "", "", "", total.sack_days.with_commas(), "", total.amount.text().with_commas()]
}

pub fn with_headings(take rows: List<List<Text>>) -> Text {
  rows.insert(0, ["Lot", "From", "Through", "Sacks", "Sack-days", "Rate", "Amount", "Basis"])
  unicode.format_table(rows, [:left, :left, :left, :right, :right, :right, :right])
}
