import ./days
import ./fixtures { line_of, printed_cells }

fn printed(items: [Item]) -> Text {
  Draft { owner: "Ann", through: days.date(30), items }.printed("Invoice 5")
}

test "an invoice is laid out as a statement is, without a Free line" {
  items: List<Item> = [
    Item { line: line_of(0, 3, -1000) },
    Item { line: line_of(20, 25, 20, rate: 1.80), basis: :bought },
  ]
  expect printed(items) == """
    Invoice 5 for Ann, through 1970-01-31, in KES
    Lot  From        Through      Sacks  Sack-days  Rate     Amount  Basis
    K1   1970-01-01  1970-01-03  -1,000     -3,000  1.20  -3,600.00  correction
    K1   1970-01-21  1970-01-25      20        100  1.80     180.00  bought at auction
    Due                                     -2,900        -3,420.00

    """
}

test "a credit of less than a shilling keeps its sign" {
  items: List<Item> = [Item { line: line_of(0, 1, 1, rate: 1) }, Item { line: line_of(0, 1, -1) }]
  expect printed_cells(printed(items).lines()[4]) == ["Due", "0", "-0.20"]
}

test "a line that's too large to count is a failure" {
  huge = line_of(0, 2, each(Int.max_value(), Int.min_value()))
  expect printed([Item { line: huge }]) fails tally.TotalTooLarge {}
}
