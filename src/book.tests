import ./days
import ./draft { Item }
import ./fixtures { leaf_tariff, line_of }

fn two_invoices() -> Book {
  var book = Book(0)
  book.cover(31, Map.of_pairs([("BP1", leaf_tariff)]))
  for sacks in [40, -40] {
    items: List<Item> = [Item { line: line_of(7, 30, sacks) }]
    _ = book.issue(Draft { owner: "Ann", through: days.date(30), items })
  }

  book
}

test "invoices are numbered from 1, and only those numbers have copies" {
  book = two_invoices()
  expect book.copy_of(1)?.lines().first() == "Invoice 1 for Ann, through 1970-01-31, in KES"
  expect book.copy_of(2)?.lines().first() == "Invoice 2 for Ann, through 1970-01-31, in KES"
  expect book.copy_of(each(Int.min_value(), -1, 0, 3)) is none
}

expect decode(two_invoices().encode()) == two_invoices()

test "a file that's cut short, added to or changed in any bit isn't a book" {
  file = two_invoices().encode()
  expect decode(concat([file, "\n"])) is none
  for at in 0..file.size {
    expect decode(file[..at]) is none
    for bit in 0..8 {
      var changed = copy file
      changed[at] ^= u8(1 << bit)
      expect decode(changed) is none
    }
  }
}
