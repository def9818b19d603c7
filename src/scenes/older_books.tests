// Books that earlier releases saved still work.
import server/scenarios { run_command, write_file }
import ../main { brief, expect_only_stops, invoice_through, nothing, with_ledger }
import ./ledgers {
  collecting, september_with_k101_as_k110, three_lots, three_lots_with_k101_and_d1_moved,
}

// A release whose books had no `moved_from` wrote this, from `three_lots`.
const divided_book: [u8] = embed "../../test/divided.book"

// A release that still issued invoices for 0.00 wrote this, from `september` and then
// `september_with_k101_as_k110`.
const zero_due_book: [u8] = embed "../../test/zero_due.book"

test "an older book's division isn't charged twice when it moves" with scenarios {
  is_mended_first = each(true, false)
  with_ledger(three_lots, () => {
    write_file("book", divided_book)
    if is_mended_first {
      expect invoice_through("2026-09-30", three_lots_with_k101_and_d1_moved) == nothing
    }

    k2_stopped = three_lots_with_k101_and_d1_moved + collecting("K2", 10, "2026-10-05")
    expect_only_stops(invoice_through("2026-09-30", k2_stopped), ["K2"])
  })
}

test "an older book's invoices for 0.00 still reprint, and count as invoiced" with scenarios {
  with_ledger(september_with_k101_as_k110, () => {
    write_file("book", zero_due_book)
    expect brief(invoice_through("2026-10-01", september_with_k101_as_k110).stdout)[3..] == [
      "Invoice 7 for Pwani Exports, through 2026-10-01",
      "K110 2026-10-01 2026-10-01 40 40 1.80 72.00 bought at auction",
      "Due 40 72.00",
    ]

    expect brief(run_command("reprint book 5").stdout) == [
      "Invoice 5 for Pwani Exports, through 2026-09-30",
      "K101 2026-09-19 2026-09-30 -40 -480 1.20 -576.00 correction",
      "K110 2026-09-19 2026-09-30 40 480 1.20 576.00 correction",
      "Due 0 0.00",
    ]
  })
}
