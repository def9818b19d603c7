// Which invoiced lines stand while a lot is stopped, as lots are renumbered and divisions move.
import server/scenarios { CommandResult, run_command }
import ../fixtures { header }
import ../main {
  brief, expect_only_stops, first_run, invoice_through, nothing, refused, with_ledger,
}
import ./ledgers {
  collecting, dividing, stopping, three_lots, three_lots_with_k101_and_d1_moved, two_lots,
}

const three_lots_invoices = """
  Invoice 1 for Farm, through 2026-09-30, in KES
  Lot   From        Through     Sacks  Sack-days  Rate  Amount  Basis
  K110  2026-09-08  2026-09-29     10        220  1.20  264.00  before auction
  Due                                        220        264.00

  Invoice 2 for Nandi, through 2026-09-30, in KES
  Lot  From        Through     Sacks  Sack-days  Rate  Amount  Basis
  K1   2026-09-08  2026-09-09     10         20  1.20   24.00  before auction
  K1   2026-09-10  2026-09-30      6        126  1.20  151.20  before auction
  D1   2026-09-10  2026-09-30      4         84  1.20  100.80  before auction
  K2   2026-09-08  2026-09-30     10        230  1.20  276.00  before auction
  Due                                       460        552.00

  """

const moved_invoices = """
  Invoice 3 for Nandi, through 2026-10-10, in KES
  Lot  From        Through     Sacks  Sack-days  Rate   Amount  Basis
  K1   2026-09-10  2026-09-30      4         84  1.20   100.80  correction
  K2   2026-09-10  2026-09-30     -4        -84  1.20  -100.80  correction
  K1   2026-10-01  2026-10-10     10        100  1.80   180.00  before auction
  D1   2026-10-01  2026-10-10      4         40  1.80    72.00  before auction
  K2   2026-10-01  2026-10-04      6         24  1.80    43.20  before auction
  Due                                       164         295.20

  Invoice 4 for Other, through 2026-10-10, in KES
  Lot   From        Through     Sacks  Sack-days  Rate  Amount  Basis
  K110  2026-10-08  2026-10-09      5         10  1.00   10.00  before auction
  Due                                         10         10.00

  """

// Runs a scene on a machine whose book has the invoices for `three_lots`.
fn after_three_lots(scene: fn()) {
  with_ledger(three_lots, () => {
    expect run_command(first_run) == CommandResult { stdout: three_lots_invoices }
    scene()
  })
}

fn others_lot(collected: Int) -> Text {
  "2026-10-01,receive,K110,5,Other,,PD\n2026-10-10,collect,K110,{collected},Other,,\n"
}

test "a stopped lot's division stands, even if its row is gone" with scenarios {
  with_ledger(two_lots + dividing("K1"), () => {
    expect run_command(first_run).exit_code == 0
    stopped = two_lots + each(dividing("K1"), "") + stopping("K1")
    for number in ["K1", "k 1"] {
      expect_only_stops(invoice_through("2026-09-30", stopped.replace("K1", number)), [number])
    }

    expect invoice_through("2026-09-30", two_lots) == nothing
    expect brief(invoice_through("2026-10-01", two_lots).stdout)[1..] == [
      "A1 2026-09-09 2026-09-30 -4 -88 1.00 -88.00 correction",
      "K1 2026-09-09 2026-09-30 4 88 1.00 88.00 correction",
      "K1 2026-10-01 2026-10-01 10 10 1.50 15.00 before auction",
      "K2 2026-10-01 2026-10-01 10 10 1.50 15.00 before auction",
      "Due 20 30.00",
    ]
  })
}

test "a stopped lot stands for the buyer of a division only while its rows name them"
    with scenarios {
  sale = "2026-09-09,sell,A1,4,Nandi,Bob,\n"
  with_ledger(two_lots + dividing("K1") + sale, () => {
    expect run_command(first_run).exit_code == 0
    still_named = two_lots + dividing("K1") + sale + stopping("K1")
    expect_only_stops(invoice_through("2026-09-30", still_named), ["K1"])

    outcome = invoice_through("2026-09-30", two_lots + each(dividing("K1"), "") + stopping("K1"))
    expect outcome.exit_code == 1
    expect brief(outcome.stdout) == [
      "Invoice 3 for Bob, through 2026-09-30",
      "A1 2026-09-23 2026-09-30 -4 -32 1.00 -32.00 correction",
      "Due -32 -32.00",
    ]
  })
}

test "a buyer whom a stopped lot no longer names is credited, and charged once it's put right"
    with scenarios {
  receipts = "2026-09-01,receive,K1,10,Nandi,,PD\n2026-09-01,receive,M7,10,Farm,,BP1\n"
  regraded_receipts = receipts.replace("10,Farm,,BP1", "12,Farm,,PD")
  sale = dividing("K1") + "2026-09-09,sell,A1,4,Nandi,Bob,\n"
  with_ledger(header + receipts + sale, () => {
    expect run_command(first_run) == CommandResult {
      stdout: """
        Invoice 1 for Bob, through 2026-09-30, in KES
        Lot  From        Through     Sacks  Sack-days  Rate  Amount  Basis
        A1   2026-09-23  2026-09-30      4         32  1.00   32.00  bought at auction
        Due                                        32         32.00

        Invoice 2 for Farm, through 2026-09-30, in KES
        Lot  From        Through     Sacks  Sack-days  Rate  Amount  Basis
        M7   2026-09-08  2026-09-30     10        230  1.20  276.00  before auction
        Due                                       230        276.00

        Invoice 3 for Nandi, through 2026-09-30, in KES
        Lot  From        Through     Sacks  Sack-days  Rate  Amount  Basis
        K1   2026-09-08  2026-09-08     10         10  1.00   10.00  before auction
        K1   2026-09-09  2026-09-30      6        132  1.00  132.00  before auction
        A1   2026-09-09  2026-09-22      4         56  1.00   56.00  grace period
        Due                                       198        198.00

        """,
    }

    outcome = invoice_through("2026-09-30", header + regraded_receipts + stopping("K1"))
    expect outcome == CommandResult {
      exit_code: 1,
      stdout: """
        Invoice 4 for Bob, through 2026-09-30, in KES
        Lot  From        Through     Sacks  Sack-days  Rate  Amount  Basis
        A1   2026-09-23  2026-09-30     -4        -32  1.00  -32.00  correction
        Due                                       -32        -32.00

        Invoice 5 for Farm, through 2026-09-30, in KES
        Lot  From        Through     Sacks  Sack-days  Rate   Amount  Basis
        M7   2026-09-08  2026-09-30     12        276  1.00   276.00  correction
        M7   2026-09-08  2026-09-30    -10       -230  1.20  -276.00  correction
        Due                                        46           0.00

        """,
      stderr: "tea-rent: Lot K1 isn't billed: on line 4, "
        + "Nandi collects 11 sacks of K1, but holds 10 on 2026-09-10.\n",
    }

    expect invoice_through("2026-09-30", header + regraded_receipts + sale) == CommandResult {
      stdout: """
        Invoice 6 for Bob, through 2026-09-30, in KES
        Lot  From        Through     Sacks  Sack-days  Rate  Amount  Basis
        A1   2026-09-23  2026-09-30      4         32  1.00   32.00  correction
        Due                                        32         32.00

        """,
    }

    expect run_command("reprint book 7") == refused("there's no invoice 7, as book has 6 invoices")
  })
}

test "a division stands with its lot's mended number, but the old number is credited"
    with scenarios {
  renumbered = two_lots.replace("K1", "K3")
  with_ledger(two_lots + dividing("K1"), () => {
    expect run_command(first_run).exit_code == 0
    expect invoice_through("2026-09-30", renumbered + dividing("K3")) == nothing
    outcome = invoice_through("2026-09-30", renumbered + stopping("K3"))
    expect outcome.exit_code == 1
    expect brief(outcome.stdout)[1..] == [
      "K1 2026-09-08 2026-09-08 -10 -10 1.00 -10.00 correction",
      "K1 2026-09-09 2026-09-30 -6 -132 1.00 -132.00 correction",
      "Due -142 -142.00",
    ]
  })
}

test "someone else's stopped lot doesn't leave standing what was invoiced under its number"
    with scenarios {
  is_mended_first = each(true, false)
  after_three_lots(() => {
    if is_mended_first {
      expect invoice_through("2026-09-30", three_lots_with_k101_and_d1_moved) == nothing
    }

    outcome = invoice_through("2026-09-30", three_lots_with_k101_and_d1_moved + others_lot(6))
    expect_only_stops(outcome, ["K110"])
    expect outcome.stderr
      == "tea-rent: Lot K110 isn't billed: on line 8, "
        + "Other collects 6 sacks of K110, but holds 5 on 2026-10-10.\n"
  })
}

test "a division that's moved to another lot is stopped with that one" with scenarios {
  with_ledger(two_lots + dividing("K1"), () => {
    expect run_command(first_run).exit_code == 0
    moved = two_lots + dividing("K2") + stopping("K1")
    expect brief(invoice_through("2026-09-30", moved).stdout)[1..]
      == ["K2 2026-09-09 2026-09-30 -4 -88 1.00 -88.00 correction", "Due -88 -88.00"]

    both_stopped = two_lots + stopping("K1") + stopping("K2")
    expect_only_stops(invoice_through("2026-09-30", both_stopped), ["K1", "K2"])
    expect_only_stops(invoice_through("2026-09-30", two_lots + stopping("K1")), ["K1"])
    expect brief(invoice_through("2026-10-01", two_lots + stopping("K1")).stdout)[1..] == [
      "A1 2026-09-09 2026-09-30 -4 -88 1.00 -88.00 correction",
      "K2 2026-09-09 2026-09-30 4 88 1.00 88.00 correction",
      "K2 2026-10-01 2026-10-01 10 10 1.50 15.00 before auction",
      "Due 10 15.00",
    ]
  })
}

test "a division that's moved to a stopped lot isn't charged twice" with scenarios {
  earlier_runs = each(0..=2)
  moved = three_lots_with_k101_and_d1_moved
  after_three_lots(() => {
    if earlier_runs >= 1 { expect invoice_through("2026-09-30", moved) == nothing }
    if earlier_runs == 2 {
      expect_only_stops(invoice_through("2026-09-30", moved + others_lot(6)), ["K110"])
    }

    k2_stopped = moved + others_lot(5) + collecting("K2", 10, "2026-10-05")
    stopped = invoice_through("2026-09-30", k2_stopped)
    expect_only_stops(stopped, ["K2"])
    expect stopped.stderr
      == "tea-rent: Lot K2 isn't billed: on line 9, "
        + "Nandi collects 10 sacks of K2, but holds 6 on 2026-10-05.\n"

    k2_put_right = moved + others_lot(5) + collecting("K2", 6, "2026-10-05")
    expect invoice_through("2026-10-10", k2_put_right) == CommandResult { stdout: moved_invoices }

    // Now that the move has been invoiced, the division stands with K2.
    expect invoice_through("2026-10-10", k2_stopped) == stopped
  })
}

test "a move is remembered for each owner until they're invoiced" with scenarios {
  sale = "2026-09-09,sell,A1,4,Nandi,Bob,\n2026-09-30,collect,A1,4,Bob,,\n"
  moved = two_lots + dividing("K2") + sale
  with_ledger(two_lots + dividing("K1") + sale, () => {
    expect run_command(first_run).exit_code == 0
    expect brief(invoice_through("2026-10-01", moved).stdout).filter(line => line.contains(" for "))
      == ["Invoice 3 for Nandi, through 2026-10-01"]
    expect brief(invoice_through("2026-10-01", moved.replace("A1", "a 1") + stopping("K2")).stdout)
      == [
        "Invoice 4 for Bob, through 2026-10-01",
        "a 1 2026-09-23 2026-09-29 -4 -28 1.00 -28.00 correction",
        "Due -28 -28.00",
      ]
  })
}

test "a move that was passed over and then undone still stands with its first lot" with scenarios {
  with_ledger(two_lots + dividing("K1"), () => {
    expect run_command(first_run).exit_code == 0
    expect invoice_through("2026-09-30", two_lots + dividing("K2")) == nothing
    undone = two_lots + dividing("K1") + stopping("K1")
    expect_only_stops(invoice_through("2026-09-30", undone), ["K1"])
  })
}
