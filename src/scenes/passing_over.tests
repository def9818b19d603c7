// An owner whose Due would be 0.00 gets no invoice.
import server/scenarios { CommandResult, run_command }
import ../fixtures { header }
import ../main { brief, first_run, invoice_through, next_card, nothing, refused, with_ledger }
import ./ledgers { after_september, september, september_with_k101_as_k110, stopping, two_lots }

// This costs as much in September as the 20 sacks at 1.00 that it replaces.
const september_with_m7_regraded = september.replace("20,Murang'a Tea,,PD", "25,Murang'a Tea,,FNGS")

const credit_invoice = """
  Invoice 4 for Murang'a Tea, through 2026-09-30, in KES
  Lot  From        Through     Sacks  Sack-days  Rate  Amount  Basis
  M7   2026-09-28  2026-09-30     -5        -15  1.00  -15.00  correction
  Due                                       -15        -15.00

  """

const k110_invoice = """
  Invoice 5 for Pwani Exports, through 2026-10-01, in KES
  Lot   From        Through     Sacks  Sack-days  Rate   Amount  Basis
  K101  2026-09-19  2026-09-30    -40       -480  1.20  -576.00  correction
  K110  2026-09-19  2026-09-30     40        480  1.20   576.00  correction
  K110  2026-10-01  2026-10-01     40         40  1.80    72.00  bought at auction
  Due                                         40          72.00

  """

const caught_up_invoice = """
  Invoice 6 for Murang'a Tea, through 2026-10-31, in KES
  Lot  From        Through     Sacks  Sack-days  Rate  Amount  Basis
  M7   2026-09-29  2026-09-30     -5        -10  1.00  -10.00  correction
  M7   2026-10-01  2026-10-01     10         10  1.00   10.00  correction
  M7   2026-10-02  2026-10-04     10         30  1.00   30.00  before auction
  Due                                        30         30.00

  """

const free_statement = """
  Rent from 2026-09-01 through 2026-09-03, in KES
  
  Statement for Kericho Hills
  Lot   From        Through     Sacks  Sack-days  Rate  Amount  Basis
  K110  2026-09-01  2026-09-03     40        120  free    0.00  before auction
  Free                                       120          0.00
  Due                                          0          0.00

  """

test "an owner with nothing due is passed over, and their lines come with their next invoice"
    with scenarios {
  late = "{september_with_k101_as_k110}2026-09-28,collect,M7,5,Murang'a Tea,,\n"
  later = "{late}2026-09-29,collect,M7,5,Murang'a Tea,,\n"
  emptied =
    later + "2026-10-02,collect,K110,40,Pwani Exports,,\n2026-10-05,collect,M7,10,Murang'a Tea,,\n"
  after_september(() => {
    expect invoice_through("2026-09-30 --draft", september_with_k101_as_k110) == nothing
    expect invoice_through("2026-09-30", september_with_k101_as_k110) == nothing
    expect invoice_through("2026-09-30", late) == CommandResult { stdout: credit_invoice }

    // Murang'a Tea's correction cancels the new day's rent.
    expect invoice_through("2026-10-01 --draft", later)
      == CommandResult { stdout: k110_invoice.replace("Invoice 5", "Draft") }
    expect invoice_through("2026-10-01", later) == CommandResult { stdout: k110_invoice }
    expect invoice_through("2026-10-31", emptied) == CommandResult { stdout: caught_up_invoice }
    expect run_command("reprint book 5") == CommandResult { stdout: k110_invoice }
    expect run_command("statements ledger.csv --through 2026-09-03")
      == CommandResult { stdout: free_statement }
  })
}

test "0.00 is still invoiced if the sack-days wouldn't add up to the statement without it"
    with scenarios {
  other_lot = each("", "2026-09-01,receive,K1,10,Nandi,,PD\n{stopping("K1")}")
  after_september(() => {
    expect brief(invoice_through("2026-09-30", september_with_m7_regraded + other_lot).stdout) == [
      "Invoice 4 for Murang'a Tea, through 2026-09-30",
      "M7 2026-09-17 2026-09-30 25 350 0.80 280.00 correction",
      "M7 2026-09-17 2026-09-30 -20 -280 1.00 -280.00 correction",
      "Due 70 0.00",
    ]
  })
}

test "with a second rate card, 0.00 is passed over whatever its sack-days" with scenarios {
  options = each("", " --draft")
  after_september(() => {
    next_card([("BP1", 5), ("FNGS", 9)])
    expect invoice_through("2026-09-30{options}", september_with_m7_regraded) == nothing
  })
}

test "a cent is invoiced, and so is a cent's credit" with scenarios {
  one_sack = "{header}2026-09-23,receive,K1,1,Nandi,,PD\n"
  with_ledger(one_sack, () => {
    next_card([("PD", 0.01)])
    expect brief(run_command(first_run).stdout).last() == "Due 1 0.01"
    collected = "{one_sack}2026-09-30,collect,K1,1,Nandi,,"
    expect brief(invoice_through("2026-09-30", collected).stdout).last() == "Due -1 -0.01"
  })
}

test "days are covered, and keep their rate card, when everyone is passed over" with scenarios {
  one_lot = two_lots.lines()[..2].join("\n")
  halved = "{one_lot}\n2026-09-29,collect,K1,5,Nandi,,"
  with_ledger(one_lot, () => {
    expect run_command(first_run).exit_code == 0
    next_card([("PD", 2)])
    expect invoice_through("2026-10-01", halved) == nothing
    expect invoice_through("2026-09-30", halved)
      == refused("book covers 2026-10-01, so --through can't be before that")
    expect brief(invoice_through("2026-10-02", halved).stdout) == [
      "Invoice 2 for Nandi, through 2026-10-02",
      "K1 2026-09-29 2026-09-30 -5 -10 1.00 -10.00 correction",
      "K1 2026-10-01 2026-10-01 5 5 2.00 10.00 correction",
      "K1 2026-10-02 2026-10-02 5 5 1.50 7.50 before auction",
      "Due 0 7.50",
    ]
  })
}

test "a mend that was passed over and then undone is never shown" with scenarios {
  after_september(() => {
    expect invoice_through("2026-09-30", september_with_k101_as_k110) == nothing
    expect brief(invoice_through("2026-10-01", september).stdout)[3..] == [
      "Invoice 5 for Pwani Exports, through 2026-10-01",
      "K101 2026-10-01 2026-10-01 40 40 1.80 72.00 bought at auction",
      "Due 40 72.00",
    ]
  })
}
