// The monthly routine: starting a book, drafts, corrections, reprints and refusals.
import server/scenarios { CommandResult, read_file_bytes, run_command, write_file }
import ../fixtures { header }
import ../main { brief, first_run, invoice_through, nothing, refused, with_ledger }
import ./ledgers {
  after_september, october, october_with_m7_put_right, september, september_invoices,
}

const october_invoices = """
  Invoice 4 for Baraka Blenders, through 2026-10-31, in KES
  Lot   From        Through     Sacks  Sack-days  Rate  Amount  Basis
  K101  2026-09-28  2026-09-30     10         30  1.20   36.00  correction
  K101  2026-10-01  2026-10-10     10        100  1.80  180.00  bought on resale
  Due                                        130        216.00

  Invoice 5 for Pwani Exports, through 2026-10-31, in KES
  Lot   From        Through     Sacks  Sack-days  Rate  Amount  Basis
  K101  2026-09-25  2026-09-27    -10        -30  1.20  -36.00  correction
  K101  2026-09-28  2026-09-30    -20        -60  1.20  -72.00  correction
  K101  2026-10-01  2026-10-05     20        100  1.80  180.00  bought at auction
  Due                                         10         72.00

  """

const m7_invoice = """
  Invoice 6 for MURANG’A TEA, through 2026-10-31, in KES
  Lot  From        Through     Sacks  Sack-days  Rate  Amount  Basis
  M7   2026-10-01  2026-10-04     20         80  1.00   80.00  correction
  M7   2026-10-05  2026-10-09      5         25  1.00   25.00  correction
  M7   2026-10-10  2026-10-31      5        110  1.50  165.00  correction
  Due                                       215        270.00

  """

// K101 is regraded, M7 is gone, and A9 is entered late.
const november = header + """
  2026-09-01,receive,K101,40,Kericho Hills,,PD
  2026-09-05,sell,K101,40,Kericho Hills,Pwani Exports,
  2026-09-25,collect,K101,10,Pwani Exports,,
  2026-09-28,sell,K101,10,Pwani Exports,Baraka Blenders,
  2026-10-06,collect,K101,20,Pwani Exports,,
  2026-10-11,collect,K101,10,Baraka Blenders,,
  2026-08-20,receive,A9,5,Kericho Hills,,FNGS
  2026-11-03,collect,A9,5,Kericho Hills,,

  """

const november_invoices = """
  Invoice 7 for Baraka Blenders, through 2026-11-30, in KES
  Lot   From        Through     Sacks  Sack-days  Rate   Amount  Basis
  K101  2026-09-28  2026-09-30     10         30  1.00    30.00  correction
  K101  2026-09-28  2026-09-30    -10        -30  1.20   -36.00  correction
  K101  2026-10-01  2026-10-10     10        100  1.50   150.00  correction
  K101  2026-10-01  2026-10-10    -10       -100  1.80  -180.00  correction
  Due                                          0         -36.00

  Invoice 8 for Kericho Hills, through 2026-11-30, in KES
  Lot   From        Through     Sacks  Sack-days  Rate   Amount  Basis
  A9    2026-09-01  2026-10-03      5        165  0.80   132.00  correction
  A9    2026-10-04  2026-10-31      5        140  1.25   175.00  correction
  K101  2026-09-08  2026-09-18     40        440  1.00   440.00  correction
  K101  2026-09-08  2026-09-18    -40       -440  1.20  -528.00  correction
  A9    2026-11-01  2026-11-02      5         10  1.25    12.50  before auction
  Due                                        315         231.50

  Invoice 9 for MURANG’A TEA, through 2026-11-30, in KES
  Lot  From        Through     Sacks  Sack-days  Rate   Amount  Basis
  M7   2026-09-17  2026-10-04    -20       -360  1.00  -360.00  correction
  M7   2026-10-05  2026-10-09     -5        -25  1.00   -25.00  correction
  M7   2026-10-10  2026-10-31     -5       -110  1.50  -165.00  correction
  Due                                      -495        -550.00

  Invoice 10 for Pwani Exports, through 2026-11-30, in KES
  Lot   From        Through     Sacks  Sack-days  Rate   Amount  Basis
  K101  2026-09-19  2026-09-24     40        240  1.00   240.00  correction
  K101  2026-09-19  2026-09-24    -40       -240  1.20  -288.00  correction
  K101  2026-09-25  2026-09-27     30         90  1.00    90.00  correction
  K101  2026-09-25  2026-09-27    -30        -90  1.20  -108.00  correction
  K101  2026-09-28  2026-09-30     20         60  1.00    60.00  correction
  K101  2026-09-28  2026-09-30    -20        -60  1.20   -72.00  correction
  K101  2026-10-01  2026-10-05     20        100  1.50   150.00  correction
  K101  2026-10-01  2026-10-05    -20       -100  1.80  -180.00  correction
  Due                                          0        -108.00

  """

test "a book is only started by --from, and for at least a day" with scenarios {
  invoice = "invoice ledger.csv --book book --through 2026-09-30{each("", " --draft")}"
  with_ledger(september, () => {
    expect run_command(invoice) == refused("there's no book book: to start one, give --from")
    for from in ["2026-10-01", "2026-10-02"] {
      expect run_command("{invoice} --from {from}") == refused(
        "there are no days from {from} through 2026-09-30, so check --from and --through"
      )
    }

    expect read_file_bytes("book") is none
  })
}

test "a draft doesn't start a book" with scenarios {
  with_ledger(september, () => {
    var drafts: Text = september_invoices
    for number in 1..=3 { drafts = drafts.replace("Invoice {number}", "Draft") }
    expect run_command("{first_run} --draft") == CommandResult { stdout: drafts }
    expect read_file_bytes("book") is none
  })
}

test "a run covers the days after the last one's, even if that had no lines" with scenarios {
  with_ledger(september, () => {
    expect run_command("invoice ledger.csv --book book --from 2026-09-01 --through 2026-09-07")
      == nothing
    expect invoice_through("2026-09-06", september)
      == refused("book covers 2026-09-07, so --through can't be before that")
    expect invoice_through("2026-09-30", september) == CommandResult { stdout: september_invoices }
    expect invoice_through("2026-09-30", september) == nothing
    expect brief(invoice_through("2026-10-01", september).stdout) == [
      "Invoice 4 for Murang'a Tea, through 2026-10-01",
      "M7 2026-10-01 2026-10-01 20 20 1.00 20.00 before auction",
      "Due 20 20.00",
      "Invoice 5 for Pwani Exports, through 2026-10-01",
      "K101 2026-10-01 2026-10-01 40 40 1.80 72.00 bought at auction",
      "Due 40 72.00",
    ]
  })
}

test "three months of late rows, mistakes and repairs" with scenarios {
  stop = "tea-rent: Lot M7 isn't billed: on line 7, "
    + "Murang'a Tea collects 25 sacks of M7, but holds 20 on 2026-10-05.\n"
  after_september(() => {
    before = read_file_bytes("book")
    drafts = october_invoices.replace("Invoice 4", "Draft").replace("Invoice 5", "Draft")
    expect invoice_through("2026-10-31 --draft", october)
      == CommandResult { exit_code: 1, stdout: drafts, stderr: stop }
    expect read_file_bytes("book") == before
    expect invoice_through("2026-10-31", october)
      == CommandResult { exit_code: 1, stdout: october_invoices, stderr: stop }

    expect invoice_through("2026-10-31", october_with_m7_put_right)
      == CommandResult { stdout: m7_invoice }
    expect invoice_through("2026-10-31", october_with_m7_put_right) == nothing
    expect invoice_through("2026-09-30", september)
      == refused("book covers 2026-10-31, so --through can't be before that")

    expect invoice_through("2026-11-30", november) == CommandResult { stdout: november_invoices }
    expect run_command("reprint book 2")
      == CommandResult { stdout: september_invoices.split_text("\n\n").list()[1] + "\n" }
  })
}

test "a name is spelled as in the ledger, or else as it was last invoiced" with scenarios {
  respelled = september.replace("M7", "m 7").replace("Murang'a Tea", "murang`atea")
  without_m7 = september.lines()[..3].join("\n")
  after_september(() => {
    expect invoice_through("2026-09-30", respelled) == nothing
    expect brief(invoice_through("2026-09-30 --draft", without_m7).stdout) == [
      "Draft for Murang'a Tea, through 2026-09-30",
      "M7 2026-09-17 2026-09-30 -20 -280 1.00 -280.00 correction",
      "Due -280 -280.00",
    ]

    _ = invoice_through("2026-10-01", respelled)
    expect brief(invoice_through("2026-10-01 --draft", without_m7).stdout) == [
      "Draft for murang`atea, through 2026-10-01",
      "m 7 2026-09-17 2026-10-01 -20 -300 1.00 -300.00 correction",
      "Due -300 -300.00",
    ]

    // This row stops K101.
    named_again = "{without_m7}\n2026-09-06,collect,K101,1,MURANG’A TEA,,"
    expect brief(invoice_through("2026-10-01", named_again).stdout)[0]
      == "Invoice 6 for MURANG’A TEA, through 2026-10-01"
  })
}

test "each invoice is reprinted as it was issued" with scenarios {
  after_september(() => {
    expect [1, 2, 3].map(number => run_command("reprint book {number}").stdout).join("\n")
      == september_invoices
    for number in [-1, 0, 4] {
      expect run_command("reprint book {number}")
        == refused("there's no invoice {number}, as book has 3 invoices")
    }

    expect run_command("reprint absent 1") == refused("there's no book absent")
  })
}

test "a refusal prints no invoice and leaves the book alone" with scenarios {
  options = "--book book --through 2026-10-31{each("", " --draft")}"
  after_september(() => {
    before = read_file_bytes("book")
    expect run_command("invoice ledger.csv {options} --from 2026-09-01")
      == refused("book already exists, and --from is only for a new book")
    expect run_command("invoice absent {options}") == refused("\"absent\": no such file or folder")
    write_file("empty", header)
    expect run_command("invoice empty {options}") == refused("the ledger has no rows")
    write_file("typo", "{september}2026-10-01,collect,K110,1,Pwani Exports,,")
    expect run_command("invoice typo {options}")
      == refused("typo: line 5: lot K110 was never received or divided off")
    write_file("huge", "{september}2026-09-02,receive,Z1,{Int.max_value()},Zanzibar Teas,,PD")
    expect run_command("invoice huge {options}") == refused("the totals are too large to count")
    expect read_file_bytes("book") == before
  })
}
