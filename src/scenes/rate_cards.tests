// A covered day keeps its rate card, whatever cards come later.
import server/scenarios { run_command }
import ../main { brief, first_run, invoice_through, next_card, nothing, with_ledger }
import ./ledgers { after_september, september, two_lots }

test "a late lot's old days have the old rates, free days and grace" with scenarios {
  late = "2026-09-21,receive,L1,1,Ann,,PD\n2026-09-22,sell,L1,1,Ann,Bob,"
  after_september(() => {
    next_card([("BP1", 5), ("PD", 9)], free_days: 0, grace_days: 0)
    expect invoice_through("2026-09-30", september) == nothing
    next_card([("BP1", 5), ("PD", 9)], free_days: 0, grace_days: 0)
    expect brief(invoice_through("2026-10-02", september + late).stdout)[..6] == [
      "Invoice 4 for Ann, through 2026-10-02",
      "L1 2026-09-28 2026-09-30 1 3 1.00 3.00 correction",
      "Due 3 3.00",
      "Invoice 5 for Bob, through 2026-10-02",
      "L1 2026-10-01 2026-10-02 1 2 9.00 18.00 bought at auction",
      "Due 2 18.00",
    ]

    expect invoice_through("2026-10-02", september + late) == nothing
  })
}

test "a new grade's old days take the first run's card that had it, and no draft's" with scenarios {
  after_september(() => {
    next_card([("BP1", 1), ("PD", 1), ("OP", 2)])
    expect invoice_through("2026-09-30 --draft", september) == nothing
    next_card([("BP1", 1), ("PD", 1), ("OP", 3)])
    expect invoice_through("2026-09-30", september) == nothing
    next_card([("BP1", 1), ("PD", 1), ("OP", 4)])
    late = "{september}2026-09-22,receive,L1,1,Ann,,op"
    expect brief(invoice_through("2026-10-01", late).stdout)[1..3] == [
      "L1 2026-09-29 2026-09-30 1 2 3.00 6.00 correction",
      "L1 2026-10-01 2026-10-01 1 1 4.00 4.00 before auction",
    ]

    expect invoice_through("2026-10-01", late).stderr.contains("line 5: `grade` must be one of")
  })
}

test "a card that drops one of two like grades doesn't reprice the other's old days"
    with scenarios {
  with_ledger(two_lots, () => {
    next_card([("Pd", 1), ("PD", 2)])
    expect run_command(first_run).exit_code == 0
    next_card([("Pd", 1)])
    expect invoice_through("2026-09-30", two_lots) == nothing
  })
}
