// What `rates`, `statements` and `compare` print, and when they print nothing.
import server/scenarios { CommandResult, run_command, write_file }
import ../comparison
import ../fixtures { bill_as_in, header, printed_cells, printed_number }
import ../legacy { Legacy }
import ../main { refused, with_ledger }
import ../model { Draw, Model }
import ../statements
import ./ledgers { example_comparison, example_ledger, example_statements, with_example_ledger }

test "the rates come from the old module" with scenarios {
  with_example_ledger("", () => {
    expect run_command("rates") == CommandResult {
      stdout: """
        Grade  Free days  Grace days  KES a sack-day
        BP1            7          14  1.20 from age 0, 1.80 from age 30, 2.70 from age 60, 4.00 from age 90
        PF1            7          14  1.20 from age 0, 1.80 from age 30, 2.70 from age 60, 4.00 from age 90
        PD             7          14  1.00 from age 0, 1.50 from age 30, 2.25 from age 60, 3.40 from age 90
        D1             7          14  1.00 from age 0, 1.50 from age 30, 2.25 from age 60, 3.40 from age 90
        FNGS           7          14  0.80 from age 0, 1.25 from age 45, 2.00 from age 90
        BMF            7          14  0.80 from age 0, 1.25 from age 45, 2.00 from age 90

        """,
    }
  })
}

test "a rate card that makes no sense is reported" with scenarios {
  Legacy.tariffs.answer_next(:malformed)
  with_example_ledger("", () => {
    outcome = run_command("statements ledger.csv --through 2026-11-05")
    expect outcome.exit_code == 3 and outcome.stdout == ""
    expect outcome.stderr.starts_with("tea-rent: the old module failed: each grade needs rates")
  })
}

test "the example's statements" with scenarios {
  with_example_ledger("", () => {
    expect run_command("statements ledger.csv --through 2026-11-05")
      == CommandResult { stdout: example_statements.utf8_lossy() }
  })
}

test "sacks that a producer bought back are sold first, with no new grace" with scenarios {
  text = header + """
    2026-09-01,receive,K1,10,Farm,,PD
    2026-09-02,sell,K1,4,Farm,Ann,
    2026-09-18,sell,K1,4,Ann,Farm,
    2026-09-20,sell,K1,6,Farm,Bob,
    """
  with_ledger(text, () => {
    outcome = run_command("statements ledger.csv --from 2026-09-18 --through 2026-10-05")
    expect outcome == CommandResult {
      stdout: """
        Rent from 2026-09-18 through 2026-10-05, in KES

        Statement for Bob
        Lot   From        Through     Sacks  Sack-days  Rate  Amount  Basis
        K1    2026-09-20  2026-09-30      4         44  1.00   44.00  bought on resale
        K1    2026-10-01  2026-10-05      4         20  1.50   30.00  bought on resale
        K1    2026-10-04  2026-10-05      2          4  1.50    6.00  bought at auction
        Free                                         0          0.00
        Due                                         68         80.00

        Statement for Farm
        Lot   From        Through     Sacks  Sack-days  Rate  Amount  Basis
        K1    2026-09-18  2026-09-19      4          8  1.00    8.00  bought on resale
        K1    2026-09-18  2026-09-19      6         12  1.00   12.00  before auction
        K1    2026-09-20  2026-09-30      4         44  1.00   44.00  before auction
        K1    2026-09-20  2026-09-30      2         22  1.00   22.00  grace period
        K1    2026-10-01  2026-10-03      2          6  1.50    9.00  grace period
        K1    2026-10-01  2026-10-05      4         20  1.50   30.00  before auction
        Free                                         0          0.00
        Due                                        112        125.00

        """,
    }
  })
}

test "a very large lot is followed to the sack" with scenarios {
  rows = "2026-11-05,receive,V1,5000000001,Vast,,PD\n2026-11-13,collect,V1,4999999999,Vast,,"
  with_example_ledger(rows, () => {
    lines = run_command("statements ledger.csv --through 2026-11-13").stdout.lines()
    expect printed_cells(lines[lines.size - 1]) == ["Due", "5,000,000,003", "5,000,000,003.00"]
  })
}

test "input that can't be billed prints no statements" with scenarios {
  with_example_ledger("2026-09-02,receive,N7,{Int.max_value()},Tinderet Estate,,PD", () => {
    expect run_command("statements ledger.csv --through 2026-11-05")
      == refused("the totals are too large to count")
    expect run_command("statements absent --through 2026-11-05")
      == refused("\"absent\": no such file or folder")
    expect run_command("statements ledger.csv --from 2026-11-06 --through 2026-11-05") == refused(
      "there are no days from 2026-11-06 through 2026-11-05, so check --from and --through"
    )

    write_file("empty", header)
    expect run_command("statements empty --through 2026-11-05") == refused("the ledger has no rows")
    write_file("typo", concat([example_ledger, "2026-10-01,collect,K110,1,Pwani Exports,,"]))
    expect run_command("statements typo --through 2026-11-05")
      == refused("typo: line 9: lot K110 was never received or divided off")
  })
}

test "the example's comparison" with scenarios {
  with_example_ledger("", () => {
    expect run_command("compare ledger.csv --through 2026-11-05")
      == CommandResult { stdout: example_comparison.utf8_lossy() }
  })
}

test "an owner's lots are added up, apart for each role" with scenarios {
  rows = """
    2026-10-29,receive,P1,10,Pwani Exports,,PD
    2026-10-28,receive,P2,1,Pwani Exports,,BMF
    """
  with_example_ledger(rows, () => {
    printed = run_command("compare ledger.csv --through 2026-11-05").stdout
    expect printed.lines()[4..10].map(line => line.words().list().join(" ")) == [
      "Producers 852 1,019.60 852 1,019.60 0 0.00",
      "Kericho Hills 840 1,008.00 840 1,008.00 0 0.00",
      "Pwani Exports 12 11.60 12 11.60 0 0.00",
      "Buyers 1,480 2,280.00 700 1,257.00 -780 -1,023.00",
      "Baraka Blenders 0 0.00 260 513.00 +260 +513.00",
      "Pwani Exports 1,480 2,280.00 440 744.00 -1,040 -1,536.00",
    ]
  })
}

test "differences are listed even if they cancel out" with scenarios {
  swap = header + """
    2026-09-01,receive,A,5,Farm,,PD
    2026-09-01,sell,A,5,Farm,Ann,
    2026-09-01,sell,A,5,Ann,Bob,
    2026-09-01,receive,B,5,Farm,,PD
    2026-09-01,sell,B,5,Farm,Bob,
    2026-09-01,sell,B,5,Bob,Ann,
    """
  with_example_ledger("", () => {
    write_file("swap.csv", swap)
    printed = run_command("compare swap.csv --through 2026-09-16").stdout
    lines = printed.split_text("\n\n").list()[2].lines()
    expect lines[2..].map(line => printed_cells(line).join("|")) == [
      "Old bill|10|10.00",
      "A|2026-09-15|2026-09-16|5|1.00|-|-10|-10.00|bought on resale, now charged to Bob",
      "B|2026-09-15|2026-09-16|5|-|1.00|+10|+10.00|bought on resale, was charged to Bob",
      "New bill|10|10.00",
    ]
  })
}

test "a comparison that doesn't add up isn't printed" with scenarios {
  Legacy.bill.answer_next([])
  with_example_ledger("", () => {
    expect run_command("compare ledger.csv --through 2026-11-05") == CommandResult {
      exit_code: 3,
      stderr: "tea-rent: can't explain the old module's bill to Kericho Hills for lot K101\n",
    }
  })
}

// The reports themselves are set beside the model in statements.tests and comparison.tests.
test "a generated ledger has the model's period, exit code and faulty rows" (draw: Draw)
    with scenarios {
  season = draw.season()
  expected = Model(season)
  billed = bill_as_in(expected)
  var options = " --through {model.date(expected.last_day)}"
  if season.from is some(day) { options.add(" --from {model.date(day)}") }

  with_ledger(expected.csv, () => {
    outcome = run_command("statements ledger.csv{options}")
    if expected.first_day > expected.last_day {
      expect outcome.exit_code == 2 and outcome.stdout == ""
      return
    }

    expect outcome.stdout == statements.report(billed)
    expect outcome.exit_code == if expected.stopped_lots().is_empty() { 0 } else { 1 }
    expect run_command("compare ledger.csv{options}")
      == CommandResult { ..outcome, stdout: comparison.report(billed) }

    complaints = outcome.stderr.lines().sorted()
    expect complaints.size == expected.stopped_lots().size
    for position, lot in expected.stopped_lots() {
      fault = lot.fault else panic("the lot was stopped")
      line = printed_number(complaints[position].words().get(7) else "")
      expect complaints[position].starts_with("tea-rent: Lot {lot.number} isn't billed: on line")
      expect expected.csv.lines()[line - 1] == fault.row.text
      expect complaints[position].ends_with("holds {fault.held} on {model.date(fault.row.day)}.")
    }
  })
}
