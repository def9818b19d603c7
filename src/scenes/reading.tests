// What a clerk may type in a ledger, and what's refused, as it's seen from the command line.
import server/scenarios { CommandResult, run_command }
import ../fixtures { columns, header }
import ../main { refused, with_ledger }

test "a ledger with capitals, blank lines and two note columns is billed" with scenarios {
  text = "  \n{columns},note,note\n"
    + "2026-09-01,RECEIVE,K1,10,Nandi,,PD,dry,bay 4\n   \n"
    + "2026-09-08,Sell,K1,10,Nandi,Pwani Exports,,,\n"
    + "2026-09-24,Divide,K1,4,Pwani Exports,K1-A,,,bay 2\n\t\n"
    + "2026-09-26,Collect,K1,6,Pwani Exports,,,,\n"
  with_ledger(text, () => {
    outcome = run_command("statements ledger.csv --from 2026-09-20 --through 2026-09-30")
    expect outcome == CommandResult {
      stdout: """
        Rent from 2026-09-20 through 2026-09-30, in KES

        Statement for Nandi
        Lot   From        Through     Sacks  Sack-days  Rate  Amount  Basis
        K1    2026-09-20  2026-09-21     10         20  1.00   20.00  grace period
        Free                                         0          0.00
        Due                                         20         20.00

        Statement for Pwani Exports
        Lot   From        Through     Sacks  Sack-days  Rate  Amount  Basis
        K1    2026-09-22  2026-09-23     10         20  1.00   20.00  bought at auction
        K1    2026-09-24  2026-09-25      6         12  1.00   12.00  bought at auction
        K1-A  2026-09-24  2026-09-30      4         28  1.00   28.00  bought at auction
        Free                                         0          0.00
        Due                                         60         60.00

        """,
    }
  })
}

test "a second column of sacks is refused" with scenarios {
  text = "{columns},Sacks\n2026-09-01,receive,K1,10,Nandi,,PD,12\n"
  with_ledger(text, () => {
    expect run_command("statements ledger.csv --through 2026-09-30")
      == refused("ledger.csv: two columns have the same name, on line 1")
  })
}

test "ditto marks can't swallow a row, however short it is or its line ends" with scenarios {
  rows = each(
    "2026-09-01,receive,K1,10,Farm,,BP1,\"\n2026-09-10,collect,K1,5,Farm,,\"\n",
    "2026-09-01,receive,K1,10,Farm,,\"\n2026-09-10,collect,K1,5,Farm,,,\"\n",
    "2026-09-01,receive,K1,10,Farm,,BP1,\"\r2026-09-10,collect,K1,5,Farm,,,\"\n",
  )
  with_ledger("{columns},note\n{rows}", () => {
    expect run_command("statements ledger.csv --through 2026-09-30")
      == refused("ledger.csv: line 2: a cell has a line break, or a ditto mark runs on")
  })
}

test "five apostrophes make one owner, and none makes another" with scenarios {
  text = header + """
    2026-09-01,receive,M1,3,Muranga Tea,,BMF
    2026-09-01,receive,K1,10,Murang’a Tea,,BP1
    2026-09-01,receive,K2,20,Murang'a Tea,,PD
    2026-09-09,collect,K1,4,Murang`a Tea,,
    2026-09-10,collect,K1,6,MURANGʼA TEA,,
    2026-09-10,collect,K2,5,Murang‘a Tea,,
    """
  with_ledger(text, () => {
    outcome = run_command("statements ledger.csv --from 2026-09-08 --through 2026-09-10")
    expect outcome == CommandResult {
      stdout: """
        Rent from 2026-09-08 through 2026-09-10, in KES

        Statement for Murang’a Tea
        Lot   From        Through     Sacks  Sack-days  Rate  Amount  Basis
        K1    2026-09-08  2026-09-08     10         10  1.20   12.00  before auction
        K1    2026-09-09  2026-09-09      6          6  1.20    7.20  before auction
        K2    2026-09-08  2026-09-09     20         40  1.00   40.00  before auction
        K2    2026-09-10  2026-09-10     15         15  1.00   15.00  before auction
        Free                                         0          0.00
        Due                                         71         74.20

        Statement for Muranga Tea
        Lot   From        Through     Sacks  Sack-days  Rate  Amount  Basis
        M1    2026-09-08  2026-09-10      3          9  0.80    7.20  before auction
        Free                                         0          0.00
        Due                                          9          7.20

        """,
    }
  })
}

test "another apostrophe doesn't let an owner sell to themselves" with scenarios {
  text = header + """
    2026-09-01,receive,K1,10,Murang'a Tea,,BP1
    2026-09-02,sell,K1,10,Murang'a Tea,Murang’a Tea,
    """
  with_ledger(text, () => {
    expect run_command("statements ledger.csv --through 2026-09-30")
      == refused("ledger.csv: line 3: Murang'a Tea is both the seller and the buyer")
  })
}

test "a ditto mark isn't an owner" with scenarios {
  text = header
    + "2026-09-01,receive,K1,10,Farm,,BP1\n2026-09-01,receive,K2,10,\"\"\"\",,BP1\n"
    + "2026-09-01,receive,K3,10,Nandi,,PD\n2026-09-01,receive,K4,10,\"\"\"\",,PD\n"
  with_ledger(text, () => {
    expect run_command("statements ledger.csv --through 2026-09-30")
      == refused("ledger.csv: line 3: `owner` has no letter or digit")
  })
}

test "what nobody can see doesn't refuse a ledger, and no direction mark is printed"
    with scenarios {
  text = header
    + "2026-09-01,receive,\u{202a}K1\u{202c},10,Farm\u{200e},\u{200b},BP1\n"
    + "2026-09-10,collect,K1,5,\u{2066}Farm\u{2069},\u{a0},\n"
  with_ledger(text, () => {
    expect run_command("statements ledger.csv --through 2026-09-30") == CommandResult {
      stdout: """
        Rent from 2026-09-01 through 2026-09-30, in KES

        Statement for Farm
        Lot   From        Through     Sacks  Sack-days  Rate  Amount  Basis
        K1    2026-09-01  2026-09-07     10         70  free    0.00  before auction
        K1    2026-09-08  2026-09-09     10         20  1.20   24.00  before auction
        K1    2026-09-10  2026-09-30      5        105  1.20  126.00  before auction
        Free                                        70          0.00
        Due                                        125        150.00

        """,
    }
  })
}
