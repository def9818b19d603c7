// What `statements` and `compare` say about a stopped lot.
import server/scenarios { CommandResult, run_command }
import ../fixtures { header }
import ../main { with_ledger }
import ./ledgers { example_comparison, example_statements, with_example_ledger }

const overdrawn_lot = """
  2026-09-02,receive,N7,20,Tinderet Estate,,PD
  2026-09-15,sell,N7,10,Tinderet Estate,Pwani Exports,
  2026-10-01,collect,N7,11,Pwani Exports,,
  """

const overdrawn_explanation = "Lot N7 isn't billed: on line 11, "
  + "Pwani Exports collects 11 sacks of N7, but holds 10 on 2026-10-01.\n"

test "a stopped lot is on its owners' statements, with nothing charged" with scenarios {
  notice = "Lot N7, with any lots divided from it, isn't billed: its stock doesn't add up.\n"
  with_example_ledger(overdrawn_lot, () => {
    expect run_command("statements ledger.csv --through 2026-11-05") == CommandResult {
      exit_code: 1,
      stdout: "{example_statements.utf8_lossy()}{notice}\nStatement for Tinderet Estate\n{notice}",
      stderr: "tea-rent: {overdrawn_explanation}",
    }
  })
}

test "a stopped lot is left out of both sides of the comparison" with scenarios {
  notice = "Lot N7 is left out of both: its stock doesn't add up.\n"
  with_example_ledger(overdrawn_lot, () => {
    expect run_command("compare ledger.csv --through 2026-11-05") == CommandResult {
      exit_code: 1,
      stdout: example_comparison.utf8_lossy().replace("KES\n", "KES\n{notice}"),
      stderr: "tea-rent: {overdrawn_explanation}",
    }
  })
}

test "someone who collects from a lot that was never theirs is told that it's stopped"
    with scenarios {
  with_example_ledger("2026-10-01,collect,K101,1,Zanzibar Teas,,", () => {
    outcome = run_command("statements ledger.csv --through 2026-11-05")
    expect outcome.exit_code == 1
    expect outcome.stdout.contains("Statement for Zanzibar Teas\nLot K101, with any lots divided")
  })
}

test "a row after the period stops its lot, and is named by the file's own line" with scenarios {
  text = "{header}2026-09-01,receive,K1,10,Nandi,,PD\n  \n"
    + "2026-10-15,collect,K1,10,Pwani Exports,,\n2026-10-15,sell,K1,10,Nandi,Pwani Exports,\n"
  notice = "Lot K1, with any lots divided from it, isn't billed: its stock doesn't add up.\n"
  with_ledger(text, () => {
    expect run_command("statements ledger.csv --through 2026-09-30") == CommandResult {
      exit_code: 1,
      stdout: "Rent from 2026-09-01 through 2026-09-30, in KES\n\n"
        + "Statement for Nandi\n{notice}\nStatement for Pwani Exports\n{notice}",
      stderr: "tea-rent: Lot K1 isn't billed: on line 4, "
        + "Pwani Exports collects 10 sacks of K1, but holds 0 on 2026-10-15.\n",
    }
  })
}

test "the lots beside a stopped one are compared, and their differences explained" with scenarios {
  text = header + """
    2026-09-01,receive,K1,10,Farm,,BP1
    2026-09-01,receive,N7,5,Nandi,,PD
    2026-09-10,sell,K1,10,Farm,Ann,
    2026-09-20,collect,N7,6,Nandi,,
    2026-09-28,collect,K1,4,Ann,,
    2026-10-05,sell,K1,2,Ann,Bob,
    """
  with_ledger(text, () => {
    expect run_command("compare ledger.csv --through 2026-10-12") == CommandResult {
      exit_code: 1,
      stdout: """
        Old and new rent from 2026-09-01 through 2026-10-12, in KES
        Lot N7 is left out of both: its stock doesn't add up.

                         Old     Old        New     New  Change in   Change
                   sack-days    rent  sack-days    rent  sack-days  in rent
        Producers        160  192.00        160  192.00          0     0.00
          Farm           160  192.00        160  192.00          0     0.00
        Buyers           190  246.00        130  199.20        -60   -46.80
          Ann            190  246.00        114  170.40        -76   -75.60
          Bob              0    0.00         16   28.80        +16   +28.80
        Everyone         350  438.00        290  391.20        -60   -46.80

        Differences for Ann, as a buyer
        Lot       From        Through     Sacks  Old rate  New rate  Sack-days    Rent  Reason
        Old bill                                                           190  246.00
        K1        2026-09-28  2026-10-09      4      1.20         -        -48  -57.60  already collected
        K1        2026-10-01  2026-10-04      6      1.20      1.80          0  +14.40  24 sack-days aged from arrival, not from the sale
        K1        2026-10-05  2026-10-09      4      1.20      1.80          0  +12.00  20 sack-days aged from arrival, not from the sale
        K1        2026-10-05  2026-10-09      2      1.20         -        -10  -12.00  bought on resale, now charged to Bob
        K1        2026-10-10  2026-10-12      2      1.80         -         -6  -10.80  bought on resale, now charged to Bob
        K1        2026-10-10  2026-10-12      4      1.80         -        -12  -21.60  already collected
        New bill                                                           114  170.40

        Differences for Bob, as a buyer
        Lot       From        Through     Sacks  Old rate  New rate  Sack-days    Rent  Reason
        Old bill                                                             0    0.00
        K1        2026-10-05  2026-10-12      2         -      1.80        +16  +28.80  bought on resale, was charged to Ann
        New bill                                                            16   28.80

        """,
      stderr: "tea-rent: Lot N7 isn't billed: on line 5, "
        + "Nandi collects 6 sacks of N7, but holds 5 on 2026-09-20.\n",
    }
  })
}
