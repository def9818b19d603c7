// Which days a report covers, and how far a mistyped date can reach.
import server/scenarios { CommandResult, run_command, write_file }
import ../fixtures { header, printed_cells }
import ../main { with_ledger }
import ../model { Draw, Model }
import ./ledgers { with_example_ledger }

const mistyped_collection = header + """
  2026-09-01,receive,K1,10,Kericho Hills,,BP1
  2026-09-19,collect,K1,5,Kericho Hills,,
  2026-09-01,receive,K2,10,Nandi,,PD
  2062-09-19,collect,K2,10,Nandi,,
  """

// Returns the lines of a report that charge, or explain a charge, for any lot but K0 and its parts.
fn lines_for_other_lots(report: Str) -> List<List<Text>> {
  report.lines()
    .filter(line => line.starts_with("K") and not line.starts_with("K0"))
    .map(line => printed_cells(line))
}

test "a period includes both of its dates, and doesn't change the tea's age" with scenarios {
  with_example_ledger("", () => {
    expect run_command("statements ledger.csv --from 2026-11-01 --through 2026-11-02").stdout == """
      Rent from 2026-11-01 through 2026-11-02, in KES

      Statement for Baraka Blenders
      Lot     From        Through     Sacks  Sack-days  Rate  Amount  Basis
      K101-A  2026-11-01  2026-11-02     10         20  2.70   54.00  bought on resale
      Free                                           0          0.00
      Due                                           20         54.00

      """
  })
}

test "nothing is billed without --through" with scenarios {
  command = each("statements", "compare")
  options = each("", " --from 2026-09-01")
  with_ledger(mistyped_collection, () => {
    outcome = run_command("{command} ledger.csv{options}")
    expect outcome.exit_code == 2 and outcome.stdout == ""
    expect outcome.stderr.contains("--through")
  })
}

test "a mistyped year that still adds up is billed no further than --through" with scenarios {
  with_ledger(mistyped_collection, () => {
    expect run_command("statements ledger.csv --through 2026-09-30") == CommandResult {
      stdout: """
        Rent from 2026-09-01 through 2026-09-30, in KES

        Statement for Kericho Hills
        Lot   From        Through     Sacks  Sack-days  Rate  Amount  Basis
        K1    2026-09-01  2026-09-07     10         70  free    0.00  before auction
        K1    2026-09-08  2026-09-18     10        110  1.20  132.00  before auction
        K1    2026-09-19  2026-09-30      5         60  1.20   72.00  before auction
        Free                                        70          0.00
        Due                                        170        204.00

        Statement for Nandi
        Lot   From        Through     Sacks  Sack-days  Rate  Amount  Basis
        K2    2026-09-01  2026-09-07     10         70  free    0.00  before auction
        K2    2026-09-08  2026-09-30     10        230  1.00  230.00  before auction
        Free                                        70          0.00
        Due                                        230        230.00

        """,
    }
  })
}

test "a mistyped year in a stopped lot doesn't lengthen anyone else's bill" with scenarios {
  rows = """
    2026-10-29,receive,P1,10,Zanzibar Teas,,PD
    2062-09-02,receive,N7,20,Tinderet Estate,,PD
    {each(2026, 2006)}-10-01,collect,N7,20,Tinderet Estate,,
    """
  with_example_ledger(rows, () => {
    outcome = run_command("statements ledger.csv --through 2026-11-05")
    lines = outcome.stdout.lines()
    expect printed_cells(lines[lines.size - 1]) == ["Due", "10", "10.00"]
    expect lines[0] == "Rent from 2026-09-01 through 2026-11-05, in KES"
    expect outcome.exit_code == 1
  })
}

test "no date in one lot changes what's charged for another" (
  draw: Draw,
  position: Size,
  mistyped: model.Date,
  is_decades_out: Bool,
) with scenarios {
  season = draw.season()
  expected = Model(season)
  row = expected.lots[0].rows[position % expected.lots[0].rows.size]
  day = if is_decades_out { mistyped * 365 } else { mistyped }
  retyped = row.text.replace(model.date(row.day), model.date(day))
  var options = " --through {model.date(expected.last_day)}"
  if season.from is some(from) { options.add(" --from {model.date(from)}") }

  with_ledger(expected.csv, () => {
    write_file("retyped.csv", expected.csv.replace(row.text, retyped))
    for command in ["statements", "compare"] {
      expect lines_for_other_lots(run_command("{command} retyped.csv{options}").stdout)
        == lines_for_other_lots(run_command("{command} ledger.csv{options}").stdout)
    }
  })
}
