// The ledgers that the scenes of several subjects start from.
import server/scenarios { CommandResult, run_command }
import ../fixtures { header }
import ../main { first_run, with_ledger }

pub const example_ledger: [u8] = embed "../../examples/ledger.csv"
pub const example_statements: [u8] = embed "../../examples/statements.txt"
pub const example_comparison: [u8] = embed "../../examples/comparison.txt"

// Runs a scene on a machine whose ledger.csv is the example ledger, followed by these rows.
pub fn with_example_ledger(more_rows: Str, scene: fn()) {
  with_ledger(example_ledger.utf8_lossy() + more_rows, scene)
}

pub const september = header + """
  2026-09-01,receive,K101,40,Kericho Hills,,BP1
  2026-09-05,sell,K101,40,Kericho Hills,Pwani Exports,
  2026-09-10,receive,M7,20,Murang'a Tea,,PD

  """

pub const september_invoices = """
  Invoice 1 for Kericho Hills, through 2026-09-30, in KES
  Lot   From        Through     Sacks  Sack-days  Rate  Amount  Basis
  K101  2026-09-08  2026-09-18     40        440  1.20  528.00  grace period
  Due                                        440        528.00

  Invoice 2 for Murang'a Tea, through 2026-09-30, in KES
  Lot  From        Through     Sacks  Sack-days  Rate  Amount  Basis
  M7   2026-09-17  2026-09-30     20        280  1.00  280.00  before auction
  Due                                       280        280.00

  Invoice 3 for Pwani Exports, through 2026-09-30, in KES
  Lot   From        Through     Sacks  Sack-days  Rate  Amount  Basis
  K101  2026-09-19  2026-09-30     40        480  1.20  576.00  bought at auction
  Due                                        480        576.00

  """

// Runs a scene on a machine whose book has September's invoices.
pub fn after_september(scene: fn()) {
  with_ledger(september, () => {
    expect run_command(first_run) == CommandResult { stdout: september_invoices }
    scene()
  })
}

pub const september_with_k101_as_k110 = september.replace("K101", "K110")

// Two of September's rows come late, and the collection of 25 sacks stops M7.
pub const october = september + """
  2026-09-25,collect,K101,10,Pwani Exports,,
  2026-09-28,sell,K101,10,Pwani Exports,Baraka Blenders,
  2026-10-05,collect,M7,25,Murang'a Tea,,
  2026-10-06,collect,K101,20,Pwani Exports,,
  2026-10-11,collect,K101,10,Baraka Blenders,,

  """

// Its owner is spelled in another way too.
pub const october_with_m7_put_right =
  october.replace("M7,25", "M7,15").replace("Murang'a Tea", "MURANG’A TEA")

pub const two_lots = header + """
  2026-09-01,receive,K1,10,Nandi,,PD
  2026-09-01,receive,K2,10,Nandi,,PD

  """

pub fn dividing(lot: Str) -> Text { "2026-09-09,divide,{lot},4,Nandi,A1,\n" }

pub fn collecting(lot: Str, sacks: Int, date: Str) -> Text {
  "{date},collect,{lot},{sacks},Nandi,,\n"
}

// Each of Nandi's lots has only 10 sacks.
pub fn stopping(lot: Str) -> Text { collecting(lot, 11, "2026-09-10") }

// Farm's K110 should be K101, and D1 was really divided from K2.
pub const three_lots = header + """
  2026-09-01,receive,K110,10,Farm,,BP1
  2026-09-01,receive,K1,10,Nandi,,BP1
  2026-09-01,receive,K2,10,Nandi,,BP1
  2026-09-10,divide,K1,4,Nandi,D1,
  2026-09-30,collect,K110,10,Farm,,

  """

pub const three_lots_with_k101_and_d1_moved =
  three_lots.replace("K110", "K101").replace("divide,K1", "divide,K2")
