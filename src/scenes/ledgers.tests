// The ledgers that the scenes of several subjects start from.
import ../main { with_ledger }

pub const example_ledger: [u8] = embed "../../examples/ledger.csv"
pub const example_statements: [u8] = embed "../../examples/statements.txt"
pub const example_comparison: [u8] = embed "../../examples/comparison.txt"

// Runs a scene on a machine whose ledger.csv is the example ledger, followed by these rows.
pub fn with_example_ledger(more_rows: Str, scene: fn()) {
  with_ledger(example_ledger.utf8_lossy() + more_rows, scene)
}
