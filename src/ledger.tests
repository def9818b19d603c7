// The helpers here also serve rows.tests and entries.tests.
import ./fixtures { header, leaf_tariff }
import ./lot { Receipt }
import ./model { Grade }

pub const opening = "{header}1970-01-01,receive,K1,40,Farm,,BP1\n"

pub fn read_leaf(text: Str) -> Ledger { read(text, Map.of_pairs([("BP1", leaf_tariff)])) }

// Returns why a ledger is refused if these rows follow its opening.
pub fn refusal(rows: Str) -> Text {
  _ = read_leaf(opening + rows) catch e { return e.message }
  "accepted"
}

pub fn read_model(text: Str) -> List<Lot> {
  read(text, Map.of(Grade.all, grade => ("{grade.code}", leaf_tariff))).lots
}

test "rows are put in date order, under the lot that was received" {
  rows = """
    1970-01-09,collect,K1-B,1,Farm,,
    1970-01-05,divide,K1,10,Farm,K1-A,
    1970-01-05,divide,K1-A,5,Farm,K1-B,
    1970-01-03,sell,K2,20,Farm,Ann,
    1970-01-02,receive,K2,20,Farm,,BP1
    """
  lots = read_leaf(opening + rows).lots
  expect lots.map(received => received.movements.map(movement => movement.line)) == [[4, 5, 3], [6]]
  expect lots[1].receipt == Receipt { day: 1, lot: "K2", producer: "Farm", sacks: 20 }
}

test "a lot number is created exactly once" {
  taken = "line 3: lot K1 was already created on line 2"
  expect refusal("1970-01-02,receive,k1,1,Ann,,BP1") == taken
  expect refusal("1970-01-02,receive,K 1,1,Ann,,BP1") == taken
  expect refusal("1970-01-02,divide,K1,1,Farm,K1,") == taken
  unknown = "line 3: lot X was never received or divided off"
  expect refusal("1970-01-02,collect,X,1,Farm,,") == unknown
  expect refusal("1970-01-02,divide,X,1,Farm,Y,\n1970-01-02,divide,Y,1,Farm,X,") == unknown
}
