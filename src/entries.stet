// Checks each of the ledger's rows, and enters it as a received lot or a movement.
import ./lot { Action, Lot, Movement, Receipt }
import ./names { Names }
import ./rows { Row, invalid }
import ./tariff { Tariff }

// The rows that have been read so far.
type Entries {
  lots: List<Lot> = [],
  movements: List<Movement> = [],
  owners: Names = Names.new(),
  numbers: Names = Names.new(),
  created_on_line: Map<Text, Int> = Map(),
}
  claim every received in @lots { received.movements.is_empty() }

fn read_name(edit known: Names, cell: Str, column: Str, line: Int) -> Text {
  name = names.spelling_in(cell)
  if names.is_blank(name) { fail invalid(line, "`{column}` is empty") }
  if name.chars.any(char => char.is_unsafe_to_print()) {
    fail invalid(line, "`{column}` has a control character")
  }

  if not names.has_letter_or_digit(name) { fail invalid(line, "`{column}` has no letter or digit") }
  known.add(name)
}

fn Entries.create_number(edit self, number: Str, line: Int) {
  if @created_on_line.get(number) is some(earlier) {
    fail invalid(line, "lot {number} was already created on line {earlier}")
  }

  @created_on_line[number] = line
}

fn Entries.add(edit self, row: Row, line: Int, tariffs: Map<Text, Tariff>) {
  day = row.date.day_number()
  number = read_name(edit @numbers, row.lot, "lot", line)
  owner = read_name(edit @owners, row.owner, "owner", line)
  if row.event is :receive | :collect and not names.is_blank(row.to) {
    fail invalid(line, "`to` is only for sell and divide")
  }

  action: Action = match row.event {
    :receive => {
      grade = names.choose(tariffs.keys(), row.grade)
        else fail invalid(line, "`grade` must be one of {tariffs.keys().join(", ")}")
      @create_number(number, line)
      receipt = Receipt { day, lot: number, producer: owner, sacks: row.sacks }
      @lots.push(Lot { receipt, grade, typed_grade: row.grade, tariff: tariffs[grade] })
      return
    }
    :sell => {
      buyer = read_name(edit @owners, row.to, "to", line)
      if buyer == owner {
        fail invalid(line, "{owner} is both the seller and the buyer")
      }

      :sell(buyer)
    }
    :divide => {
      new_lot = read_name(edit @numbers, row.to, "to", line)
      @create_number(new_lot, line)
      :divide(new_lot)
    }
    :collect => :collect
  }

  @movements.push(Movement { line, day, lot: number, owner, sacks: row.sacks, action })
}

// Returns the received lots, which have no movements yet, and the movements in the file's order.
pub fn read_entries(text: Str, tariffs: Map<Text, Tariff>) -> (List<Lot>, List<Movement>) {
  claim if succeeds {
    every received in result.0 { received.movements.is_empty() }
  }

  var entries = Entries {}
  rows.each_row(text, (row, line) => entries.add(row, line, tariffs))
  (take entries.lots, take entries.movements)
}
