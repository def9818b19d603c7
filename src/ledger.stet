// Reads the warehouse's ledger, and sorts its rows into the lots that were received.
import csv
import time
import ./days { Day }
import ./lot { Action, Lot, Movement, Receipt, Sacks, is_in_date_order, is_sound }
import ./names { Names }
import ./stock
import ./tariff { Tariff }

pub type Ledger { pub readonly lots: List<Lot> }
  claim every received in @lots { is_in_date_order(received.movements) }

pub data InvalidLedger { message: Text }

type Event = receive | sell | divide | collect

Event is Shown {
  fn text(self) -> Text { "{@name}" }
}

// An event may be typed in any case.
Event is FromText {
  misfit = "must be one of the allowed values (receive, sell, divide, collect)"
  fn read(text: Str) -> Event? { Event.from_name(text.lower_ascii()) }
}

data Row {
  date: time.Date,
  event: Event,
  lot: Text,
  sacks: Sacks,
  owner: Text,
  to: Text,
  grade: Text,
}

Row is csv.Csv

// The rows that have been read so far.
type Entries {
  lots: List<Lot> = [],
  movements: List<Movement> = [],
  owners: Names = Names.new(),
  numbers: Names = Names.new(),
  created_on_line: Map<Text, Int> = Map(),
}
  claim every received in @lots { received.movements.is_empty() }

fn invalid(line: Int, problem: Str) -> InvalidLedger {
  InvalidLedger { message: "line {line}: {problem}" }
}

fn read_name(edit known: Names, cell: Str, column: Str, line: Int) -> Text {
  name = names.spelling_in(cell)
  if names.is_blank(name) { fail invalid(line, "`{column}` is empty") }
  if name.chars.any(char => char.is_unsafe_to_print()) {
    fail invalid(line, "`{column}` has a control character")
  }

  if not names.has_letter_or_digit(name) { fail invalid(line, "`{column}` has no letter or digit") }
  known.add(name)
}

fn Entries.create_number(edit self, number: Str, line: Int) {
  if @created_on_line.get(number) is some(earlier) {
    fail invalid(line, "lot {number} was already created on line {earlier}")
  }

  @created_on_line[number] = line
}

fn Entries.add(edit self, row: Row, line: Int, tariffs: Map<Text, Tariff>) {
  day = row.date.day_number()
  number = read_name(edit @numbers, row.lot, "lot", line)
  owner = read_name(edit @owners, row.owner, "owner", line)
  if row.event is :receive | :collect and not names.is_blank(row.to) {
    fail invalid(line, "`to` is only for sell and divide")
  }

  action: Action = match row.event {
    :receive => {
      grade = names.choose(tariffs.keys(), row.grade)
        else fail invalid(line, "`grade` must be one of {tariffs.keys().join(", ")}")
      @create_number(number, line)
      receipt = Receipt { day, lot: number, producer: owner, sacks: row.sacks }
      @lots.push(Lot { receipt, grade, typed_grade: row.grade, tariff: tariffs[grade] })
      return
    }
    :sell => {
      buyer = read_name(edit @owners, row.to, "to", line)
      if buyer == owner {
        fail invalid(line, "{owner} is both the seller and the buyer")
      }

      :sell(buyer)
    }
    :divide => {
      new_lot = read_name(edit @numbers, row.to, "to", line)
      @create_number(new_lot, line)
      :divide(new_lot)
    }
    :collect => :collect
  }

  @movements.push(Movement { line, day, lot: number, owner, sacks: row.sacks, action })
}

// Maps each lot number to the position of the received lot that it descends from. This ends,
// because no number is created twice.
fn Entries.origins(self) -> Map<Text, Int> {
  var parts = Map<Text, List<Text>>(), origins = Map<Text, Int>()
  for movement in @movements {
    if movement.action is :divide(new_lot) { parts.get_or_insert(movement.lot, []).push(new_lot) }
  }

  for position, received in @lots {
    var waiting: List<Text> = [received.receipt.lot]
    while waiting.pop() is some(number) {
      if parts.get(number) is some(divided) { waiting.extend(divided) }
      origins[number] = position
    }
  }

  origins
}

// Two stray quotes, such as ditto marks, make one cell of the rows between them, and nothing tells
// that from a long note. So every row has to stay on its line. One that doesn't is refused for
// that, and by the line where it starts, whatever else is wrong with it.
fn next_row(edit reader: csv.Reader) -> Bool {
  has_row = reader.next() catch e {
    if e.line > reader.line or has_line_break(reader.row) { fail runs_on(reader.line) }
    fail e
  }

  if has_row and has_line_break(reader.row) { fail runs_on(reader.line) }
  has_row
}

fn has_line_break(cells: [Text]) -> Bool { cells.any(cell => cell.has('\n') or cell.has('\r')) }

fn runs_on(line: Int) -> InvalidLedger {
  invalid(line, "a cell has a line break, or a ditto mark runs on")
}

const blanks = ascii_set(" \t")

// The CSV reader skips only lines that are quite empty. Blank ones are emptied and not removed, so
// that the others keep their numbers.
fn with_blank_lines_emptied(text: Str) -> Text {
  text.trim_prefix("\u{feff}")
    .split('\n')
    .map(line => if line.trim_suffix("\r").trim_chars(blanks).is_empty() { "" } else { line })
    .join("\n")
}

// The CSV reader refuses any repeated heading. So the header is written again, with the real
// headings as Row spells them and each ignored one replaced by its position.
fn with_plain_header(text: Str) -> Text {
  var header = csv.reader(text, ','), headings = List<Text>()
  if not next_row(edit header) { return text }
  columns = csv.column_names<Row>()
  for position, cell in header.row {
    heading = cell.trim().lower_ascii()
    headings.push(if columns.has(heading) { heading } else { "{position}" })
  }

  var lines = text.split('\n').list()
  lines[header.line - 1] = headings.join(",")
  lines.join("\n")
}

fn read_entries(text: Str, tariffs: Map<Text, Tariff>) -> Entries {
  tidied = with_plain_header(with_blank_lines_emptied(text))
  var reader = csv.named_reader(tidied, ','), entries = Entries {}
  for column in csv.column_names<Row>() {
    if not reader.names.has(column) {
      fail invalid(reader.line, "the header has no `{column}` column")
    }
  }

  while next_row(edit reader) {
    if reader.row.all(cell => names.is_blank(cell)) { continue }
    entries.add(reader.decode<Row>(csv.RecordOptions { trim_cells: true }), reader.line, tariffs)
  }

  entries
}

// Gives each movement to the received lot that its own lot descends from.
fn Entries.into_lots(take self) -> List<Lot> {
  claim if succeeds {
    result.map(received => received.receipt) == (old @lots).map(received => received.receipt)
  }

  claim if succeeds {
    every received in result { is_in_date_order(received.movements) }
  }

  // No row is lost or counted twice.
  claim if succeeds {
    every movement: Movement {
      result.sum(received => received.movements.count_of(movement))
        == (old @movements).count_of(movement)
    }
  }

  // The sort is stable, so the rows for one day stay in the file's order.
  @movements.sort_by_int(movement => movement.day)
  origins = @origins()
  movements = take @movements
  var lots = take @lots
  for at, movement in movements {
    invariant every received in lots {
      if received.movements.last() is some(last) { at > 0 and last.day <= movements[at - 1].day }
    }

    invariant every other: Movement {
      lots.sum(received => received.movements.count_of(other)) == movements[..at].count_of(other)
    }

    // A mistyped number means that some other lot is missing a row, and there's no telling which.
    origin = origins.get(movement.lot)
      else fail invalid(movement.line, "lot {movement.lot} was never received or divided off")
    lots[origin].movements.push(movement)
  }

  lots
}

pub fn read(text: Str, tariffs: Map<Text, Tariff>) -> Ledger {
  entries = read_entries(text, tariffs) catch e {
    fail match e {
      InvalidLedger(problem) => problem
      csv.ParseError(problem) => InvalidLedger { message: "{problem}" }
      csv.RecordError(problem) => InvalidLedger { message: "{problem}" }
    }
  }

  Ledger { lots: entries.into_lots() }
}

spec fn Ledger.has_billed_row_on(self, day: Int) -> Bool {
  @lots.any(received => is_sound(received.receipt, received.movements) and received.has_row_on(day))
}

// Returns the day of the earliest row, or none if there are no rows. A stopped lot's dates may be
// what's wrong with it, so they count only if there's nothing to bill.
pub fn Ledger.first_day(self) -> Day? {
  claim (result is none) == @lots.is_empty()

  // No row of a billed lot is earlier than this day, and no stopped lot makes it earlier.
  claim every day: Int {
    if @has_billed_row_on(day) and result is some(first) {
      first <= day and @has_billed_row_on(first)
    }
  }

  billable = @lots.filter(received => stock.adds_up(received.receipt, received.movements))
  prove every day: Int {
    @has_billed_row_on(day) == billable.any(received => received.has_row_on(day))
  }

  if billable.is_empty() { earliest_day(@lots) } else { earliest_day(billable) }
}

fn earliest_day(lots: [Lot]) -> Day? {
  claim (result is none) == lots.is_empty()
  claim if result is some(first) {
    lots.any(received => received.has_row_on(first)) and every received in lots, day: Int {
      if received.has_row_on(day) { first <= day }
    }
  }

  dated = lots.flat_map(
    received => received.movements.map(movement => movement.day) + [received.receipt.day]
  )

  dated.min()
}
