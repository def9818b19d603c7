// Reads the ledger's CSV text as rows, one to a line.
import csv
import time
import ./lot { Sacks }
import ./names

pub data InvalidLedger { message: Text }

pub type Event = receive | sell | divide | collect

Event is Shown {
  fn text(self) -> Text { "{@name}" }
}

// An event may be typed in any case.
Event is FromText {
  misfit = "must be one of the allowed values (receive, sell, divide, collect)"
  fn read(text: Str) -> Event? { Event.from_name(text.lower_ascii()) }
}

pub data Row {
  date: time.Date,
  event: Event,
  lot: Text,
  sacks: Sacks,
  owner: Text,
  to: Text,
  grade: Text,
}

Row is csv.Csv

pub fn invalid(line: Int, problem: Str) -> InvalidLedger {
  InvalidLedger { message: "line {line}: {problem}" }
}

// Two stray quotes, such as ditto marks, make one cell of the rows between them, and nothing tells
// that from a long note. So every row has to stay on its line. One that doesn't is refused for
// that, and by the line where it starts, whatever else is wrong with it.
fn next_row(edit reader: csv.Reader) -> Bool {
  has_row = reader.next() catch e {
    // `reader.line` is where the row starts, and `e.line` is where the reader found the fault. It
    // can only have reached a later line through a line break inside a quoted cell.
    if e.line > reader.line or has_line_break(reader.row) { fail runs_on(reader.line) }
    fail e
  }

  if has_row and has_line_break(reader.row) { fail runs_on(reader.line) }
  has_row
}

fn has_line_break(cells: [Text]) -> Bool { cells.any(cell => cell.has('\n') or cell.has('\r')) }

fn runs_on(line: Int) -> InvalidLedger {
  invalid(line, "a cell has a line break, or a ditto mark runs on")
}

const blanks = ascii_set(" \t")

fn is_blank_line(line: Str) -> Bool { line.trim_suffix("\r").trim_chars(blanks).is_empty() }

// Returns a reader that's at the header, which is the first row that isn't a blank line.
fn find_header(text: Str, lines: [Str]) -> csv.Reader? {
  var reader = csv.reader(text, ',')
  loop {
    has_row = next_row(edit reader) catch e {
      // The reader refuses a last line that ends in a lone CR, even if it's blank.
      if is_blank_line(lines[reader.line - 1]) { return none }
      fail e
    }

    if not has_row { return none }
    if not is_blank_line(lines[reader.line - 1]) { return reader }
  }
}

// The CSV reader refuses any repeated heading. So the real ones are spelled as Row spells them, and
// each ignored one is replaced by its position.
fn plain_header(cells: [Text]) -> Text {
  columns = csv.column_names<Row>()
  var headings = List<Text>()
  for position, cell in cells {
    heading = cell.trim().lower_ascii()
    headings.push(if columns.has(heading) { heading } else { "{position}" })
  }

  headings.join(",")
}

// Returns the text as the CSV reader needs it, with a plain header. That reader skips only lines
// that are quite empty, so blank ones are emptied. They aren't removed, so that the others keep
// their numbers.
fn tidied(file: Str) -> Text {
  text = file.trim_prefix("\u{feff}")
  var lines = text.split('\n').map(line => if is_blank_line(line) { "" } else { line })
  header = find_header(text, lines) else return lines.join("\n")
  headings = plain_header(header.row)
  lines[header.line - 1] = headings
  lines.join("\n")
}

fn read_rows(text: Str, handle: fn(Row, Int) fails InvalidLedger) {
  tidy_text = tidied(text)
  var reader = csv.named_reader(tidy_text, ',')
  for column in csv.column_names<Row>() {
    if not reader.names.has(column) {
      fail invalid(reader.line, "the header has no `{column}` column")
    }
  }

  while next_row(edit reader) {
    if reader.row.all(cell => names.is_blank(cell)) { continue }
    handle(reader.decode<Row>(csv.RecordOptions { trim_cells: true }), reader.line)
  }
}

// Passes each row to `handle` with its line number, so the first faulty line is the one refused.
pub fn each_row(text: Str, handle: fn(Row, Int) fails InvalidLedger) {
  read_rows(text, handle) catch e {
    fail match e {
      InvalidLedger(problem) => problem
      csv.ParseError(problem) => InvalidLedger { message: "{problem}" }
      csv.RecordError(problem) => InvalidLedger { message: "{problem}" }
    }
  }
}
