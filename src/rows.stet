// Reads the ledger's CSV text as rows, one to a line.
import csv
import time
import ./lot { Sacks }
import ./names

pub data InvalidLedger { message: Text }

pub type Event = receive | sell | divide | collect

Event is Shown {
  fn text(self) -> Text { "{@name}" }
}

// An event may be typed in any case.
Event is FromText {
  misfit = "must be one of the allowed values (receive, sell, divide, collect)"
  fn read(text: Str) -> Event? { Event.from_name(text.lower_ascii()) }
}

pub data Row {
  date: time.Date,
  event: Event,
  lot: Text,
  sacks: Sacks,
  owner: Text,
  to: Text,
  grade: Text,
}

Row is csv.Csv

pub fn invalid(line: Int, problem: Str) -> InvalidLedger {
  InvalidLedger { message: "line {line}: {problem}" }
}

// Two stray quotes, such as ditto marks, make one cell of the rows between them, and nothing tells
// that from a long note. So every row has to stay on its line. One that doesn't is refused for
// that, and by the line where it starts, whatever else is wrong with it.
fn next_row(edit reader: csv.Reader) -> Bool {
  has_row = reader.next() catch e {
    if e.line > reader.line or has_line_break(reader.row) { fail runs_on(reader.line) }
    fail e
  }

  if has_row and has_line_break(reader.row) { fail runs_on(reader.line) }
  has_row
}

fn has_line_break(cells: [Text]) -> Bool { cells.any(cell => cell.has('\n') or cell.has('\r')) }

fn runs_on(line: Int) -> InvalidLedger {
  invalid(line, "a cell has a line break, or a ditto mark runs on")
}

const blanks = ascii_set(" \t")

// The CSV reader skips only lines that are quite empty. Blank ones are emptied and not removed, so
// that the others keep their numbers.
fn with_blank_lines_emptied(text: Str) -> Text {
  text.trim_prefix("\u{feff}")
    .split('\n')
    .map(line => if line.trim_suffix("\r").trim_chars(blanks).is_empty() { "" } else { line })
    .join("\n")
}

// The CSV reader refuses any repeated heading. So the header is written again, with the real
// headings as Row spells them and each ignored one replaced by its position.
fn with_plain_header(text: Str) -> Text {
  var header = csv.reader(text, ','), headings = List<Text>()
  if not next_row(edit header) { return text }
  columns = csv.column_names<Row>()
  for position, cell in header.row {
    heading = cell.trim().lower_ascii()
    headings.push(if columns.has(heading) { heading } else { "{position}" })
  }

  var lines = text.split('\n').list()
  lines[header.line - 1] = headings.join(",")
  lines.join("\n")
}

fn read_rows(text: Str, handle: fn(Row, Int) fails InvalidLedger) {
  tidied = with_plain_header(with_blank_lines_emptied(text))
  var reader = csv.named_reader(tidied, ',')
  for column in csv.column_names<Row>() {
    if not reader.names.has(column) {
      fail invalid(reader.line, "the header has no `{column}` column")
    }
  }

  while next_row(edit reader) {
    if reader.row.all(cell => names.is_blank(cell)) { continue }
    handle(reader.decode<Row>(csv.RecordOptions { trim_cells: true }), reader.line)
  }
}

// Passes each row to `handle` with its line number, so the first faulty line is the one refused.
pub fn each_row(text: Str, handle: fn(Row, Int) fails InvalidLedger) {
  read_rows(text, handle) catch e {
    fail match e {
      InvalidLedger(problem) => problem
      csv.ParseError(problem) => InvalidLedger { message: "{problem}" }
      csv.RecordError(problem) => InvalidLedger { message: "{problem}" }
    }
  }
}
