import random
import ./fixtures { columns }
import ./ledger { opening, read_leaf, read_model, refusal }
import ./lot { Movement }
import ./model { Draw, Model }

pub const line_break = "a cell has a line break, or a ditto mark runs on"

type Column = Int where 0 <= it <= 7

fn with_cell(row: Str, column: Column, cell: Str) -> Text {
  var cells = row.split(',').list()
  cells.insert(column, cell)
  "{cells.join(",")}\n"
}

fn in_any_case(word: Str, edit rng: random.Rng) -> Text {
  var typed = ""
  for letter in word.chars {
    typed.add(if rng.below(2) == 0 { "{letter}" } else { "{letter}".upper_ascii() })
  }

  typed
}

// ## The header

table Heading | text: Str {
  note        | "note"
  capital     | " Note"
  empty       | ""
  number      | "1"
  plural      | "dates"
  with_comma  | "\"note,date\""
}

data ExtraColumn { heading: Heading, position: Size }

test "a spreadsheet's habits and a clerk's spellings are accepted" {
  text = "\u{feff}Event, Date,Lot,Sacks,Owner,To,Grade,Note\r\n"
    + "receive,1970-01-01,K1,40,\"Tea, Ltd\",,bp1,wet\r\n,,,,,,,\r\n"
    + "sell, 1970-01-02, k1, 4,\"TEA,  LTD \", Ann,BP1,\r\n"
  expect read_leaf(text).lots[0].movements
    == [Movement { line: 4, day: 1, lot: "K1", owner: "Tea, Ltd", sacks: 4, action: :sell("Ann") }]
}

test "ignored columns never change how a ledger is read, whatever their headings" (
  draw: Draw,
  extras: List<ExtraColumn>,
) {
  lines = Model(draw.season()).csv.lines()
  var wide = " \n"
  for number, line in lines {
    var cells = line.split(',').list()
    for extra in extras {
      cell: Str = if number == 0 { extra.heading.text } else { "7" }
      cells.insert(extra.position % (cells.size + 1), cell)
    }

    wide.add("{cells.join(",")}\n")
  }

  expect read_model(wide) == read_model("\n" + lines.join("\n"))
}

test "a real heading can't be repeated, in any case or place" (column: Column, seed: u32) {
  var rng = random.new(seed)
  for heading in columns.split(',') {
    repeated = with_cell("{columns},note,note", column, " {in_any_case(heading, edit rng)}")
    expect read_leaf(" \n{repeated}") fails InvalidLedger {
      message: "two columns have the same name, on line 2",
    }
  }
}

expect read_leaf("") fails InvalidLedger { message: "line 1: the header has no `date` column" }
expect read_leaf("\nx") fails InvalidLedger { message: "line 2: the header has no `date` column" }

// Only the first line that isn't blank can be the header.
expect read_leaf("Ledger\n{opening}") fails InvalidLedger {
  message: "line 1: the header has no `date` column",
}

test "a ledger of blank lines has no header, however its last line ends" {
  text = each("", "\u{feff}") + each("", "\n", " \r\n\t\n") + each(" ", "\r", " \r")
  expect read_leaf(text) fails InvalidLedger { message: "line 1: the header has no `date` column" }
}

test "a faulty header is refused by its own line, after any blank ones" {
  (ending, message) = each(
    (",\"note\n \n", "a quote isn't closed, on line 3"),
    (",\"note\n \n\"\n", "line 3: {line_break}"),
    (",\"note\n \n\"x\n", "line 3: {line_break}"),
  )
  expect read_leaf(" \r\n\t\n{columns}{ending}") fails InvalidLedger { message }
}

// ## Quotes and line breaks

table Note    | text: Str                          | is_refused: Bool {
  plain       | "wet"                              | false
  quoted      | "\"wet, torn, light, old, dusty, musty, mixed, 5\"\" hole\"" | false
  saved_ditto | "\"\"\"\""                         | false
  two_lines   | "\"wet, torn\nrebagged, weighed\"" | true
  returned    | "\"wet\rtorn\""                    | true
  only_break  | "\"\r\n\""                         | true
  ditto       | "\""                               | true
  unclosed    | "\"wet"                            | true
  inches      | "hole of 5\""                      | true
}

table Ending | text: Str {
  lf         | "\n"
  cr_lf      | "\r\n"
  lone_cr    | "\r"
}

data TypedLine { note: Note, ending: Ending, is_short: Bool }

fn TypedLine.is_sound(self) -> Bool {
  not @note.is_refused and not @is_short and @ending != :lone_cr
}

fn TypedLine.text(self, row: Str, column: Column) -> Text {
  kept = if @is_short { row.replace(",,", ",") } else { row }
  with_cell(kept, min(column, kept.count(",") + 1), @note.text).trim_suffix("\n") + @ending.text
}

test "each line is read as one row, or the first that can't be is refused" (
  heading: Note,
  typed: List<TypedLine>,
  column: Column,
) {
  lines = [TypedLine { note: heading, ending: :lf, is_short: false }] + typed
  var text = lines[0].text(columns, column)
  for number, line in typed {
    text.add(line.text("1970-01-01,receive,K{number},40,Farm,,BP1", column))
  }

  faulty = lines.find_where(line => not line.is_sound())
  accepted = read_leaf(text) catch e {
    named = e.message.cut_text("line ").1?.split_in(ascii_set(": ")).first()?.to_int()
    expect faulty is some(position) and named == position + 1
    return
  }

  expect faulty is none and accepted.lots.size == typed.size
}

test "ditto marks in an ignored column don't swallow a row" {
  rows = "1970-01-02,collect,K1,30,Farm,,\"\n1970-01-03,collect,K1,30,Farm,,\"\n"
  expect refusal(rows) == "line 3: {line_break}"

  in_header = opening.replace("\n", ",\"\n")
  expect read_leaf(in_header) fails InvalidLedger { message: "line 1: {line_break}" }
}

test "blank lines and blank cells don't hide a line break" {
  rows = "1970-01-02,collect,K1,1,Farm,,\"wet\n \t\ntorn\"\n1970-01-03,collect,K1,1,Farm,,"
  expect refusal(rows) == "line 3: {line_break}"
  expect refusal(",,,,,,\"{each("\n", "\r")}\"") == "line 3: {line_break}"
  expect refusal("1970-01-02,collect,K1,1,Farm,,\"\n \n1970-01-03,collect,K1,1,Farm,,\"")
    == "line 3: {line_break}"
}

// ## Blank lines

fn blank_line(edit rng: random.Rng) -> Text {
  List.filled_by(rng.below(4), _ => if rng.below(2) == 0 { " " } else { "\t" }).join("")
}

test "a line of spaces or tabs is skipped, and still counts as a line" {
  text = "  \n{opening}\t\n1970-01-02,collect,K1,5,Farm,,\n \t "
  expect read_leaf(text).lots[0].movements.map(movement => movement.line) == [5]
  expect refusal(" \n1970-01-02,collect,K1,0,Farm,,") == "sacks: must be at least 1, on line 4"
  expect read_leaf(" \nx") fails InvalidLedger {
    message: "line 2: the header has no `date` column",
  }
}

test "a blank line anywhere is read as an empty one" (
  draw: Draw,
  seed: u32,
  has_byte_order_mark: Bool,
  ends_in_cr_lf: Bool,
) {
  var rng = random.new(seed), blank = List<Text>(), empty = List<Text>()
  for line in Model(draw.season()).csv.lines() {
    blank.push(line)
    empty.push(line)
  }

  for _ in 0..=rng.below(8) {
    at = rng.below(blank.size + 1)
    blank.insert(at, blank_line(edit rng))
    empty.insert(at, "")
  }

  start: Str = if has_byte_order_mark { "\u{feff}" } else { "" }
  ending: Str = if ends_in_cr_lf { "\r\n" } else { "\n" }
  expect read_model("{start}{blank.join(ending)}") == read_model(empty.join("\n"))
}

test "a line with anything else on it isn't skipped" {
  line = each(" x", ",", " , ", "\" \"", "\"\"")
  expect refusal(line) == "a row has a different number of cells than the header, on line 3"
}

// ## Events

test "an event may have capitals" {
  rows = "1970-01-02,RECEIVE,K2,5,Farm,,BP1\n1970-01-03,Collect,K2,5,Farm,,"
  expect read_leaf(opening + rows).lots[1].movements
    == [Movement { line: 4, day: 2, lot: "K2", owner: "Farm", sacks: 5, action: :collect }]
}

test "the case of its events never changes how a ledger is read" (draw: Draw, seed: u32) {
  plain = Model(draw.season()).csv
  var rng = random.new(seed), retyped = ""
  for line in plain.lines() {
    event = line.split(',').list()[1]
    retyped.add("{line.replace(event, in_any_case(event, edit rng))}\n")
  }

  expect read_model(retyped) == read_model(plain)
}

test "a word that's only like an event is refused" {
  word = each("Collected", "COLLEC", "col lect", "Sold", "ſell", "RECEİVE")
  expect refusal("1970-01-02,{word},K1,1,Farm,,")
    == "event: must be one of the allowed values (receive, sell, divide, collect), on line 3"
}
