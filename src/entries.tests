import random
import ./fixtures { header, leaf_tariff }
import ./ledger { opening, read, read_leaf, read_model, refusal }
import ./model { Draw, Model }
import ./rows { line_break }

test "a row that makes no sense is refused with its line" {
  expect refusal("1970-01-02,receive,K2,1,Ann,,XX") == "line 3: `grade` must be one of BP1"
  expect refusal("1970-01-02,sell,K1,1,Farm,,") == "line 3: `to` is empty"
  expect refusal("1970-01-02,sell,K1,1,Farm,\"A\nB\",") == "line 3: {line_break}"
  expect refusal("1970-01-02,sell,K1,1,Farm,A\tB,") == "line 3: `to` has a control character"
  expect refusal("1970-01-02,sell,K1,1,Farm,FARM,")
    == "line 3: Farm is both the seller and the buyer"
  expect refusal("1970-01-02,collect,K1,1,Farm,Ann,") == "line 3: `to` is only for sell and divide"
  expect refusal("1970-01-02,collect,K1,0,Farm,,") == "sacks: must be at least 1, on line 3"
  expect refusal("1970-02-30,collect,K1,1,Farm,,")
    == "date: must be a date, such as 2026-01-02, on line 3"
  expect refusal("1970-01-02,burn,K1,1,Farm,,")
    == "event: must be one of the allowed values (receive, sell, divide, collect), on line 3"
  expect refusal("1970-01-02,collect,K1")
    == "a row has a different number of cells than the header, on line 3"
}

// ## Names and lot numbers

// Each place where a name or a lot number is typed, with a row that has NAME there.
table Place | column: Str | row: Str {
  producer  | "owner"     | "1970-01-02,receive,K2,1,NAME,,BP1"
  collector | "owner"     | "1970-01-02,collect,K1,1,NAME,,"
  buyer     | "to"        | "1970-01-02,sell,K1,1,Farm,NAME,"
  lot       | "lot"       | "1970-01-02,receive,NAME,1,Farm,,BP1"
  division  | "to"        | "1970-01-02,divide,K1,1,Farm,NAME,"
}

// Unicode counts `modifier` and `filler` as letters, and folds `subscript` to one.
table Glyph        | text: Str  | is_letter_or_digit: Bool {
  ditto            | "\"\""     | false
  curled           | "”"        | false
  cjk_ditto        | "\u{3003}" | false
  commas           | ",,"       | false
  hyphen           | "-"        | false
  straight         | "'"        | false
  right            | "’"        | false
  left             | "‘"        | false
  modifier         | "ʼ"        | false
  backtick         | "`"        | false
  space            | " "        | false
  filler           | "\u{3164}" | false
  subscript        | "\u{345}"  | false
  leaf             | "🍃"       | false
  latin            | "q"        | true
  arabic           | "ش"        | true
  han              | "茶"       | true
  digit            | "7"        | true
  devanagari_digit | "७"        | true
  ethiopic_digit   | "፯"        | true
}

const direction_marks = "\u{61c}\u{200e}\u{200f}\u{202a}\u{202b}\u{202c}\u{202d}\u{202e}"
  + "\u{2066}\u{2067}\u{2068}\u{2069}"

// Puts some of the characters of `extras` before, inside and after a text.
fn sprinkled(text: Str, extras: Str, edit rng: random.Rng) -> Text {
  choices = extras.char_list()
  var typed = ""
  for at in 0..=text.size {
    while rng.below(3) == 0 { typed.push_char(choices[rng.below(choices.size)]) }
    if at < text.size { typed.add(text[at..at + 1]) }
  }

  typed
}

test "a name or a lot number is accepted exactly if it has a letter or a digit" (
  place: Place,
  glyphs: List<Glyph>,
) {
  name = glyphs.map(glyph => glyph.text).join("")
  expect refusal(place.row.replace("NAME", "\"{name}\""))
    == if glyphs.any(glyph => glyph.is_letter_or_digit) {
      "accepted"
    } else if glyphs.all(glyph => glyph is :space | :filler) {
      "line 3: `{place.column}` is empty"
    } else {
      "line 3: `{place.column}` has no letter or digit"
    }
}

test "a space inside a lot number or a name is ignored, and the first spelling is kept" {
  rows = "1970-01-02,receive,K 101,5,Tea Co,,BP1\n1970-01-03,collect,K101,5,TeaCo,,"
  expect read_leaf(opening + rows).lots[1].movements
    == [Movement { line: 4, day: 2, lot: "K 101", owner: "Tea Co", sacks: 5, action: :collect }]
  expect refusal("1970-01-02,sell,K1,1,Farm,Fa rm,")
    == "line 3: Farm is both the seller and the buyer"
  expect refusal("1970-01-02,collect,K\t1,1,Farm,,") == "line 3: `lot` has a control character"
}

test "any apostrophe matches any other in lot numbers, owners and grades" {
  first = each("'", "’", "‘", "ʼ", "`")
  second = each("'", "’", "‘", "ʼ", "`")
  text = header + """
    1970-01-01,receive,K{first}1,40,O{first}Neil,,B{second}P
    1970-01-02,divide,K{second}1,4,O{second}Neil,K{first}2,
    1970-01-03,collect,K{second}2,4,O{second}Neil,,
    """
  received = read(text, Map.of_pairs([("B{first}P", leaf_tariff)])).lots[0]
  expect received.grade == "B{first}P"
  expect received.movements.map(movement => "{movement.lot} {movement.owner}")
    == ["K{first}1 O{first}Neil", "K{first}2 O{first}Neil"]
}

test "a zero-width space doesn't open a second account, and isn't a name" {
  rows = "1970-01-02,sell,K1,1,Farm,Ann,\n1970-01-02,sell,K1,1,Farm,Ann\u{200b},"
  expect read_leaf(opening + rows).lots[0].owners().keys() == ["Farm", "Ann"]
  expect refusal("1970-01-02,sell,K1,1,Farm,\u{200b},") == "line 3: `to` is empty"
}

test "direction marks in names, and anything unseen in an empty `to`, change nothing" (
  draw: Draw,
  seed: u32,
) {
  unseen = "{direction_marks} \u{a0}\u{202f}\u{ad}\u{200b}\u{2060}\u{feff}"
  plain = Model(draw.season()).csv + ",,,,,,\n"
  var rng = random.new(seed), pasted = "{plain.lines()[0]}\n"
  for line in plain.lines()[1..] {
    var cells = line.split(',').map(cell => "{cell}")
    for column in [2, 4, 5] {
      extras: Str = if cells[column].is_empty() { unseen } else { direction_marks }
      cells[column] = sprinkled(" {cells[column]} ", extras, edit rng)
    }

    pasted.add("{cells.join(",")}\n")
  }

  expect read_model(pasted) == read_model(plain)
}

test "a direction mark is no name, and doesn't excuse a control character" (place: Place) {
  for mark in direction_marks.chars {
    expect refusal(place.row.replace("NAME", "{mark}")) == "line 3: `{place.column}` is empty"
    for control in ["\t", "\u{1b}", "\u{2028}"] {
      expect refusal(place.row.replace("NAME", "A{mark}{control}B"))
        == "line 3: `{place.column}` has a control character"
    }
  }
}

// ## Grades

table Suffix | text: Str {
  capital    | "D"
  small      | "d"
  accented   | "é"
  numbered   | " 1"
}

test "a grade with small letters on the rate card can be received" {
  tariffs: Map<Text, Tariff> = Map.of_pairs([("Dust1", leaf_tariff)])
  expect read(opening.replace("BP1", "Dust1"), tariffs).lots[0].grade == "Dust1"
}

test "each grade on a rate card can be received, and gets its own rates" (
  card: List<List<Suffix>>,
) {
  var tariffs = Map<Text, Tariff>()
  for position, suffixes in card {
    grade = "P" + suffixes.map(suffix => suffix.text).join("")
    tariffs[grade] = Tariff { ..leaf_tariff, free_days: position }
  }

  for grade, tariff in tariffs {
    received = read(opening.replace("BP1", grade), tariffs).lots[0]
    expect received.grade == grade and received.tariff == tariff
  }
}
