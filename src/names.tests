table Symbol | lower: Str | upper: Str {
  k          | "k"        | "K"
  accented   | "é"        | "É"
  plain      | "e"        | "E"
  one        | "1"        | "1"
  hyphen     | "-"        | "-"
  apostrophe | "'"        | "'"
  acute      | "´"        | "´"
}

table Mark | text: Str {
  straight | "'"
  right    | "\u{2019}"
  left     | "\u{2018}"
  modifier | "\u{2bc}"
  backtick | "\u{60}"
}

table Gap    | text: Str {
  closed     | ""
  single     | " "
  double     | "  "
  no_break   | "\u{a0}"
  full_width | "\u{3000}"
  zero_width | "\u{200b}"
  joiner     | "\u{2060}"
  byte_order | "\u{feff}"
  soft_break | "\u{ad}"
}

data Keystroke { gap: Gap, symbol: Symbol, is_upper: Bool, mark: Mark }

fn Keystroke.text(self) -> Text {
  symbol = if @is_upper { @symbol.upper } else { @symbol.lower }
  @gap.text + symbol.replace("'", @mark.text)
}

fn typed(keystrokes: [Keystroke]) -> Text { keystrokes.map(stroke => stroke.text()).join("") }

fn typed_with(mark: Mark, keystrokes: [Keystroke]) -> Text {
  typed(keystrokes.map(stroke => Keystroke { ..stroke, mark }))
}

test "no case, space or choice of apostrophe makes a new name" (
  keystrokes: List<Keystroke>,
  last: Gap,
) {
  var names = Names.new()
  first = typed(keystrokes) + last.text
  expect names.add(first) == first
  expect names.add(keystrokes.map(stroke => "{stroke.symbol.lower}").join("")) == first
}

test "any other difference makes a new name" (first: List<Keystroke>, second: List<Keystroke>) {
  var names = Names.new()
  _ = names.add(typed(first))
  is_same = first.map(stroke => stroke.symbol) == second.map(stroke => stroke.symbol)
  expect names.add(typed(second)) == typed(if is_same { first } else { second })
}

test "a hyphen or an accent isn't spacing" {
  var names = Names.new()
  for name in ["K 101", "K-101", "Cafe", "Café"] { expect names.add(name) == name }
}

expect in_order(["Teapot", "tea  Traders", "Tea Agents"])
  == ["Tea Agents", "tea  Traders", "Teapot"]

test "names are sorted as if every apostrophe were straight" (drawn: List<List<Keystroke>>) {
  straight = Map.of(drawn, name => (typed(name), typed_with(:straight, name)))
  expect in_order(drawn.map(name => typed(name))).map(name => straight[name])
    == in_order(drawn.map(name => typed_with(:straight, name)))
}

// A rate card may give different rates to grades that differ only in case.
test "an apostrophe never changes which choice was meant" (
  keystrokes: List<Keystroke>,
  listed: Mark,
  entered: Mark,
) {
  name = typed_with(listed, keystrokes)
  choices: List<Text> = ["X{name}", "x{name}"]
  expect choose(choices, "x{typed_with(entered, keystrokes)}") == choices[1]
  expect choose(choices, " x{typed_with(entered, keystrokes)}") == choices[0]
}

test "choices that differ only by their apostrophes are one choice" (entered: Mark) {
  expect choose(["O’P", "O'P"], "O{entered.text}P") == "O'P"
  expect choose(["O’P", "O‘P"], "O{entered.text}P") == "O’P"
}
