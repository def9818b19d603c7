table Symbol | lower: Str | upper: Str {
  k          | "k"        | "K"
  accented   | "é"        | "É"
  plain      | "e"        | "E"
  one        | "1"        | "1"
  hyphen     | "-"        | "-"
}

table Gap    | text: Str {
  closed     | ""
  single     | " "
  double     | "  "
  no_break   | "\u{a0}"
  full_width | "\u{3000}"
  zero_width | "\u{200b}"
  joiner     | "\u{2060}"
  byte_order | "\u{feff}"
  soft_break | "\u{ad}"
}

data Keystroke { gap: Gap, symbol: Symbol, is_upper: Bool }

fn typed(keystrokes: [Keystroke]) -> Text {
  keystrokes
    .map(
      stroke => stroke.gap.text
        + if stroke.is_upper { stroke.symbol.upper } else { stroke.symbol.lower }
    )
    .join("")
}

test "neither case nor any space makes a new name" (keystrokes: List<Keystroke>, last: Gap) {
  var names = Names.new()
  first = typed(keystrokes) + last.text
  expect names.add(first) == first
  expect names.add(keystrokes.map(stroke => "{stroke.symbol.lower}").join("")) == first
}

test "any other difference makes a new name" (first: List<Keystroke>, second: List<Keystroke>) {
  var names = Names.new()
  _ = names.add(typed(first))
  is_same = first.map(stroke => stroke.symbol) == second.map(stroke => stroke.symbol)
  expect names.add(typed(second)) == typed(if is_same { first } else { second })
}

test "a hyphen or an accent isn't spacing" {
  var names = Names.new()
  for name in ["K 101", "K-101", "Cafe", "Café"] { expect names.add(name) == name }
}

expect in_order(["Teapot", "tea  Traders", "Tea Agents"])
  == ["Tea Agents", "tea  Traders", "Teapot"]
