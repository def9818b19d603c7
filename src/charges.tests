import ./fixtures { line_of }

type Small = Int where 1 <= it <= 4

data Drawn { start: Small, days: Small, sacks: Small, is_credit: Bool, is_dear: Bool }

fn Drawn.line(self) -> Line {
  sacks: Int = if @is_credit { -@sacks } else { @sacks }
  line_of(@start, @start + @days, sacks, if @is_dear { 1.80 } else { 1.20 })
}

fn counted(lines: [Line], day: Int, rate: Rate) -> Int {
  lines
    .filter(line => line.charge.rate == rate and line.span.start <= day < line.span.end)
    .sum(line => line.sacks)
}

test "corrections make up each day's difference, in as few lines as they can" (
  drawn_due: List<Drawn>,
  drawn_invoiced: List<Drawn>,
) {
  (due, invoiced) =
    (drawn_due.map(drawn => drawn.line()), drawn_invoiced.map(drawn => drawn.line()))
  lines = corrections(due, invoiced)
  expect lines.map(line => (line.span.start, line.charge.rate)).is_sorted()
  rate: Rate = each(1.20, 1.80)
  for day in 0..=8 {
    expect counted(invoiced, day, rate) + counted(lines, day, rate) == counted(due, day, rate)
  }

  for line in lines {
    expect counted(lines, line.span.start, line.charge.rate) == line.sacks
    expect counted(lines, line.span.end, line.charge.rate) != line.sacks
  }

  expect corrections(due, invoiced + lines).is_empty()
}

test "lots are sorted as names are" {
  lots: List<Text> = ["Teapot", "K9", "tea 2", "k10"]
  due = lots.map(lot => Line { ..line_of(0, 1, 1), charge: Charge { owner: "Ann", lot, rate: 1 } })
  expect corrections(due, []).map(line => line.charge.lot) == ["k10", "K9", "tea 2", "Teapot"]
}

test "the largest lot can be set against what was invoiced" {
  most = Int.max_value()
  expect corrections([line_of(1, 2, most)], [line_of(0, 1, 5)])
    == [line_of(0, 1, -5), line_of(1, 2, most)]
}
