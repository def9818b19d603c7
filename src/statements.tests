// Reads the printed statements for generated ledgers back, and sets them beside the model.
import ./fixtures { bill_as_in, printed_cells, printed_day, printed_number }
import ./model { Draw, Model, Party, Stored, basis_words }

// Checks a printed line's arithmetic, and returns an entry for each of its sack-days.
fn read_line(line: Str) -> List<Text> {
  [lot, from, through, sacks, sack_days, rate, amount, basis] =
    printed_cells(line) else panic("a line has eight cells")
  var entries = List<Text>()
  for day in printed_day(from)..=printed_day(through) {
    entries.grow_by(printed_number(sacks), "{day} {lot} {printed_number(rate)} {basis}")
  }

  expect printed_number(sack_days) == entries.size
  expect amount == model.shillings(entries.size * printed_number(rate))
  entries
}

fn check_table(lines: [Str], stored: [Stored]) {
  if stored.is_empty() {
    expect lines.is_empty()
    return
  }

  expect lines[1..lines.size - 2].flat_map(line => read_line(line)).sorted()
    == stored.map(sack => "{sack.day} {sack.lot} {sack.cents} {basis_words(sack.basis)}").sorted()

  free = stored.count(sack => sack.cents == 0)
  due = model.shillings(stored.sum(sack => sack.cents))
  expect printed_cells(lines[lines.size - 2]) == ["Free", free.with_commas(), "0.00"]
  expect printed_cells(lines[lines.size - 1]) == ["Due", (stored.size - free).with_commas(), due]
}

test "each owner's statement has their sack-days, totals and stopped lots" (draw: Draw) {
  expected = Model(draw.season())
  printed = report(bill_as_in(expected))
  var sections = printed.split_text("\n\n").list().reversed()
  expect sections.pop()?.trim()
    == "Rent from {model.date(expected.first_day)} through {model.date(expected.last_day)}, in KES"

  for party in Party.all {
    stored = expected.sound_lots().flat_map(lot => lot.stored).filter(sack => sack.payer == party)
    notices = expected.stopped_lots().filter(lot => lot.owners.has(party)).map(lot => {
      "Lot {lot.number}, with any lots divided from it, isn't billed: its stock doesn't add up."
    })

    if stored.is_empty() and notices.is_empty() { continue }
    lines = (sections.pop() else "").lines()
    expect lines.first() == "Statement for {party.name}"
    expect lines.last_items(notices.size).map(line => "{line}").sorted() == notices
    check_table(lines[1..lines.size - notices.size], stored)
  }

  expect sections.is_empty()
}
