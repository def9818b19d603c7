// Runs generated ledgers through the program and through the model.
import ./fixtures { bill_as_in, short_reason }
import ./model { Model, Position, Season, Wait }
import ./runs

fn each_sack_day<T>(listed: [runs.Run<T>], describe: fn(T) -> Text) -> List<Text> {
  var entries = List<Text>()
  for run in listed {
    for day in run.span.start..run.span.end {
      entries.grow_by(run.sacks, "{day} {describe(run.detail)}")
    }
  }

  entries.sorted()
}

test "each sack-day is billed as in the model" (season: Season) {
  expected = Model(season)
  billed = bill_as_in(expected)
  stored = expected.sound_lots().flat_map(lot => lot.stored)
  listed = each_sack_day(billed.bills.flat_map(bill => bill.lines), terms => {
    "{terms.lot} {terms.party} {terms.rate?.units else 0} {terms.basis.name}"
  })

  expect listed
    == stored
      .map(sack => "{sack.day} {sack.lot} {sack.payer.name} {sack.cents} {sack.basis}")
      .sorted()
}

test "each sack-day that differs has the model's reason" (season: Season) {
  expected = Model(season)
  compared = compare(bill_as_in(expected))
  everyone = compared.producers.values() + compared.buyers.values()
  listed = everyone.flat_map(figures => figures.items.map(item => item.run))
  changed = each_sack_day(listed, detail => {
    rates = "{detail.old_rate?.units else 0} {detail.new_rate?.units else 0}"
    "{detail.lot} {detail.party} {rates} {short_reason(detail.reason)}"
  })

  expect changed
    == expected.sound_lots()
      .flat_map(lot => lot.changed)
      .map(sack => {
        "{sack.day} {sack.lot} {sack.party.name} {sack.old_cents} {sack.cents} {sack.reason}"
      })
      .sorted()
}

test "collecting one sack too many stops its lot, and no other" (
  season: Season,
  sack: Position,
  late: Wait,
) {
  var faulty = season
  before_step = min(late, season.deliveries[0].steps.size)
  faulty.deliveries[0].mistake = :too_many(before_step, sack, :collect)
  expected = Model(faulty)
  billed = bill_as_in(expected)
  expect billed.bills.map(bill => bill.lot.receipt.lot).sorted()
    == expected.sound_lots().map(lot => lot.number)
  expect billed.stopped
      .map(stopped => "{stopped.lot.receipt.lot} {stopped.shortfall.held}")
      .sorted()
    == expected.stopped_lots().map(lot => "{lot.number} {lot.fault?.held else -1}")
  expect billed.stopped.any(stopped => stopped.lot.receipt.lot == "K0")
}
