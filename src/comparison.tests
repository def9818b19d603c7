// Runs generated ledgers through the program and through the model.
import ./fixtures {
  bill_as_in, each_sack_day, printed_cells, printed_day, printed_number, short_reason,
}
import ./model { Changed, Draw, Model, Party }

test "each sack-day that differs has the model's reason" (draw: Draw) {
  expected = Model(draw.season())
  compared = compare(bill_as_in(expected))
  everyone = compared.producers.values() + compared.buyers.values()
  listed = everyone.flat_map(figures => figures.items.map(item => item.run))
  changed = each_sack_day(listed, detail => {
    rates = "{detail.old_rate?.units else 0} {detail.new_rate?.units else 0}"
    "{detail.lot} {detail.party} {rates} {short_reason(detail.reason)}"
  })

  expect changed
    == expected.sound_lots()
      .flat_map(lot => lot.changed)
      .map(sack => {
        "{sack.day} {sack.lot} {sack.party.name} {sack.old_cents} {sack.cents} {sack.reason}"
      })
      .sorted()
}

// What the model expects of some owners in one role. A bill has the cents for each charged
// sack-day.
data Share {
  old_bill: List<Int> = [],
  new_bill: List<Int> = [],
  changed: List<Changed> = [],
  is_listed: Bool = false,
}

fn share_of(expected: Model, parties: [Party], roles: [Str]) -> Share {
  var share = Share {}
  for lot in expected.sound_lots() {
    for party in parties {
      if not roles.has(if party == lot.delivery.producer { "producer" } else { "buyer" }) {
        continue
      }

      old_charges = lot.old_charges.filter(sack => sack.payer == party)
      stored = lot.stored.filter(sack => sack.payer == party)
      share.old_bill.append(old_charges.map(sack => sack.cents))
      share.new_bill.append(stored.map(sack => sack.cents).filter(cents => cents > 0))
      share.changed.append(lot.changed.filter(sack => sack.party == party))
      if old_charges.size + stored.size > 0 { share.is_listed = true }
    }
  }

  share
}

fn bill_words(bill: [Int]) -> Text { "{bill.size.with_commas()}|{model.shillings(bill.sum())}" }

fn change_words(sack_days: Int, cents: Int) -> Text {
  count_sign: Str = if sack_days > 0 { "+" } else { "" }
  rent_sign: Str = if cents > 0 { "+" } else { "" }
  "{count_sign}{sack_days.with_commas()}|{rent_sign}{model.shillings(cents)}"
}

fn Share.summary_words(self, title: Str) -> Text {
  change = change_words(@new_bill.size - @old_bill.size, @new_bill.sum() - @old_bill.sum())
  "{title}|{bill_words(@old_bill)}|{bill_words(@new_bill)}|{change}"
}

fn printed_words(line: Str) -> Text { printed_cells(line).join("|") }

const sides: List<(Text, Text)> = [("Producers", "producer"), ("Buyers", "buyer")]

test "the printed summary has the model's totals, and names the lots left out" (draw: Draw) {
  expected = Model(draw.season())
  sections = report(bill_as_in(expected)).split_text("\n\n").list()
  heading = sections[0].lines()
  dates = "{model.date(expected.first_day)} through {model.date(expected.last_day)}"
  expect heading[0] == "Old and new rent from {dates}, in KES"
  expect heading[1..].map(line => "{line}").sorted() == expected.stopped_lots().map(lot => {
    "Lot {lot.number} is left out of both: its stock doesn't add up."
  })

  var rows = List<Text>()
  for (title, role) in sides {
    rows.push(share_of(expected, Party.all, [role]).summary_words(title))
    for party in Party.all {
      share = share_of(expected, [party], [role])
      if share.is_listed { rows.push(share.summary_words(party.name)) }
    }
  }

  rows.push(share_of(expected, Party.all, ["producer", "buyer"]).summary_words("Everyone"))
  expect sections[1].lines()[2..].map(line => printed_words(line)) == rows
}

fn reason_words(reason: Str) -> Text {
  match reason.words().list() {
    [basis, "to", party] => "{model.basis_words(basis.trim_suffix(","))}, now charged to {party}"
    [basis, "from", party] => "{model.basis_words(basis.trim_suffix(","))}, was charged to {party}"
    ["collected"] => "already collected"
    else => "aged from arrival, not from the sale"
  }
}

// Checks a printed difference's arithmetic, and returns an entry for each of its sack-days.
fn read_difference(line: Str) -> List<Text> {
  [lot, from, through, sacks, old_rate, new_rate, sack_days, rent, reason] =
    printed_cells(line) else panic("a difference has nine cells")
  old_cents = printed_number(old_rate)
  cents = printed_number(new_rate)
  count = printed_number(sacks) * (printed_day(through) - printed_day(from) + 1)
  expect "{sack_days}|{rent}"
    == change_words(count * (cents.sign() - old_cents.sign()), count * (cents - old_cents))

  // Where only the rate differs, the reason begins by counting the sack-days.
  repriced = "{count.with_noun("sack-day", "sack-days")} "
  expect reason.starts_with(repriced) == (cents > 0 and old_cents > 0)

  var entries = List<Text>()
  for day in printed_day(from)..=printed_day(through) {
    entry = "{day} {lot} {old_cents} {cents} {reason.trim_prefix(repriced)}"
    entries.grow_by(printed_number(sacks), entry)
  }

  entries
}

test "what's printed leads from each owner's old bill to their new one" (draw: Draw) {
  expected = Model(draw.season())
  var sections = report(bill_as_in(expected)).split_text("\n\n").list()[2..].reversed()
  for (_, role) in sides {
    for party in Party.all {
      share = share_of(expected, [party], [role])
      if share.changed.is_empty() {
        expect bill_words(share.old_bill) == bill_words(share.new_bill)
        continue
      }

      lines = (sections.pop() else "").lines()
      expect lines.first() == "Differences for {party.name}, as a {role}"
      expect printed_words(lines[2]) == "Old bill|{bill_words(share.old_bill)}"
      expect printed_words(lines[lines.size - 1]) == "New bill|{bill_words(share.new_bill)}"

      differences = lines[3..lines.size - 1]
      expect differences.flat_map(line => read_difference(line)).sorted()
        == share.changed
          .map(sack => {
            "{sack.day} {sack.lot} {sack.old_cents} {sack.cents} {reason_words(sack.reason)}"
          })
          .sorted()

      // An owner who adds up the two columns gets from the first line to the last.
      sack_days = differences.sum(line => printed_number(printed_cells(line)[6]))
      cents = differences.sum(line => printed_number(printed_cells(line)[7]))
      expect share.old_bill.size + sack_days == share.new_bill.size
      expect share.old_bill.sum() + cents == share.new_bill.sum()
    }
  }

  expect sections.is_empty()
}
