// Runs generated ledgers through the program, and through a model that walks the warehouse one
// sack and one day at a time. The model calls none of the program's code, or the Python.
import time
import ./days { Span }
import ./fixtures { short_reason }
import ./ledger
import ./runs
import ./statements

const lot_size = 6
const last_day = 110

type Party = farm | ann | bob
type Deed = sell(Party) | divide | collect
type Wait = Int where 0 <= it <= 16
type Position = Int where 0 <= it < lot_size

// After a wait, the owner of one sack acts on some of their sacks in its lot.
data Step { wait: Wait, sack: Position, extra_sacks: Position, deed: Deed }

data Sack { lot: Text = "K1", owner: Party = :farm, sales: List<Int> = [], is_here: Bool = true }

type Model {
  sacks: List<Sack> = List.filled(lot_size, Sack {}),
  day: Int = 0,
  first_sale: (Int, Party)? = none,
  csv: Text = "date,event,lot,sacks,owner,to,grade\n1970-01-01,receive,K1,{lot_size},farm,,PD\n",
  // These have an entry for each sack-day.
  stored: List<Text> = [],
  changed: List<Text> = [],
  cents_due: Map<Text, Int> = Map(),
}

fn dust_cents(age: Int) -> Int {
  if age < 30 { 100 } else if age < 60 { 150 } else if age < 90 { 225 } else { 340 }
}

fn Model.write_row(edit self, event: Str, sack: Sack, count: Int, to: Str) {
  date = time.Date.from_day_number(@day)
  @csv.add("{date},{event},{sack.lot},{count},{sack.owner.name},{to},\n")
}

fn Model.held_with(self, chosen: Sack) -> List<Int> {
  var held = List<Int>()
  for position, sack in @sacks {
    if sack.is_here and sack.lot == chosen.lot and sack.owner == chosen.owner {
      held.push(position)
    }
  }

  held
}

fn Model.act(edit self, step: Step, new_lot: Str) {
  chosen = @sacks[step.sack]
  if not chosen.is_here or step.deed == :sell(chosen.owner) { return }
  var moved = @held_with(chosen).sorted_by(at => @sacks[at].sales.first() else Int.max_value())
  moved.truncate(step.extra_sacks + 1)
  match step.deed {
    :sell(buyer) => {
      @write_row("sell", chosen, moved.size, buyer.name)
      if @first_sale is none { @first_sale = (@day, buyer) }
      for at in moved {
        @sacks[at].owner = buyer
        @sacks[at].sales.push(@day)
      }
    }
    :divide => {
      @write_row("divide", chosen, moved.size, new_lot)
      for at in moved { @sacks[at].lot = new_lot }
    }
    :collect => {
      @write_row("collect", chosen, moved.size, "")
      for at in moved { @sacks[at].is_here = false }
    }
  }
}

fn Model.old_payer_and_cents(self) -> (Party, Int) {
  if @first_sale is some((sold, buyer)) and @day - sold >= 14 {
    return (buyer, dust_cents(@day - sold))
  }

  (:farm, dust_cents(@day))
}

fn Model.payer_and_basis(self, sack: Sack) -> (Party, Text) {
  auctioned = sack.sales.first() else return (:farm, "unsold")
  if @day - auctioned < 14 { return (:farm, "grace") }
  (sack.owner, if sack.sales.size == 1 { "bought" } else { "resold" })
}

fn Model.charge_sack(edit self, sack: Sack) {
  (old_payer, old_cents) = @old_payer_and_cents()
  (payer, basis) = @payer_and_basis(sack)
  cents = if @day < 7 { 0 } else { dust_cents(@day) }
  place = "{@day} {sack.lot}"
  if sack.is_here {
    @stored.push("{place} {payer.name} {cents} {basis}")
    @cents_due.get_or_insert(payer.name, 0) += cents
  }

  if @day < 7 { return }
  if not sack.is_here {
    @changed.push("{place} {old_payer.name} {old_cents} 0 collected")
  } else if payer != old_payer {
    @changed.push("{place} {old_payer.name} {old_cents} 0 {basis}, to {payer.name}")
    @changed.push("{place} {payer.name} 0 {cents} {basis}, from {old_payer.name}")
  } else if cents != old_cents {
    @changed.push("{place} {payer.name} {old_cents} {cents} aged")
  }
}

fn Model.wait_until(edit self, day: Int, first_billed: Int) {
  while @day < day {
    if first_billed <= @day <= last_day and @sacks.any(sack => sack.is_here) {
      for sack in copy @sacks { @charge_sack(sack) }
    }

    @day += 1
  }
}

fn modeled(steps: [Step], first_billed: Int) -> Model {
  var model = Model {}
  for number, step in steps {
    model.wait_until(model.day + step.wait, first_billed)
    model.act(step, "K1-{number}")
  }

  model.wait_until(last_day + 1, first_billed)
  model
}

fn bill_csv(text: Str, first_billed: Int) -> Billing {
  period = Span { start: first_billed, end: last_day + 1 }
  billing.bill_lots(ledger.read(text, legacy.tariffs()).lots, period)
}

fn each_sack_day<T>(listed: [runs.Run<T>], describe: fn(T) -> Text) -> List<Text> {
  var entries = List<Text>()
  for run in listed {
    for day in run.span.start..run.span.end {
      entries.grow_by(run.sacks, "{day} {describe(run.detail)}")
    }
  }

  entries.sorted()
}

test "each sack-day is billed as in the model" (steps: List<Step>, skipped_weeks: Position) {
  model = modeled(steps, 7 * skipped_weeks)
  billed = bill_csv(model.csv, 7 * skipped_weeks)
  stored = each_sack_day(billed.bills[0].lines, terms => {
    "{terms.lot} {terms.party} {terms.rate?.units else 0} {terms.basis.name}"
  })

  expect stored == model.stored.sorted()

  printed = statements.report(billed)
  printed_cents = printed.lines()
    .filter(line => line.starts_with("Due"))
    .filter_map(line => line.words().last()?.replace(",", "").replace(".", "").to_int())
  expect printed_cents == model.cents_due.keys().sorted().map(owner => model.cents_due[owner])
}

test "each sack-day that differs has the model's reason" (
  steps: List<Step>,
  skipped_weeks: Position,
) {
  model = modeled(steps, 7 * skipped_weeks)
  compared = compare(bill_csv(model.csv, 7 * skipped_weeks))
  everyone = compared.producers.values() + compared.buyers.values()
  listed = everyone.flat_map(figures => figures.items.map(item => item.run))
  changed = each_sack_day(listed, detail => {
    rates = "{detail.old_rate?.units else 0} {detail.new_rate?.units else 0}"
    "{detail.lot} {detail.party} {rates} {short_reason(detail.reason)}"
  })

  expect changed == model.changed.sorted()
}

test "collecting one sack too many stops the lot" (steps: List<Step>, sack: Position) {
  var model = modeled(steps, 0)
  chosen = model.sacks[sack]
  held = model.held_with(chosen).size
  model.write_row("collect", chosen, held + 1, "")
  billed = bill_csv(model.csv, 0)
  expect billed.bills.is_empty()
  expect billed.stopped.map(stopped => stopped.shortfall.held) == [held]
}
