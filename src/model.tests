// A model that walks the warehouse one sack and one day at a time, and writes a ledger of what it
// did. It calls none of the program's code, or the Python.
import random
import time

pub type Party = ann | bob | farm | hill

// One grade for each of the old module's scales.
pub table Grade | code: Str {
  leaf          | "BP1"
  dust          | "PD"
  secondary     | "BMF"
}

pub type Deed = sell(Party) | divide | collect
pub type Wait = Int where 0 <= it <= 16
pub type Position = Int where 0 <= it < 6
pub type Arrival = Int where 0 <= it <= 40
pub type Date = Int where -2 <= it <= 140

// After a wait, the owner of one sack acts on some of their sacks in its lot.
pub data Step { wait: Wait, sack: Position, extra_sacks: Position, deed: Deed }

// A row that stops its lot.
pub type Mistake = too_many(before_step: Wait, sack: Position, deed: Deed) | before_arrival

pub data Delivery {
  arrival: Arrival,
  producer: Party,
  grade: Grade,
  missing_sacks: Position,
  steps: List<Step>,
  mistake: Mistake?,
}

pub type Deliveries = List<Delivery> where 1 <= it.size <= 4

// `shuffle` orders the ledger's rows. Without `from`, the period begins with the billed lots' rows.
// Without `through`, the clerk asks for a bill through the last row, however long the season is.
pub data Season { deliveries: Deliveries, shuffle: Int, from: Date?, through: Date? }

// Generated seasons shrink well, but most are small and quiet, so half are drawn evenly from a
// seed.
pub type Draw = generated(Season) | busy(seed: u32)

// By default, this is the old module's rate card.
pub data Card { free_days: Size = 7, grace_days: Size = 14, extra_cents: Size = 0 }

// One sack on one day. Cents are 0 where nothing is charged.
pub data Stored { day: Int, lot: Text, payer: Party, cents: Int, basis: Text }

pub data OldCharge { day: Int, payer: Party, cents: Int }

pub data Changed { day: Int, lot: Text, party: Party, old_cents: Int, cents: Int, reason: Text }

// Rows with the same `turn` have to stay in the order that they were written.
pub data Row { day: Int, turn: Text, text: Text }

pub data Fault { row: Row, held: Int }

pub data Sack { lot: Text, owner: Party, sales: List<Int> = [], is_here: Bool = true }

pub data ModelLot {
  number: Text,
  first_part: Size?,
  parts: List<Text> = [],
  delivery: Delivery,
  card: Card,
  sacks: List<Sack>,
  day: Int,
  first_sale: (Int, Party)? = none,
  rows: List<Row>,
  owners: Set<Party> = Set(),
  fault: Fault? = none,
  stored: List<Stored> = [],
  old_charges: List<OldCharge> = [],
  changed: List<Changed> = [],
}

// The period includes both of its days.
pub data Model { csv: Text, first_day: Int, last_day: Int, lots: List<ModelLot> }

pub fn date(day: Int) -> Text { time.Date.from_day_number(day).text() }

pub fn shillings(cents: Int) -> Text {
  sign: Str = if cents < 0 { "-" } else { "" }
  "{sign}{(cents.abs() / 100).with_commas()}.{(cents.abs() % 100).zero_pad(2)}"
}

pub table basis_words(basis: Str) -> Str {
  "unsold" => "before auction"
  "grace"  => "grace period"
  "bought" => "bought at auction"
  else     => "bought on resale"
}

pub table cents_at(grade: Grade, age: Int) -> Int {
  :leaf      | 0..=29  => 120
  :leaf      | 30..=59 => 180
  :leaf      | 60..=89 => 270
  :leaf      | _       => 400
  :dust      | 0..=29  => 100
  :dust      | 30..=59 => 150
  :dust      | 60..=89 => 225
  :dust      | _       => 340
  :secondary | 0..=44  => 80
  :secondary | 45..=89 => 125
  :secondary | _       => 200
}

fn ModelLot.write_row(edit self, day: Int, sack: Sack, count: Int, deed: Deed) -> Row {
  (event, to) = match deed {
    :sell(buyer) => ("sell", "{buyer.name}")
    :divide => ("divide", @next_part())
    :collect => ("collect", "")
  }

  text = "{date(day)},{event},{sack.lot},{count},{sack.owner.name},{to},"
  row = Row { day, turn: "{@number} {day}", text }
  @rows.push(row)
  _ = @owners.add(sack.owner)
  if deed is :sell(buyer) { _ = @owners.add(buyer) }
  if deed is :divide { @parts.push(to) }
  row
}

fn ModelLot.next_part(self) -> Text {
  if @first_part is some(first) { "K-{first + @parts.size}" } else { "{@number}-{@rows.size}" }
}

pub fn ModelLot.has_number(self, number: Text) -> Bool { number == @number or @parts.has(number) }

fn ModelLot.held_with(self, chosen: Sack) -> List<Int> {
  var held = List<Int>()
  for position, sack in @sacks {
    if sack.is_here and sack.lot == chosen.lot and sack.owner == chosen.owner {
      held.push(position)
    }
  }

  held
}

fn ModelLot.act(edit self, step: Step) {
  chosen = @sacks[step.sack % @sacks.size]
  if not chosen.is_here or step.deed == :sell(chosen.owner) { return }
  var moved = @held_with(chosen).sorted_by(at => @sacks[at].sales.first() else Int.max_value())
  moved.truncate(step.extra_sacks + 1)
  new_lot = @next_part()
  _ = @write_row(@day, chosen, moved.size, step.deed)
  for at in moved {
    match step.deed {
      :sell(buyer) => {
        if @first_sale is none { @first_sale = (@day, buyer) }
        @sacks[at].owner = buyer
        @sacks[at].sales.push(@day)
      }
      :divide => @sacks[at].lot = new_lot
      :collect => @sacks[at].is_here = false
    }
  }
}

fn ModelLot.overdraw(edit self, sack: Position, deed: Deed) {
  chosen = @sacks[sack % @sacks.size]
  if deed == :sell(chosen.owner) { return }
  held = @held_with(chosen).size
  @fault = Fault { row: @write_row(@day, chosen, held + 1, deed), held }
}

fn ModelLot.old_payer_and_cents(self) -> (Party, Int) {
  if @first_sale is some((sold, buyer)) and @day - sold >= 14 {
    return (buyer, cents_at(@delivery.grade, @day - sold))
  }

  (@delivery.producer, cents_at(@delivery.grade, @day - @delivery.arrival))
}

fn ModelLot.payer_and_basis(self, sack: Sack) -> (Party, Text) {
  auctioned = sack.sales.first() else return (@delivery.producer, "unsold")
  if @day - auctioned < @card.grace_days { return (@delivery.producer, "grace") }
  (sack.owner, if sack.sales.size == 1 { "bought" } else { "resold" })
}

fn ModelLot.charge_sack(edit self, sack: Sack) {
  (old_payer, old_cents) = @old_payer_and_cents()
  (payer, basis) = @payer_and_basis(sack)
  age = @day - @delivery.arrival
  cents = if age < @card.free_days { 0 } else { cents_at(@delivery.grade, age) + @card.extra_cents }
  if sack.is_here {
    @stored.push(Stored { day: @day, lot: sack.lot, payer, cents, basis })
  }

  if age < 7 { return }

  @old_charges.push(OldCharge { day: @day, payer: old_payer, cents: old_cents })
  change = Changed { day: @day, lot: sack.lot, party: old_payer, old_cents, cents, reason: "aged" }
  if not sack.is_here {
    @changed.push(Changed { ..change, cents: 0, reason: "collected" })
  } else if payer != old_payer {
    @changed.push(Changed { ..change, cents: 0, reason: "{basis}, to {payer.name}" })
    reason = "{basis}, from {old_payer.name}"
    @changed.push(Changed { ..change, party: payer, old_cents: 0, reason })
  } else if cents != old_cents {
    @changed.push(change)
  }
}

fn ModelLot.wait_until(edit self, day: Int) {
  while @day < day {
    if @sacks.any(sack => sack.is_here) {
      for sack in copy @sacks { @charge_sack(sack) }
    }

    @day += 1
  }
}

fn ModelLot.new(number: Str, first_part: Size?, delivery: Delivery, card: Card) -> ModelLot {
  whole = Sack { lot: number, owner: delivery.producer }
  count = 6 - delivery.missing_sacks
  day = delivery.arrival
  text = "{date(day)},receive,{number},{count},{whole.owner.name},,{delivery.grade.code}"
  rows: List<Row> = [Row { day, turn: number, text }]
  var lot = ModelLot {
    number,
    first_part,
    delivery,
    card,
    sacks: List.filled(count, whole),
    day,
    rows,
  }

  _ = lot.owners.add(delivery.producer)
  if delivery.mistake is some(:before_arrival) {
    lot.fault = Fault { row: lot.write_row(day - 1, whole, 1, :collect), held: 0 }
  }

  for position in 0..=delivery.steps.size {
    if delivery.mistake is some(:too_many(before_step, sack, deed)) and before_step == position {
      lot.overdraw(sack, deed)
    }

    step = delivery.steps.get(position) else break
    lot.wait_until(lot.day + step.wait)
    lot.act(step)
  }

  lot
}

// Mixes the lots and the dates. Even a receipt may come after its lot's other rows.
fn shuffled_csv(rows: [Row], seed: Int) -> Text {
  var turns = rows.map(row => row.turn), waiting = rows.reversed().group_by(row => row.turn)
  var rng = random.new(seed), csv = "date,event,lot,sacks,owner,to,grade\n"
  rng.shuffle(edit turns)
  for turn in turns {
    row = waiting[turn].pop() else panic("there's a turn for each row")
    csv.add("{row.text}\n")
  }

  csv
}

fn busy_deed(edit rng: random.Rng) -> Deed {
  match rng.below(4) {
    0 => :divide
    1 => :collect
    else => :sell(Party.all[rng.below(4)])
  }
}

pub fn busy_delivery(edit rng: random.Rng) -> Delivery {
  var steps = List<Step>()
  for _ in 0..rng.below(14) {
    // Rows often share a day, where only the file gives their order.
    wait: Wait = if rng.below(3) == 0 { 0 } else { rng.below(17) }
    steps.push(Step {
      wait,
      sack: rng.below(6),
      extra_sacks: rng.below(6),
      deed: busy_deed(edit rng),
    })
  }

  mistake: Mistake? = match rng.below(10) {
    0 => :before_arrival
    1 | 2 => :too_many(rng.below(steps.size + 1), rng.below(6), busy_deed(edit rng))
    else => none
  }

  Delivery {
    arrival: rng.below(41),
    producer: Party.all[rng.below(4)],
    grade: Grade.all[rng.below(3)],
    missing_sacks: rng.below(3),
    steps,
    mistake,
  }
}

fn busy_season(seed: u32) -> Season {
  var rng = random.new(seed)
  deliveries = List.filled_by(4, _ => busy_delivery(edit rng))
  from: Date? = if rng.below(3) == 0 { none } else { rng.below(50) }
  through: Date? = if rng.below(3) == 0 { none } else { 40 + rng.below(101) }
  Season { deliveries, shuffle: seed, from, through }
}

pub fn Draw.season(self) -> Season {
  match self {
    :generated(season) => season
    :busy(seed) => busy_season(seed)
  }
}

// With a `shift`, the lots' numbers are rotated by that much, and all of their divisions are
// numbered in one series. So a number passes to another lot when an earlier one's rows change.
pub fn Model.new(season: Season, card: Card = Card {}, shift: Size? = none) -> Model {
  var lots = List<ModelLot>()
  for position, delivery in season.deliveries {
    first_part: Size? = if shift is none { none } else { lots.sum(lot => lot.parts.size) }
    lots.push(ModelLot("K{(position + (shift else 0)) % 4}", first_part, delivery, card))
  }

  rows = lots.flat_map(lot => lot.rows)
  billed_rows = lots.filter(lot => lot.fault is none).flat_map(lot => lot.rows)
  dated = (if billed_rows.is_empty() { rows } else { billed_rows }).map(row => row.day).sorted()
  first_day: Int = season.from else dated[0]
  last_day: Int = season.through else rows.map(row => row.day).sorted()[rows.size - 1]
  for edit lot in lots {
    lot.wait_until(last_day + 1)
    lot.stored.retain(entry => first_day <= entry.day <= last_day)
    lot.old_charges.retain(entry => first_day <= entry.day <= last_day)
    lot.changed.retain(entry => first_day <= entry.day <= last_day)
  }

  Model { csv: shuffled_csv(rows, season.shuffle), first_day, last_day, lots }
}

pub fn Model.sound_lots(self) -> List<ModelLot> { @lots.filter(lot => lot.fault is none) }

pub fn Model.stopped_lots(self) -> List<ModelLot> { @lots.filter(lot => lot.fault is not none) }
