// A model of the book, which counts the sacks invoiced for each owner, lot, rate and day. Like
// model.tests, it calls none of the program's code.
import random
import ./model { Card, Date, Delivery, Grade, Model, ModelLot, Party, Season, Stored }

// One run of `invoice`. Its rate card lacks any `missing` grade.
pub data Turn {
  deliveries: List<Delivery>,
  through: Date,
  card: Card,
  missing: Grade?,
  is_draft: Bool,
  is_shouted: Bool,
  shift: Size?,
}

// A ledger as it may be on some day: with rows that haven't come, mistakes and mended ones.
fn retyped(edit rng: random.Rng, take delivery: Delivery) -> Delivery {
  match rng.below(8) {
    0 | 1 => delivery.steps.truncate(rng.below(8))
    2 => delivery.grade = Grade.all[rng.below(3)]
    3 => return model.busy_delivery(edit rng)
    else => {}
  }

  if rng.below(2) == 0 { delivery.mistake = none }
  delivery
}

// The first run starts the book, and the last has no mistakes.
pub fn turns(seed: u32, first_day: Date, has_one_card: Bool, is_renumbered: Bool) -> List<Turn> {
  var rng = random.new(seed), through: Int = first_day, card = Card {}
  truth = List.filled_by(4, _ => model.busy_delivery(edit rng))
  List.filled_by(5, position => {
    var deliveries = truth[..2 + rng.below(3)].map(delivery => retyped(edit rng, delivery))
    if position == 4 {
      for edit delivery in deliveries { delivery.mistake = none }
    }

    if rng.below(4) != 0 { through += rng.below(25) }
    if not has_one_card and rng.below(2) == 0 {
      card = Card { free_days: rng.below(9), grace_days: rng.below(16), extra_cents: rng.below(3) }
    }

    unused = Grade.all.filter(grade => not deliveries.any(delivery => delivery.grade == grade))
    missing: Grade? = if has_one_card { none } else { unused.first() }
    is_draft = 0 < position < 4 and rng.below(5) == 0
    shift: Size? = if is_renumbered { max(rng.below(6) - 3, 0) } else { none }
    Turn { deliveries, through, card, missing, is_draft, is_shouted: rng.below(3) == 0, shift }
  })
}

pub fn Turn.walked(self, from: Date, through: Date, card: Card) -> Model {
  Model(Season { deliveries: @deliveries, shuffle: @through, from, through }, card, @shift)
}

data Cell { payer: Party, lot: Text, cents: Int, day: Int }

// Both of the last two give a number's received lot: as of the last run that billed it, and as of
// the last such run that gave a party an invoice.
pub data ModelBook {
  first_day: Date,
  runs: List<Turn> = [],
  invoiced: Map<Cell, Int> = Map(),
  billed_with: Map<Text, Text> = Map(),
  invoiced_with: Map<(Party, Text), Text> = Map(),
}

pub fn ModelBook.next_day(self) -> Date {
  if @runs.last() is some(last) { last.through + 1 } else { @first_day }
}

// Returns the charged sack-days of the sound lots, for the days that one of the runs first covered.
fn ModelBook.chargeable(self, turn: Turn, run: Int) -> List<Stored> {
  from: Date = if run == 0 { @first_day } else { @runs[run - 1].through + 1 }
  var stored = List<Stored>()
  for grade in Grade.all {
    priced = @runs[run..].first_where(later => later.missing != grade) else continue
    for lot in turn.walked(from, @runs[run].through, priced.card).sound_lots() {
      if lot.delivery.grade == grade { stored.extend(lot.stored) }
    }
  }

  stored.filter(sack => sack.cents > 0)
}

fn add_sacks(edit counts: Map<Cell, Int>, stored: [Stored]) {
  for sack in stored {
    counts.increment(Cell { payer: sack.payer, lot: sack.lot, cents: sack.cents, day: sack.day })
  }
}

fn correction_lines(differences: Map<Cell, Int>, party: Party) -> List<Text> {
  var lines = List<Text>()
  for cell in differences.keys().sorted_by(cell => (cell.lot[..], cell.day, cell.cents)) {
    sacks = differences[cell]
    if cell.payer != party or sacks == 0 { continue }
    if differences.get(Cell { ..cell, day: cell.day - 1 }) == sacks { continue }
    var days = 1
    while differences.get(Cell { ..cell, day: cell.day + days }) == sacks { days += 1 }
    lines.push(
      "{cell.lot} {model.date(cell.day)} {model.date(cell.day + days - 1)} {sacks} {sacks * days} "
        + "{model.shillings(cell.cents)} {model.shillings(sacks * days * cell.cents)} correction"
    )
  }

  lines
}

// Whether a party's lines come to nothing, given the sacks that they add to each cell.
fn ModelBook.passes_over(self, party: Party, added: Map<Cell, Int>) -> Bool {
  own = added.keys().filter(cell => cell.payer == party)
  if own.sum(cell => added[cell] * cell.cents) != 0 { return false }
  cards = Set.of(@runs.map(run => (run.card, run.missing)))
  cards.size > 1 or own.sum(cell => added[cell]) == 0
}

// Whether a stop leaves standing what was invoiced for a cell.
fn ModelBook.stands(self, cell: Cell, sound: [ModelLot], stopped: [ModelLot]) -> Bool {
  if sound.any(lot => lot.has_number(cell.lot)) { return false }
  if sound.any(lot => lot.number == @invoiced_with.get((cell.payer, cell.lot))) { return false }
  stopped
    .filter(lot => lot.owners.has(cell.payer))
    .any(lot => lot.has_number(cell.lot) or lot.has_number(@billed_with[cell.lot]))
}

// Takes a turn, and returns the corrections of each party who gets an invoice.
pub fn ModelBook.run(edit self, turn: Turn) -> Map<Party, List<Text>> {
  @runs.push(turn)
  walked = turn.walked(@first_day, turn.through, turn.card)
  (sound, stopped) = (walked.sound_lots(), walked.stopped_lots())
  var differences = Map<Cell, Int>()
  for run in 0..@runs.size - 1 { add_sacks(edit differences, @chargeable(turn, run)) }
  for cell, sacks in @invoiced {
    if not @stands(cell, sound, stopped) { differences.get_or_insert(cell, 0) -= sacks }
  }

  var added = copy differences
  add_sacks(edit added, @chargeable(turn, @runs.size - 1))
  billed = Party.all.filter(party => not @passes_over(party, added))
  if turn.is_draft {
    _ = @runs.pop()
  } else {
    for cell, sacks in added {
      if billed.has(cell.payer) { @invoiced.get_or_insert(cell, 0) += sacks }
    }

    for lot in sound {
      for number in lot.parts + [lot.number] {
        @billed_with[number] = lot.number
        for party in billed { @invoiced_with[(party, number)] = lot.number }
      }
    }
  }

  Map.of(billed, party => (party, correction_lines(differences, party)))
}
