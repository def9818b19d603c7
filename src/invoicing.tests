// Runs small books whose lots keep swapping numbers, owners and divisions, and stopping.
import random
import ./days
import ./fixtures { header, leaf_tariff }

const card: Map<Text, Tariff> = Map.of_pairs([("BP1", leaf_tariff)])
const people: List<Text> = ["Ann", "Bob", "Farm", "Hill"]

// Ten sacks arrive on day 0. Four may be divided off, and two sold. A `stopper` collects too many.
data Sketch { number: Text, producer: Text, division: Text?, buyer: Text?, stopper: Text? }

fn Sketch.rows(self) -> Text {
  var rows = "1970-01-01,receive,{@number},10,{@producer},,BP1\n"
  if @division is some(new) {
    rows.add("1970-01-10,divide,{@number},4,{@producer},{new},\n")
  }

  last = @division else @number
  if @buyer is some(buyer) { rows.add("1970-01-11,sell,{last},2,{@producer},{buyer},\n") }
  if @stopper is some(stopper) { rows.add("1970-01-12,collect,{last},11,{stopper},,\n") }
  rows
}

fn Sketch.mentions(self, owner: Text) -> Bool {
  @producer == owner or @buyer == owner or @stopper == owner
}

fn drafts_for(edit kept: Book, lots: [Sketch], through: Int) -> List<Draft> {
  text = header + lots.map(sketch => sketch.rows()).join("")
  prepare(edit kept, ledger.read(text, card), card, days.date(through)).drafts
}

fn sometimes(edit rng: random.Rng, name: Text) -> Text? {
  if rng.below(2) == 0 { name } else { none }
}

// Three lots share six numbers, which are typed in either case.
fn any_lots(edit rng: random.Rng) -> List<Sketch> {
  var numbers = List.filled_by(6, at => if rng.below(2) == 0 { "K{at}" } else { "k {at}" })
  rng.shuffle(edit numbers)
  List.filled_by(3, at => {
    producer = rng.below(4)
    (buyer, stopper) = ((producer + 1 + rng.below(3)) % 4, rng.below(4))
    Sketch {
      number: numbers[at],
      producer: people[producer],
      division: sometimes(edit rng, numbers[3 + at]),
      buyer: sometimes(edit rng, people[buyer]),
      stopper: sometimes(edit rng, people[stopper]),
    }
  })
}

test "anyone whom a stopped lot's rows don't name is invoiced as if it weren't there" (seed: u32) {
  var rng = random.new(seed), kept = Book(0), through = 30
  for _ in 0..5 {
    lots = any_lots(edit rng)
    through += rng.below(2)
    before = copy kept
    drafts = drafts_for(edit kept, lots, through)
    for stopped in lots.filter(sketch => sketch.stopper is not none) {
      var other_book = copy before
      without = drafts_for(edit other_book, lots.filter(sketch => sketch != stopped), through)
      expect drafts.filter(unnumbered => not stopped.mentions(unnumbered.owner))
        == without.filter(unnumbered => not stopped.mentions(unnumbered.owner))
    }

    for unnumbered in drafts { _ = kept.issue(unnumbered) }
  }
}

// Farm's lots keep their own numbers, but their divisions come, go and change places.
fn farms_lots(edit rng: random.Rng) -> List<Sketch> {
  var divisions: List<Text> = ["D0", "D1", "D2"]
  rng.shuffle(edit divisions)
  List.filled_by(3, at => Sketch {
    number: "K{at}",
    producer: "Farm",
    division: sometimes(edit rng, divisions[at]),
    buyer: none,
    stopper: if rng.below(4) == 0 { "Farm" } else { none },
  })
}

test "however divisions move and lots stop, nobody pays for more sacks than they had" (seed: u32) {
  var rng = random.new(seed), kept = Book(0), through = 30
  for _ in 0..8 {
    through += rng.below(3) / 2
    for unnumbered in drafts_for(edit kept, farms_lots(edit rng), through) {
      _ = kept.issue(unnumbered)
    }

    lines = kept.invoices.flat_map(invoice => invoice.lines)
    for day in 0..=through {
      charged = lines.filter(line => line.span.start <= day < line.span.end)
      expect charged.sum(line => line.sacks) <= 30
    }
  }
}
