// Sets a lot's old bill beside its new one, and gives a reason for each sack-day that differs.
// Nothing can be proved of the Python, so a Reconciliation is only made once it's been seen to add
// up.
import ./billing { Bill, charged_to }
import ./days { Span }
import ./legacy { OldCharge }
import ./lot { Lot }
import ./rent { Basis, Terms }
import ./runs { Run }
import ./tally { Tally, Unit }
import ./tariff { Rate, Tariff }

pub type Reason =
  | collected
  | moved_to(party: Text, basis: Basis)
  | moved_from(party: Text, basis: Basis)
  | aged

// How one party's charge for a sack-day changed. A rate is none if that bill didn't charge them.
pub data Difference { lot: Text, party: Text, reason: Reason, old_rate: Rate?, new_rate: Rate? }

pub data PricedDifference { run: Run<Difference>, change: Tally }

pub data Figures {
  old_bill: Tally = Tally {},
  items: List<PricedDifference> = [],
  new_bill: Tally = Tally {},
}

// One party's figures for one received lot.
pub type Reconciliation { pub readonly party: Text, pub readonly figures: Figures }
  claim adds_up(@figures)

pub spec fn adds_up(figures: Figures) -> Bool {
  sack_days = figures.items.sum(item => item.change.sack_days)
  cents = figures.items.sum(item => item.change.amount.units)
  figures.old_bill.sack_days + sack_days == figures.new_bill.sack_days
    and figures.old_bill.amount.units + cents == figures.new_bill.amount.units
}

// Both sums come first, so that a total that's too large leaves the figures as they were.
pub fn Figures.add(edit self, other: Figures) {
  claim if adds_up(old self) and adds_up(other) { adds_up(self) }

  old_bill = @old_bill.plus(other.old_bill)
  new_bill = @new_bill.plus(other.new_bill)
  @old_bill = old_bill
  @new_bill = new_bill
  @items.extend(other.items)
}

// The old bill differs from the new one in a way that no Reason covers.
pub data Unexplained { lot: Text, party: Text }

fn Reconciliation.checked(party: Str, figures: Figures) -> Reconciliation? {
  claim if succeeds { (result is not none) == adds_up(figures) }

  var total = figures.old_bill
  for item in figures.items { total = total.plus(item.change) }
  if total == figures.new_bill { Reconciliation { party, figures } } else { none }
}

// Returns true if a charge's rate is, on each of its days, that for the time since the first sale.
fn is_aged_from_sale(received: Lot, charge: OldCharge) -> Bool {
  sale = received.movements.first_where(movement => movement.action is :sell(_)) else return false
  scale = Tariff { ..received.tariff, free_days: 0 }
  sale.day <= charge.span.start
    and scale.rate_at(charge.span.start - sale.day) == charge.rate
    and scale.steady_part(sale.day, charge.span) == charge.span
}

// Compares the two bills for a sack-day that was really spent in storage. Returns none if they
// differ for no known reason.
fn compare_stored(received: Lot, charge: OldCharge, terms: Terms) -> List<Difference>? {
  repriced = Difference {
    lot: terms.lot,
    party: terms.party,
    reason: :aged,
    old_rate: charge.rate,
    new_rate: terms.rate,
  }

  // The old module has the same free days, so there's no known reason for it to charge for one.
  if terms.rate is none { return none }
  if charge.party == terms.party {
    if terms.rate == charge.rate { return [] }
    return if is_aged_from_sale(received, charge) { [repriced] } else { none }
  }

  relieved = Reason.moved_to(terms.party, terms.basis)
  [
    Difference { ..repriced, party: charge.party, reason: relieved, new_rate: none },
    Difference { ..repriced, reason: :moved_from(charge.party, terms.basis), old_rate: none },
  ]
}

// An old charge is for the whole lot, so it covers the sacks in storage and those that had left.
fn differences_from(bill: Bill, charge: OldCharge) -> List<Run<Difference>> {
  var found = List<Run<Difference>>()
  for line in bill.lines {
    span = line.span.overlap(charge.span) else continue
    details = compare_stored(bill.lot, charge, line.detail)
      else fail Unexplained { lot: bill.lot.receipt.lot, party: charge.party }
    for detail in details { found.push(Run { span, sacks: line.sacks, detail }) }
  }

  for parcel in bill.stock.parcels {
    collected = parcel.collected else continue
    span = charge.span.overlap(Span { start: collected, end: charge.span.end }) else continue
    detail = Difference {
      lot: parcel.lot.latest(),
      party: charge.party,
      reason: :collected,
      old_rate: charge.rate,
      new_rate: none,
    }

    found.push(Run { span, sacks: parcel.sacks, detail })
  }

  found
}

// What the old module's lines charge one party.
pub spec fn charged_before(old_charges: [OldCharge], party: Str, unit: Unit) -> Int {
  old_charges.sum(charge => if charge.party != party {
    0
  } else {
    match unit {
      :sack_days => charge.sacks * (charge.span.end - charge.span.start)
      :cents => charge.amount.units
    }
  })
}

pub spec fn old_bill_in(by_party: Map<Text, Figures>, party: Str, unit: Unit) -> Int {
  if by_party.get(party) is some(figures) { figures.old_bill.counted_in(unit) } else { 0 }
}

pub spec fn new_bill_in(by_party: Map<Text, Figures>, party: Str, unit: Unit) -> Int {
  if by_party.get(party) is some(figures) { figures.new_bill.counted_in(unit) } else { 0 }
}

pub spec fn new_bill_among(reconciled: [Reconciliation], party: Str, unit: Unit) -> Int {
  reconciled.sum(reconciliation => if reconciliation.party == party {
    reconciliation.figures.new_bill.counted_in(unit)
  } else {
    0
  })
}

pub spec fn old_bill_among(reconciled: [Reconciliation], party: Str, unit: Unit) -> Int {
  reconciled.sum(reconciliation => if reconciliation.party == party {
    reconciliation.figures.old_bill.counted_in(unit)
  } else {
    0
  })
}

fn figures_by_party(bill: Bill, old_charges: [OldCharge]) -> Map<Text, Figures> {
  claim if succeeds {
    every party: Text, unit: Unit {
      old_bill_in(result, party, unit) == charged_before(old_charges, party, unit)
        and new_bill_in(result, party, unit) == charged_to(bill.lines, party, unit)
    }
  }

  var by_party = Map<Text, Figures>()
  for at, charge in old_charges {
    invariant every party: Text, unit: Unit {
      old_bill_in(by_party, party, unit) == charged_before(old_charges[..at], party, unit)
        and new_bill_in(by_party, party, unit) == 0
    }

    edit figures = by_party.get_or_insert(charge.party, Figures {})
    sack_days = tally.sack_days(charge.sacks, charge.span)
    figures.old_bill = figures.old_bill.plus(Tally { sack_days, amount: charge.amount })
  }

  for at, line in bill.lines {
    invariant every party: Text, unit: Unit {
      old_bill_in(by_party, party, unit) == charged_before(old_charges, party, unit)
        and new_bill_in(by_party, party, unit) == charged_to(bill.lines[..at], party, unit)
    }

    edit figures = by_party.get_or_insert(line.detail.party, Figures {})
    figures.new_bill = figures.new_bill.plus(tally.charged(line, line.detail.rate))
  }

  for run in runs.merge(old_charges.flat_map(charge => differences_from(bill, charge))) {
    invariant every party: Text, unit: Unit {
      old_bill_in(by_party, party, unit) == charged_before(old_charges, party, unit)
        and new_bill_in(by_party, party, unit) == charged_to(bill.lines, party, unit)
    }

    change = tally.charged(run, run.detail.new_rate).minus(tally.charged(run, run.detail.old_rate))
    by_party.get_or_insert(run.detail.party, Figures {}).items
      .push(PricedDifference { run, change })
  }

  by_party
}

// Returns a reconciliation for each party who is on either bill.
pub fn explain(bill: Bill, old_charges: [OldCharge]) -> List<Reconciliation> {
  // The figures that were seen to add up are those of the two bills.
  claim if succeeds {
    every party: Text, unit: Unit {
      old_bill_among(result, party, unit) == charged_before(old_charges, party, unit)
        and new_bill_among(result, party, unit) == charged_to(bill.lines, party, unit)
    }
  }

  by_party = figures_by_party(bill, old_charges)
  var reconciled = List<Reconciliation>()
  for party, figures in by_party {
    invariant every other: Text, unit: Unit {
      old_bill_among(reconciled, other, unit)
          == (if _rest.has(other) { 0 } else { old_bill_in(by_party, other, unit) })
        and new_bill_among(reconciled, other, unit)
          == (if _rest.has(other) { 0 } else { new_bill_in(by_party, other, unit) })
    }

    reconciliation = Reconciliation.checked(party, figures)
      else fail Unexplained { lot: bill.lot.receipt.lot, party }
    reconciled.push(reconciliation)
  }

  reconciled
}
