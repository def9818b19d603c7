// Exact totals of sack-days and their rent. Nothing is ever rounded.
import ./days { Span }
import ./runs { Run }
import ./tariff { Rate, Shillings }

pub data Tally { sack_days: Int = 0, amount: Shillings = 0 }

// Lets one claim cover both of a Tally's figures.
pub type Unit = sack_days | cents

pub spec fn Tally.counted_in(self, unit: Unit) -> Int {
  match unit {
    :sack_days => @sack_days
    :cents => @amount.units
  }
}

// What a run costs at a rate, with no limit on its size.
pub spec fn cost<T>(run: Run<T>, rate: Rate?, unit: Unit) -> Int {
  price = rate else return 0
  count = run.sacks * (run.span.end - run.span.start)
  match unit {
    :sack_days => count
    :cents => count * price.units
  }
}

// The ledger's numbers are too large to add up.
pub data TotalTooLarge {}

pub fn sack_days(sacks: Int, span: Span) -> Int {
  sacks.checked_mul(span.end - span.start) else fail TotalTooLarge {}
}

// Negative sacks give a credit.
pub fn priced(sacks: Int, span: Span, rate: Rate) -> Tally {
  count = sack_days(sacks, span)
  cents = count.checked_mul(rate.units) else fail TotalTooLarge {}
  Tally { sack_days: count, amount: Shillings.units(cents) }
}

// Returns what a run is charged at a rate. With no rate, none of its sack-days are charged.
pub fn charged<T>(run: Run<T>, rate: Rate?) -> Tally {
  claim if succeeds {
    if rate is some(price) {
      result.sack_days == run.sacks * (run.span.end - run.span.start)
        and result.amount.units == result.sack_days * price.units
    } else {
      result == Tally {}
    }
  }

  claim if succeeds {
    every unit: Unit { result.counted_in(unit) == cost(run, rate, unit) }
  }

  price = rate else return Tally {}
  priced(run.sacks, run.span, price)
}

pub fn Tally.plus(self, other: Tally) -> Tally {
  count = @sack_days.checked_add(other.sack_days) else fail TotalTooLarge {}
  amount = @amount.checked_add(other.amount) else fail TotalTooLarge {}
  Tally { sack_days: count, amount }
}

pub fn Tally.minus(self, other: Tally) -> Tally {
  count = @sack_days.checked_sub(other.sack_days) else fail TotalTooLarge {}
  amount = @amount.checked_sub(other.amount) else fail TotalTooLarge {}
  Tally { sack_days: count, amount }
}
