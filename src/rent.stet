// The new billing: who pays for each sack on each day, and at what rate.
part proofs/rent

import ./days { Boundary, Span }
import ./lot { Receipt }
import ./runs { Run, sacks_where }
import ./stock { Parcel, left_by }
import ./tariff { Rate, Tariff }

// Why a day falls to the party that it does.
pub table Basis | text: Str {
  unsold        | "before auction"
  grace         | "grace period"
  bought        | "bought at auction"
  resold        | "bought on resale"
}

// The rate is none on a free day, which is still listed for the party who would have paid.
pub data Terms { lot: Text, party: Text, basis: Basis, rate: Rate? }

// A sack's first sale is its auction. A resale doesn't start another grace period.
fn basis_on(tariff: Tariff, parcel: Parcel, day: Int) -> Basis {
  sales = parcel.owner.changes
  if sales.is_empty() or day < sales[0].day { return :unsold }
  if day < sales[0].day + tariff.grace_days { return :grace }
  if sales.size > 1 and sales[1].day <= day { :resold } else { :bought }
}

fn terms_on(receipt: Receipt, tariff: Tariff, parcel: Parcel, day: Int) -> Terms {
  basis = basis_on(tariff, parcel, day)
  party: Str = match basis {
    :unsold | :grace => receipt.producer
    :bought | :resold => parcel.owner.on(day)
  }

  Terms { lot: parcel.lot.on(day), party, basis, rate: tariff.rate_at(day - receipt.day) }
}

// Returns the run that a span begins with, which lasts until anything could change the terms.
fn first_run(receipt: Receipt, tariff: Tariff, parcel: Parcel, span: Span) -> Run<Terms> {
  require receipt.day <= span.start < span.end

  claim result.span.is_first_part_of(span) and result.sacks == parcel.sacks
  claim has_right_rate(receipt, tariff, result)
  claim has_right_party(receipt, tariff, parcel, result)
  claim every day in result.span.start..result.span.end { result.detail.lot == parcel.lot.on(day) }

  var part = tariff.steady_part(receipt.day, span)
  part = parcel.lot.steady_part(part)
  part = parcel.owner.steady_part(part)
  if parcel.owner.changes.first() is some(auction) {
    part = part.cut(auction.day + tariff.grace_days)
  }

  Run { span: part, sacks: parcel.sacks, detail: terms_on(receipt, tariff, parcel, span.start) }
}

// A sack is in storage on the day that it arrives, and not on the day that it's collected.
spec fn is_stored(receipt: Receipt, parcel: Parcel, day: Int) -> Bool {
  receipt.day <= day and not (parcel.collected is some(collected) and collected <= day)
}

// Whatever has happened to a parcel, its rate goes by the time since the tea arrived.
pub spec fn has_right_rate(receipt: Receipt, tariff: Tariff, run: Run<Terms>) -> Bool {
  every day in run.span.start..run.span.end {
    receipt.day <= day and run.detail.rate == tariff.rate_at(day - receipt.day)
  }
}

// The producer pays until the grace period is over, and from then on that day's owner does.
spec fn has_right_party(receipt: Receipt, tariff: Tariff, parcel: Parcel, run: Run<Terms>) -> Bool {
  every day in run.span.start..run.span.end {
    if parcel.owner.changes.first() is some(auction) and day - auction.day >= tariff.grace_days {
      run.detail.party == parcel.owner.on(day)
    } else {
      run.detail.party == receipt.producer
    }
  }
}

// Whether a day in storage is listed for this party, under this lot number.
pub spec fn falls_to(
  receipt: Receipt,
  tariff: Tariff,
  parcel: Parcel,
  day: Int,
  lot: Str,
  party: Str,
) -> Bool {
  if parcel.was_auctioned(Int.min_value(), day - tariff.grace_days) {
    parcel.was_held(day, lot, party)
  } else {
    not parcel.has_left_by(day) and parcel.lot.on(day) == lot and party == receipt.producer
  }
}

// How many sacks some lines list on a day, whether it's free or charged.
pub spec fn listed_on(lines: [Run<Terms>], day: Int) -> Int { sacks_where(lines, day, _ => true) }

pub spec fn listed_for(lines: [Run<Terms>], day: Int, lot: Str, party: Str) -> Int {
  sacks_where(lines, day, terms => terms.lot == lot and terms.party == party)
}

// Returns a parcel's days in storage during a period, free ones included.
pub fn stay(receipt: Receipt, tariff: Tariff, parcel: Parcel, period: Span) -> List<Run<Terms>> {
  // Each day in storage is listed once, for all of the parcel's sacks, and no other day is.
  claim every day: Int {
    result.count(run => run.span.start <= day < run.span.end)
      == if period.start <= day < period.end and is_stored(receipt, parcel, day) { 1 } else { 0 }
  }

  claim every run in result { run.sacks == parcel.sacks }
  claim every run in result { has_right_rate(receipt, tariff, run) }
  claim every run in result { has_right_party(receipt, tariff, parcel, run) }
  claim every day: Int {
    listed_on(result, day)
      == if period.start <= day < period.end and is_stored(receipt, parcel, day) {
        parcel.sacks
      } else {
        0
      }
  }

  claim every day: Int, lot: Text, party: Text {
    listed_for(result, day, lot, party)
      == if max(receipt.day, period.start) <= day < period.end
          and falls_to(receipt, tariff, parcel, day, lot, party) {
            parcel.sacks
          } else {
            0
          }
  }

  end = if parcel.collected is some(collected) { min(collected, period.end) } else { period.end }
  var start: Int = max(receipt.day, period.start), listed = List<Run<Terms>>()
  while start < end {
    invariant max(receipt.day, period.start) <= start <= max(max(receipt.day, period.start), end)
    invariant every day: Int {
      listed.count(run => run.span.start <= day < run.span.end)
        == if max(receipt.day, period.start) <= day < start { 1 } else { 0 }
    }

    next = first_run(receipt, tariff, parcel, Span { start, end })
    start = next.span.end
    listed.push(next)
  }

  listed
}

// The lines have each sack-day of these parcels in the period once, on the right terms.
pub spec fn lists_each_day(
  lines: [Run<Terms>],
  receipt: Receipt,
  tariff: Tariff,
  parcels: [Parcel],
  period: Span,
) -> Bool {
  first = max(receipt.day, period.start)
  every line in lines { has_right_rate(receipt, tariff, line) }
    and every day: Int {
      listed_on(lines, day)
        == if first <= day < period.end {
          parcels.sum(parcel => parcel.sacks) - left_by(parcels, day)
        } else {
          0
        }
    }
    and every day: Int, lot: Text, party: Text {
      listed_for(lines, day, lot, party)
        == if first <= day < period.end {
          falling_to(receipt, tariff, parcels, day, lot, party)
        } else {
          0
        }
    }
}

// How many of the parcels' sacks fall to this party on a day, under this lot number.
pub spec fn falling_to(
  receipt: Receipt,
  tariff: Tariff,
  parcels: [Parcel],
  day: Int,
  lot: Str,
  party: Str,
) -> Int {
  parcels.sum(parcel => if falls_to(receipt, tariff, parcel, day, lot, party) {
    parcel.sacks
  } else {
    0
  })
}

// Returns the parcels' stays, with those on the same terms added up.
pub fn lines(
  receipt: Receipt,
  tariff: Tariff,
  parcels: [Parcel],
  period: Span,
) -> List<Run<Terms>> {
  claim lists_each_day(result, receipt, tariff, parcels, period)

  var stays = List<Run<Terms>>()
  for at, parcel in parcels {
    invariant lists_each_day(stays, receipt, tariff, parcels[..at], period)

    stays.append(stay(receipt, tariff, parcel, period))
  }

  merged = runs.merge(stays)
  proof merging_keeps_terms(stays, merged, receipt, tariff)
  merged
}
