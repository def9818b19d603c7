// Sack-days are counted in runs, so the work doesn't grow with the number of sacks or days.
part proofs/runs

import ./days { Span }
import ./lot { Sacks }
import ./sweep { Sweep }

// Some sacks that are treated alike on each day of a span.
pub data Run<T> { span: Span, sacks: Sacks, detail: T } where span.start < span.end

// How many sacks the runs list on a day with this detail.
pub spec fn sacks_with<T: Key + Copy>(runs: [Run<T>], day: Int, detail: T) -> Int {
  runs.sum(run => if run.span.start <= day < run.span.end and run.detail == detail {
    run.sacks
  } else {
    0
  })
}

// How many sacks the runs list on a day with a detail that matches.
pub spec fn sacks_where<T: Key + Copy>(runs: [Run<T>], day: Int, matches: fn(T) -> Bool) -> Int {
  runs.sum(run => if run.span.start <= day < run.span.end and matches(run.detail) {
    run.sacks
  } else {
    0
  })
}

// Adds up the runs that have the same detail, so that a new one only begins where the number of
// sacks changes. The result is in order of first day.
pub fn merge<T: Key + Copy>(runs: [Run<T>]) -> List<Run<T>> {
  // No sack-day is lost, repeated or given another detail.
  claim every day: Int, detail: T {
    sacks_with(result, day, detail) == sacks_with(runs, day, detail)
  }

  var totals = Sweep<T>()
  for at, run in runs {
    invariant every day: Int, detail: T {
      totals.sacks_on(day, detail) == sacks_with(runs[..at], day, detail)
    }

    totals.add(run.span, run.sacks, run.detail)
  }

  var merged = totals.stretches().map(stretch => {
    Run { span: stretch.span, sacks: stretch.sacks, detail: stretch.detail }
  })

  merged.sort_by_int(run => run.span.start)
  merged
}
