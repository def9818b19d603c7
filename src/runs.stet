// Sack-days are counted in runs, so the work doesn't grow with the number of sacks or days.
part proofs/runs

import ./days { Span }
import ./lot { Sacks }

// Some sacks that are treated alike on each day of a span.
pub data Run<T> { span: Span, sacks: Sacks, detail: T } where span.start < span.end

// How many sacks the runs list on a day with this detail.
pub spec fn sacks_with<T: Key + Copy>(runs: [Run<T>], day: Int, detail: T) -> Int {
  runs.sum(run => if run.span.start <= day < run.span.end and run.detail == detail {
    run.sacks
  } else {
    0
  })
}

// How many sacks the runs list on a day with a detail that matches.
pub spec fn sacks_where<T: Key + Copy>(runs: [Run<T>], day: Int, matches: fn(T) -> Bool) -> Int {
  runs.sum(run => if run.span.start <= day < run.span.end and matches(run.detail) {
    run.sacks
  } else {
    0
  })
}

// How many sacks there are on a day, given the change in their number on each day.
spec fn level(changes: [MapEntry<Int, Int>], day: Int) -> Int {
  changes.sum(change => if change.key <= day { change.value } else { 0 })
}

spec fn level_of<T: Key + Copy>(
  changes_by_detail: Map<T, Map<Int, Int>>,
  day: Int,
  detail: T,
) -> Int {
  if changes_by_detail.get(detail) is some(changes) { level(changes.entry_list(), day) } else { 0 }
}

// For each detail, returns how much the number of sacks changes on each day.
fn changes_in<T: Key + Copy>(runs: [Run<T>]) -> Map<T, Map<Int, Int>> {
  claim every day: Int, detail: T {
    level_of(result, day, detail) == sacks_with(runs, day, detail)
  }

  var changes_by_detail = Map<T, Map<Int, Int>>()
  for at, run in runs {
    invariant every day: Int, detail: T {
      level_of(changes_by_detail, day, detail) == sacks_with(runs[..at], day, detail)
    }

    edit changes = changes_by_detail.get_or_insert(run.detail, Map())
    add_run(edit changes, run.span, run.sacks)
  }

  changes_by_detail
}

fn add_run(edit changes: Map<Int, Int>, span: Span, sacks: Sacks) {
  require span.start < span.end
  claim every day: Int {
    level(changes.entry_list(), day)
      == level((old changes).entry_list(), day)
        + if span.start <= day < span.end { sacks } else { 0 }
  }

  changes.get_or_insert(span.start, 0) += sacks
  changes.get_or_insert(span.end, 0) -= sacks
}

// Adds a run for each stretch of days between two changes.
fn push_runs<T: Key + Copy>(edit merged: List<Run<T>>, detail: T, changes: Map<Int, Int>) {
  from detail

  proved require level(changes.entry_list(), Int.max_value()) == 0

  claim every day: Int, other: T {
    sacks_with(merged, day, other)
      == sacks_with(old merged, day, other)
        + if other == detail { level(changes.entry_list(), day) } else { 0 }
  }

  var in_order = changes.entry_list(), start = 0, sacks = 0
  in_order.sort_by_int(change => change.key)
  for at, change in in_order {
    invariant sacks == level(in_order[..at], Int.max_value())
    invariant every day: Int, other: T {
      sacks_with(merged, day, other) + (if other == detail and start <= day { sacks } else { 0 })
        == sacks_with(old merged, day, other)
          + if other == detail { level(in_order[..at], day) } else { 0 }
    }

    if change.value == 0 { continue }
    if sacks != 0 {
      merged.push(Run { span: Span { start, end: change.key }, sacks, detail })
    }

    start = change.key
    sacks += change.value
  }
}

// Adds up the runs that have the same detail, so that a new one only begins where the number of
// sacks changes. The result is in order of first day.
pub fn merge<T: Key + Copy>(runs: [Run<T>]) -> List<Run<T>> {
  // No sack-day is lost, repeated or given another detail.
  claim every day: Int, detail: T {
    sacks_with(result, day, detail) == sacks_with(runs, day, detail)
  }

  changes_by_detail = changes_in(runs)
  var merged = List<Run<T>>()
  for detail, changes in changes_by_detail {
    invariant every day: Int, other: T {
      sacks_with(merged, day, other)
        == if _rest.has(other) { 0 } else { level_of(changes_by_detail, day, other) }
    }

    prove sacks_with(runs, Int.max_value(), detail) == 0
    push_runs(edit merged, detail, changes)
  }

  merged.sort_by_int(run => run.span.start)
  merged
}
