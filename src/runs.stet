// Sack-days are counted in runs, so the work doesn't grow with the number of sacks or days.
import ./days { Span }
import ./lot { Sacks }

// Some sacks that are treated alike on each day of a span.
pub data Run<T> { span: Span, sacks: Sacks, detail: T } where span.start < span.end

// Adds up the runs that have the same detail, so that a new one only begins where the number of
// sacks changes. The result is in order of first day.
pub fn merge<T: Key + Copy>(runs: [Run<T>]) -> List<Run<T>> {
  var changes_by_detail = Map<T, Map<Int, Int>>()
  for run in runs {
    edit changes = changes_by_detail.get_or_insert(run.detail, Map())
    changes.get_or_insert(run.span.start, 0) += run.sacks
    changes.get_or_insert(run.span.end, 0) -= run.sacks
  }

  var merged = List<Run<T>>()
  for detail, changes in changes_by_detail {
    var start = 0, sacks = 0
    for day in changes.keys().sorted() {
      if changes[day] == 0 { continue }
      if sacks > 0 {
        merged.push(Run { span: Span { start, end: day }, sacks, detail })
      }

      start = day
      sacks += changes[day]
    }
  }

  merged.sort_by_int(run => run.span.start)
  merged
}
