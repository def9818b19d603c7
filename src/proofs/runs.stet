part of runs

// Runs that agree on each detail agree on any group of details, such as all of one party's.
pub proof fn same_sacks_where<T: Key + Copy>(
  a: [Run<T>],
  b: [Run<T>],
  day: Int,
  matches: fn(T) -> Bool,
) {
  require every detail: T { sacks_with(a, day, detail) == sacks_with(b, day, detail) }
  decreases a.size + b.size

  claim sacks_where(a, day, matches) == sacks_where(b, day, matches)

  if (a + b).first() is some(first) {
    rest_a = a.filter(run => run.detail != first.detail)
    rest_b = b.filter(run => run.detail != first.detail)

    // Taking one detail out of both sides lowers them alike, and leaves fewer runs.
    without_detail(a, day, first.detail, matches)
    without_detail(b, day, first.detail, matches)  // The same for b.
    same_sacks_where(rest_a, rest_b, day, matches)
  }
}

// Leaving out one detail's runs takes away just their sacks.
proof fn without_detail<T: Key + Copy>(
  runs: [Run<T>],
  day: Int,
  detail: T,
  matches: fn(T) -> Bool,
) {
  spec rest = runs.filter(run => run.detail != detail)
  claim every other: T {
    sacks_with(rest, day, other) == if other == detail { 0 } else { sacks_with(runs, day, other) }
  }

  claim sacks_where(runs, day, matches)
    == sacks_where(rest, day, matches)
      + if matches(detail) { sacks_with(runs, day, detail) } else { 0 }
}
