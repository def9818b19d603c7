type Small = Int where 1 <= it <= 5

fn sacks_on(runs: [Run<Bool>], day: Int, detail: Bool) -> Int {
  runs
    .filter(run => run.detail == detail and run.span.start <= day < run.span.end)
    .sum(run => run.sacks)
}

test "merging keeps each day's sacks, in as few runs as it can" (
  drawn: List<(Small, Small, Small, Bool)>,
) {
  runs = drawn.map(((start, days, sacks, detail)) => {
    Run { span: Span { start, end: start + days }, sacks, detail }
  })

  merged = merge(runs)
  expect merged.map(run => run.span.start).is_sorted()
  for day in 0..=10 {
    for detail in [false, true] {
      expect sacks_on(merged, day, detail) == sacks_on(runs, day, detail)
    }
  }

  for run in merged {
    expect sacks_on(runs, run.span.start, run.detail) == run.sacks
    expect sacks_on(runs, run.span.end, run.detail) != run.sacks
  }
}
