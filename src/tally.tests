import ./lot

fn three_days(sacks: lot.Sacks) -> Run<Bool> {
  Run { span: Span { start: 1, end: 4 }, sacks, detail: true }
}

expect charged(three_days(5), 2.25) == Tally { sack_days: 15, amount: 33.75 }
expect charged(three_days(5), none) == Tally {}

test "a total that doesn't fit is a failure" {
  expect charged(three_days(Int.max_value()), 0.01) fails TotalTooLarge {}
  expect charged(three_days(Int.max_value() / 3), 0.02) fails TotalTooLarge {}
  largest = charged(three_days(Int.max_value() / 3), 0.01)
  expect largest.plus(largest) fails TotalTooLarge {}
}
