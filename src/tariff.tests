test "the rate changes on the day that a band's age is reached" {
  bands: List<Band> = [Band { from_age: 0, rate: 1.20 }, Band { from_age: 30, rate: 1.80 }]
  tariff = Tariff { free_days: 7, grace_days: 14, bands }
  expect tariff.rate_at(0) is none
  expect tariff.rate_at(6) is none
  expect tariff.rate_at(7) == 1.20
  expect tariff.rate_at(29) == 1.20
  expect tariff.rate_at(30) == 1.80
  expect tariff.rate_at(3_000_000) == 1.80
}
