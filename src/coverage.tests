import ./fixtures { leaf_tariff }

// Each tariff is known by its free days.
fn card(grades: [(Str, Size)]) -> Map<Text, Tariff> {
  Map.of(grades, ((grade, free_days)) => ("{grade}", Tariff { ..leaf_tariff, free_days }))
}

fn Coverage.listed(self, grade: Str) -> List<Text> {
  @tariffs(grade).map(part => "{part.span.start}..{part.span.end}: {part.tariff.free_days}")
}

test "each day keeps the card of the run that first covered it" {
  var covered = Coverage(5)
  covered.add_run(10, card([("PD", 1)]))
  covered.add_run(20, card([("PD", 1)]))
  covered.add_run(20, card([("PD", 2)]))
  covered.add_run(30, card([("PD", 3)]))
  expect covered.span() == Span { start: 5, end: 30 }
  expect covered.listed("PD") == ["5..20: 1", "20..30: 3"]
}

test "any run with other terms makes a second card, but reordering the grades doesn't" {
  var covered = Coverage(0)
  covered.add_run(10, card([("PD", 1), ("BP1", 1)]))
  covered.add_run(20, card([("BP1", 1), ("PD", 1)]))
  expect covered.has_one_card()
  covered.add_run(20, card([("BP1", 1), ("PD", 2)]))
  covered.add_run(30, card([("PD", 1), ("BP1", 1)]))
  expect not covered.has_one_card()
}

test "a missing grade takes the first later card that has it, even one that covered no days" {
  var covered = Coverage(0)
  covered.add_run(10, card([("PD", 1)]))
  covered.add_run(20, card([("BP1", 2)]))
  covered.add_run(20, card([("BP1", 3), ("D1", 3)]))
  covered.add_run(30, card([("PD", 4), ("BP1", 4), ("D1", 4)]))
  expect covered.listed("BP1") == ["0..20: 2", "20..30: 4"]
  expect covered.listed("D1") == ["0..20: 3", "20..30: 4"]
  expect covered.listed("PD") == ["0..10: 1", "10..30: 4"]
}

test "a grade is matched to each card as it is to today's" {
  var covered = Coverage(0)
  covered.add_run(10, card([("Pd", 1), ("pD", 2)]))
  covered.add_run(20, card([("pD", 2), ("Pd", 1)]))
  covered.add_run(30, card([("P D", 3)]))
  expect covered.listed("PD") == ["0..10: 1", "10..20: 2", "20..30: 3"]
  expect covered.listed("pD") == ["0..10: 2", "10..20: 2", "20..30: 3"]
}
