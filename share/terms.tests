// Days 1 to 3 are free, 4 and 5 cost 50, 6 to 8 cost 100, and the rest cost 200.
pub const usual_terms = Terms {
  free_days: 3,
  steps: [Step { days: 2, rate: 50 }, Step { days: 3, rate: 100 }],
  last_rate: 200,
}

test "the charge changes on the first day of each step" {
  charges = List.filled_by(10, i => usual_terms.charge_on(i + 1))
  expect charges == [0, 0, 0, 50, 50, 100, 100, 100, 200, 200]
  expect List.filled_by(3, step => usual_terms.first_day_of(step)) == [4, 6, 9]
}

test "terms may have no free days, and just one rate" {
  flat = Terms { free_days: 0, steps: [], last_rate: 80 }
  expect flat.charge_on(each(1, 2, 10_000)) == 80
}

test "a rate that falls or stays the same doesn't rise" {
  expect not rates_rise([Step { days: 1, rate: 50 }], each(49.99, 50))
  expect not rates_rise([Step { days: 1, rate: 50 }, Step { days: 1, rate: 50 }], 60)
}
