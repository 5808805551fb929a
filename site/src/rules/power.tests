import ./assumptions { Significance, Target }

const half_a_deviation = Assumptions { outcome: :average, difference: 5.0, deviation: 10.0 }

// Two independent groups of n have information n / 2.
test "two groups of 63 find half a standard deviation four times in five" {
  expect chance(half_a_deviation, 63.0 / 2.0).is_near(0.801301, 1e-6)
  expect standard_error(half_a_deviation, 63.0 / 2.0).is_near(1.781742, 1e-6)
}

test "two groups of 354 find a rise from 30% to 40% four times in five, or the same fall" {
  for (usual_rate, new_rate) in [(30.0, 40.0), (40.0, 30.0), (70.0, 60.0)] {
    expect chance(Assumptions { usual_rate, new_rate }, 354.0 / 2.0).is_near(0.800887, 1e-6)
  }
}

test "with nothing to find, the chance is half the significance level" {
  for (significance, level) in [
    (Significance.ten_percent, 0.1),
    (:five_percent, 0.05),
    (:one_percent, 0.01),
  ] {
    flat = Assumptions { usual_rate: 30.0, new_rate: 30.0, significance }
    expect F64(significance.percent) / 100.0 == level
    expect chance(flat, 500.0).is_near(level / 2.0, 1e-12)
  }
}

test "the smallest detectable improvement has the target power" (assumed: Assumptions, size: u16) {
  information = (F64(size) + 1.0) / 4.0
  match smallest_detectable(assumed, information) {
    some(least) =>
      expect chance_at(assumed, information, least).is_near(assumed.target.power(), 1e-9)
    none => expect chance_at(assumed, information, assumed.room()) < assumed.target.power()
  }
}

test "more information never lowers the chance" (assumed: Assumptions, size: u16) {
  information = F64(size) + 0.25
  expect 0.0 < chance(assumed, information) <= chance(assumed, information + 1.0) <= 1.0
}
