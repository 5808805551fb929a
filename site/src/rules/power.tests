import ./assumptions { Distribution, Significance, Target }
import ./design { ClinicCount, max_clinics }
import ./slow_t { slow_t_power }

const half_a_deviation = Assumptions { outcome: :average, difference: 5.0, deviation: 10.0 }

// Two independent groups of n have information n / 2.
fn two_groups_of(size: F64) -> Evidence {
  Evidence { information: size / 2.0, clinics_that_count: 2 }
}

// With a standard deviation of 10, the standard error is 1.
fn with_clinics(clinics_that_count: Size) -> Evidence {
  Evidence { information: 100.0, clinics_that_count }
}

test "two groups of 63 find half a standard deviation four times in five" {
  expect chance(half_a_deviation, two_groups_of(63.0)).is_near(0.801301, 1e-6)
  expect standard_error(half_a_deviation, two_groups_of(63.0)).is_near(1.781742, 1e-6)
}

test "two groups of 354 find a rise from 30% to 40% four times in five, or the same fall" {
  for (usual_rate, new_rate) in [(30.0, 40.0), (40.0, 30.0), (70.0, 60.0)] {
    expect chance(Assumptions { usual_rate, new_rate }, two_groups_of(354.0))
      .is_near(0.800887, 1e-6)
  }
}

test "with nothing to find, the chance is half the significance level" (
  distribution: Distribution,
  clinics_that_count: ClinicCount,
) {
  for (significance, level) in [
    (Significance.ten_percent, 0.1),
    (:five_percent, 0.05),
    (:one_percent, 0.01),
  ] {
    flat = Assumptions { usual_rate: 30.0, new_rate: 30.0, distribution, significance }
    expect F64(significance.percent) / 100.0 == level
    expect chance(flat, Evidence { information: 500.0, clinics_that_count })
      .is_near(level / 2.0, 1e-12)
  }
}

test "the smallest detectable improvement has the target power" (
  assumed: Assumptions,
  size: u16,
  clinics_that_count: ClinicCount,
) {
  evidence = Evidence { information: (F64(size) + 1.0) / 4.0, clinics_that_count }
  match smallest_detectable(assumed, evidence) {
    some(least) => expect chance_at(assumed, evidence, least).is_near(assumed.target.power(), 1e-9)
    none => expect chance_at(assumed, evidence, assumed.room()) < assumed.target.power()
  }
}

test "more information never lowers the chance" (
  assumed: Assumptions,
  size: u16,
  clinics_that_count: ClinicCount,
) {
  less = Evidence { information: F64(size) + 0.25, clinics_that_count }
  more = Evidence { ..less, information: less.information + 1.0 }
  expect 0.0 < chance(assumed, less) <= chance(assumed, more) <= 1.0
}

expect [0, 2, 3, 4, 11, 40].map(count => Int(freedom(with_clinics(count)))) == [1, 1, 1, 2, 9, 38]

// These figures were worked out by a separate program.
test "four clinics have the t test's figures for two degrees of freedom" {
  assumed = Assumptions { outcome: :average, difference: 3.0, distribution: :student_t }
  evidence = with_clinics(4)
  expect critical_value(assumed, evidence).is_near(4.302653, 1e-6)
  expect chance(assumed, evidence).is_near(0.387389, 1e-6)
  expect chance_with_part(assumed, evidence, -1.0).is_near(0.000010778, 1e-9)
  expect smallest_detectable(assumed, evidence) is some(least) and least.is_near(5.653489, 1e-6)
}

const by_t_test = Assumptions { outcome: :average, difference: 1.0, distribution: :student_t }

test "every power by the t test is the chance that such a test is significant" {
  assumed = Assumptions { ..by_t_test, significance: each(Significance.all) }
  for count in 2..=max_clinics {
    evidence = with_clinics(count)
    critical = critical_value(assumed, evidence)
    for errors in [-3.0, -0.4, 0.3, 1.0, 0.8 * critical, 1.3 * critical, 2.0 * critical, 9.0] {
      real = slow_t_power(errors, critical, freedom(evidence))
      expect chance_with_part(assumed, evidence, errors).is_near(real, 1e-9)
      expect errors < 0.0 or chance_at(assumed, evidence, errors).is_near(real, 1e-9)
    }
  }
}

test "a real t test finds the smallest detectable with just the target power" {
  assumed = Assumptions {
    ..by_t_test,
    significance: each(Significance.all),
    target: each(Target.all),
  }

  for count in 2..=max_clinics {
    evidence = with_clinics(count)
    least = smallest_detectable(assumed, evidence) else panic("an average has no limit")
    real = slow_t_power(least, critical_value(assumed, evidence), freedom(evidence))
    expect real.is_near(assumed.target.power(), 1e-9)
  }
}

// `chance_at` takes the lower of the two, which would hide a t test that was really ahead.
test "only rounding could put the t test ahead, and another clinic never lowers its power" {
  assumed = Assumptions { distribution: :student_t, significance: each(Significance.all) }
  for errors in [0.0, 1e-9, 0.01, 0.1, 0.5, 1.0, 2.0, 3.0, 5.0, 10.0, 100.0, 1e9] {
    chances = List.filled_by(41, count => chance_of_passing(assumed, with_clinics(count), errors))
    for count in 0..40 { expect chances[count] <= chances[count + 1] + 1e-13 }
    expect chances[40] <= normal_chance(assumed, errors) + 1e-13
  }
}
