import ./design { ClinicCount }

const targets: List<(Target, F64, Text, Text)> = [
  (:eighty, 0.8, "79.9%", "80.0%"),
  (:eighty_five, 0.85, "84.9%", "85.0%"),
  (:ninety, 0.9, "89.9%", "90.0%"),
  (:ninety_five, 0.95, "94.9%", "95.0%"),
]

expect targets.map(row => row.0) == Target.all

test "a power that just misses a target is shown below it, and one that meets it isn't" {
  for (target, goal, just_short, just_met) in targets {
    for gap in [1e-15, 1e-9, 0.0004, 0.001] { expect chance(goal - gap, target) == just_short }
    for gap in [0.0, 1e-15, 0.0004] { expect chance(goal + gap, target) == just_met }

    // A target that she hasn't chosen is rounded to like any other number.
    for other in Target.all {
      if other != target { expect chance(goal - 0.0004, other) == just_met }
    }
  }
}

test "the smallest detectable improvement has the target power as it's printed, and 1% less hasn't" (
  assumed: Assumptions,
  size: u16,
  clinics_that_count: ClinicCount,
) {
  evidence = Evidence { information: (F64(size) + 1.0) / 4.0, clinics_that_count }
  text = smallest_detectable(assumed, evidence)
  expect (text == "None") == (power.smallest_detectable(assumed, evidence) is none)
  shown = text.cut(' ').0.to_float() else return
  goal = F64(assumed.target.percent) / 100.0
  expect power.chance_at(assumed, evidence, shown) >= goal - 1e-12
  expect power.chance_at(assumed, evidence, 0.99 * shown) < goal
}
