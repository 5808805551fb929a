// From a design's evidence to the figures that go in a protocol.
import ./assumptions { Assumptions, rate_variance }
import ./evidence { Evidence }
import ./normal
import ./student { Freedom }

pub fn freedom(evidence: Evidence) -> Freedom {
  spec clinics_that_count = evidence.clinics_that_count
  claim if clinics_that_count >= 3 { result == clinics_that_count - 2 } else { result == 1 }

  max(evidence.clinics_that_count - 2, 1)
}

// The chance that a two-sided test finds the chosen improvement. A significant result in the wrong
// direction doesn't count as finding it.
pub fn chance(assumed: Assumptions, evidence: Evidence) -> F64 {
  chance_at(assumed, evidence, assumed.improvement())
}

pub fn chance_at(assumed: Assumptions, evidence: Evidence, improvement: F64) -> F64 {
  errors = improvement * evidence.information.sqrt() / assumed.deviation_at(improvement)

  // With nothing to find, the two tests tie, and rounding could put the t test a hair ahead.
  min(chance_of_passing(assumed, evidence, errors), normal_chance(assumed, errors))
}

pub proof fn the_t_test_never_has_more_power(assumed: Assumptions, evidence: Evidence) {
  spec with_t = Assumptions { ..assumed, distribution: :student_t }
  spec with_normal = Assumptions { ..assumed, distribution: :normal }
  claim if chance(with_t, evidence) returns by_t { not (by_t > chance(with_normal, evidence)) }
}

// The chance for an analysis that finds only this part of the improvement, on average.
pub fn chance_with_part(assumed: Assumptions, evidence: Evidence, part: F64) -> F64 {
  errors = part * assumed.improvement() / standard_error(assumed, evidence)
  chance_of_passing(assumed, evidence, errors)
}

// `errors` is the estimate's average, in standard errors.
fn chance_of_passing(assumed: Assumptions, evidence: Evidence, errors: F64) -> F64 {
  match assumed.distribution {
    :normal => normal_chance(assumed, errors)
    :student_t => student.chance_above(critical_value(assumed, evidence), freedom(evidence), errors)
  }
}

fn normal_chance(assumed: Assumptions, errors: F64) -> F64 {
  normal.chance_above(assumed.significance.z - errors)
}

// How many standard errors from 0 an estimate has to be, to be significant.
pub fn critical_value(assumed: Assumptions, evidence: Evidence) -> F64 {
  match assumed.distribution {
    :normal => assumed.significance.z
    :student_t =>
      student.quantile(1.0 - F64(assumed.significance.percent) / 200.0, freedom(evidence))
  }
}

pub fn standard_error(assumed: Assumptions, evidence: Evidence) -> F64 {
  assumed.deviation_at(assumed.improvement()) / evidence.information.sqrt()
}

// The improvement that would be found with just the target power, or none if no rate is far enough.
pub fn smallest_detectable(assumed: Assumptions, evidence: Evidence) -> F64? {
  critical = critical_value(assumed, evidence)
  errors = match assumed.distribution {
    :normal => critical + assumed.target.z
    :student_t => student.noncentrality_for(assumed.target.power(), critical, freedom(evidence))
  }

  // At the target, the improvement is this many standard deviations.
  reach = errors / evidence.information.sqrt()
  if assumed.outcome == :average { return reach * assumed.deviation }

  // A rate's variance moves with the improvement d, so d² = reach² × variance is a quadratic in d.
  k = reach * reach
  square = 1.0 + k / 2.0
  linear = k * assumed.direction() * (50.0 - assumed.usual_rate)
  constant = k * rate_variance(assumed.usual_rate)
  improvement = (linear + (linear * linear + 4.0 * square * constant).sqrt()) / (2.0 * square)
  if improvement <= assumed.room() { improvement } else { none }
}

pub proof fn only_the_t_test_goes_by_the_clinics(
  assumed: Assumptions,
  evidence: Evidence,
  part: F64,
) {
  require assumed.distribution == :normal

  spec with_no_clinics = Evidence { ..evidence, clinics_that_count: 0 }
  claim identical(chance(assumed, evidence), chance(assumed, with_no_clinics))
  claim identical(
    chance_with_part(assumed, evidence, part),
    chance_with_part(assumed, with_no_clinics, part),
  )
  claim identical(
    smallest_detectable(assumed, evidence),
    smallest_detectable(assumed, with_no_clinics),
  )
  claim critical_value(assumed, evidence) == assumed.significance.z
}
