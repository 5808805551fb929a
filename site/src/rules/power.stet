// From a design's information to the figures that go in a protocol. They all treat the estimate as
// normal, with a known variance.
import ./assumptions { Assumptions, rate_variance }

// The chance that a two-sided test finds the chosen improvement. A significant result in the wrong
// direction doesn't count as finding it.
pub fn chance(assumed: Assumptions, information: F64) -> F64 {
  chance_at(assumed, information, assumed.improvement())
}

pub fn chance_at(assumed: Assumptions, information: F64, improvement: F64) -> F64 {
  chance_of_passing(assumed, improvement * information.sqrt() / assumed.deviation_at(improvement))
}

// The chance for an analysis that finds only this part of the improvement, on average.
pub fn chance_with_part(assumed: Assumptions, information: F64, part: F64) -> F64 {
  chance_of_passing(assumed, part * assumed.improvement() / standard_error(assumed, information))
}

// `errors` is the estimate's average, in standard errors.
fn chance_of_passing(assumed: Assumptions, errors: F64) -> F64 {
  z = errors - assumed.significance.z
  (-z / 2.0.sqrt()).erfc() / 2.0
}

pub fn standard_error(assumed: Assumptions, information: F64) -> F64 {
  assumed.deviation_at(assumed.improvement()) / information.sqrt()
}

// The improvement that would be found with just the target power, or none if no rate is far enough.
pub fn smallest_detectable(assumed: Assumptions, information: F64) -> F64? {
  // At the target, the improvement is this many standard deviations.
  reach = (assumed.significance.z + assumed.target.z) / information.sqrt()
  if assumed.outcome == :average { return reach * assumed.deviation }

  // A rate's variance moves with the improvement d, so d² = reach² × variance is a quadratic in d.
  k = reach * reach
  square = 1.0 + k / 2.0
  linear = k * assumed.direction() * (50.0 - assumed.usual_rate)
  constant = k * rate_variance(assumed.usual_rate)
  improvement = (linear + (linear * linear + 4.0 * square * constant).sqrt()) / (2.0 * square)
  if improvement <= assumed.room() { improvement } else { none }
}
