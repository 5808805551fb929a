// Student's t distribution.

pub type Freedom = Int where it >= 1

// The chance of a value below `t`.
pub fn cumulative(t: F64, freedom: Freedom) -> F64 {
  (degrees, square) = (F64(freedom), t * t)
  (near, far) = (degrees / (degrees + square), square / (degrees + square))

  // This is the chance of a value that's further from 0, on either side.
  beyond = if near <= far {
    incomplete_beta(near, degrees / 2.0, 0.5)
  } else {
    1.0 - incomplete_beta(far, 0.5, degrees / 2.0)
  }

  if t < 0.0 { beyond / 2.0 } else { 1.0 - beyond / 2.0 }
}

// The regularized incomplete beta function, by the series in NIST's DLMF 8.17.8. It's quick for an
// x of up to a half.
fn incomplete_beta(x: F64, a: F64, b: F64) -> F64 {
  var sum = 1.0, term = 1.0, step = 0.0
  while term > sum * F64.epsilon() {
    term *= x * (a + b + step) / (a + 1.0 + step)
    sum += term
    step += 1.0
  }

  scale = ((a + b).ln_gamma() - (a + 1.0).ln_gamma() - b.ln_gamma()).exp()
  x.pow(a) * (1.0 - x).pow(b) * scale * sum
}

// The value that has this chance below it.
pub fn quantile(chance: F64, freedom: Freedom) -> F64 {
  require 0.5 < chance < 1.0

  var low = 0.0, high = 1.0
  while cumulative(high, freedom) < chance { (low, high) = (high, 2.0 * high) }
  for _ in 0..53 {
    middle = (low + high) / 2.0
    if cumulative(middle, freedom) < chance { low = middle } else { high = middle }
  }

  high
}
