// Student's t distribution, and the noncentral t.
import math { pi }
import ./normal

pub type Freedom = Int where it >= 1

// The chance of a value below `t`.
fn cumulative(t: F64, freedom: Freedom) -> F64 {
  require t >= 0.0

  (degrees, square) = (F64(freedom), t * t)
  (near, far) = (degrees / (degrees + square), square / (degrees + square))

  // This is the chance of a value that's further from 0, on either side.
  beyond = if near <= far {
    incomplete_beta(near, degrees / 2.0, 0.5)
  } else {
    1.0 - incomplete_beta(far, 0.5, degrees / 2.0)
  }

  1.0 - beyond / 2.0
}

// The regularized incomplete beta function, by the series in NIST's DLMF 8.17.8. It's quick for an
// x of up to a half.
fn incomplete_beta(x: F64, a: F64, b: F64) -> F64 {
  var sum = 1.0, term = 1.0, step = 0.0
  while term > sum * F64.epsilon() {
    term *= x * (a + b + step) / (a + 1.0 + step)
    sum += term
    step += 1.0
  }

  scale = ((a + b).ln_gamma() - (a + 1.0).ln_gamma() - b.ln_gamma()).exp()
  x.pow(a) * (1.0 - x).pow(b) * scale * sum
}

// The value that has this chance below it.
pub fn quantile(chance: F64, freedom: Freedom) -> F64 {
  require 0.5 < chance < 1.0

  where_it_reaches(chance, t => cumulative(t, freedom))
}

// The chance that a noncentral t is above `t`, by the finite sums of Owen (1965), whose letters
// these are.
pub fn chance_above(t: F64, freedom: Freedom, noncentrality: F64) -> F64 {
  a = t / F64(freedom).sqrt()
  b = 1.0 / (1.0 + a * a)
  (h, root) = (noncentrality * b.sqrt(), (2.0 * pi).sqrt())

  // Each term comes from the two before it.
  var m: List<F64> = [a * b.sqrt() * normal.density(h) * normal.chance_above(-a * h)], factor = 1.0
  m.push(a * b * (noncentrality * m[0] + normal.density(noncentrality) / root))
  for k in 2..=freedom - 2 {
    m.push(F64(k - 1) / F64(k) * b * (factor * noncentrality * a * m[k - 1] + m[k - 2]))
    factor = 1.0 / (F64(k - 1) * factor)
  }

  var sum = 0.0
  for k in freedom % 2..=freedom - 2 by 2 { sum += m[k] }
  below = if freedom % 2 == 0 {
    normal.chance_above(noncentrality) + root * sum
  } else {
    normal.chance_above(h) + 2.0 * (owens_t(h.abs(), a) + sum)
  }

  // Far in the wrong direction, rounding can take `below` a hair past 1, which would print
  // as -0.0%.
  max(1.0 - below, 0.0)
}

// The noncentrality that gives this chance of being above `t`.
pub fn noncentrality_for(chance: F64, t: F64, freedom: Freedom) -> F64 {
  require 0.5 < chance < 1.0, t > 0.0

  where_it_reaches(chance, noncentrality => chance_above(t, freedom, noncentrality))
}

// Owen's T function, for an h and an a that aren't negative.
fn owens_t(h: F64, a: F64) -> F64 {
  if a <= 1.0 { return owens_series(h, a) }
  (near, far) = (normal.chance_above(h), normal.chance_above(a * h))
  (near + far) / 2.0 - near * far - owens_series(a * h, 1.0 / a)
}

// This is Komelj's series (2023). For an a of up to 1, each weight is under half of the last.
fn owens_series(h: F64, a: F64) -> F64 {
  (p, q) = (a * a / (1.0 + a * a), h * h * (1.0 + a * a) / 2.0)
  var sum = 0.0, weight = 1.0, poisson = (-q).exp(), poisson_sum = 0.0
  for k in 1..=60 {
    poisson_sum += poisson
    sum += weight * poisson_sum
    weight *= p * F64(2 * k) / F64(2 * k + 1)
    poisson *= q / F64(k)
  }

  sum * a / (2.0 * pi * (1.0 + a * a))
}

// Where a rising curve reaches `wanted`, which it's below at 0.
fn where_it_reaches(wanted: F64, curve: fn(F64) -> F64) -> F64 {
  var low = 0.0, high = 1.0
  while curve(high) < wanted { (low, high) = (high, 2.0 * high) }
  for _ in 0..53 {
    middle = (low + high) / 2.0
    if curve(middle) < wanted { low = middle } else { high = middle }
  }

  high
}
