// The t test the slow way, to check the quick way against. It shares no code with the rules.

// The chance that a t test is significant, straight from what it does. The estimate is normal, with
// an average of `errors` standard errors, and has to pass `critical` times an estimated standard
// error, whose square is a chi-squared over its freedom. This averages over that, by Simpson's
// rule.
pub fn slow_t_power(errors: F64, critical: F64, freedom: Int) -> F64 {
  steps = 2000 * (1 + 8 / freedom)
  var passing = 0.0, whole = 0.0
  for at in 0..=steps {
    estimated = 8.0 * F64(at) / F64(steps)
    weight = if at == 0 or at == steps { 1.0 } else if at % 2 == 1 { 4.0 } else { 2.0 }
    density = estimated.powi(freedom - 1) * (-F64(freedom) * estimated * estimated / 2.0).exp()
    passing += weight * density * ((critical * estimated - errors) / 2.0.sqrt()).erfc() / 2.0
    whole += weight * density
  }

  passing / whole
}
