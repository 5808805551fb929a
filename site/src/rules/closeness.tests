// Comparing a figure with a slow model's, which rounds differently.

pub fn is_close(found: F64, wanted: F64, tolerance: F64 = 1e-7) -> Bool {
  (found - wanted).abs() <= tolerance * max(wanted.abs(), 1.0)
}
