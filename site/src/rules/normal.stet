// The standard normal distribution.
import math { pi }

pub fn chance_above(z: F64) -> F64 { (z / 2.0.sqrt()).erfc() / 2.0 }

pub fn density(z: F64) -> F64 { (-z * z / 2.0).exp() / (2.0 * pi).sqrt() }
