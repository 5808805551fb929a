// How alike the people at one clinic are. People at different clinics are independent, and each
// person is measured once. Variances here are in units of one person's variance.
import json { Json }
import ./design { GroupSize }

// At 1 a clinic's months could be exact copies of each other, and the model would have no solution.
pub const max_icc = 0.95

pub type Icc = F64 where 0.0 <= it <= max_icc
pub type Carryover = F64 where 0.0 <= it <= 1.0

// What happens to the likeness between people who are measured in different months.
pub table Fading | label: Str {
  constant       | "Stays the same"
  one_step       | "Drops once"
  gradual        | "Fades month by month"
}

// `icc` is the correlation between two people at one clinic in one month, and `carryover` is the
// share of it that's left a month later.
pub data Likeness { icc: Icc, fading: Fading = :constant, carryover: Carryover = 1.0 }
pub Likeness is Json

// The correlation between two people at one clinic who are measured this many months apart.
pub fn Likeness.correlation(self, months_apart: Int) -> F64 {
  if months_apart == 0 { return @icc }
  match @fading {
    :constant => @icc
    :one_step => @icc * @carryover
    :gradual => @icc * @carryover.powi(months_apart)
  }
}

// The covariance between a clinic's average outcomes in two months.
pub fn Likeness.covariance(self, size: GroupSize, first: Int, second: Int) -> F64 {
  shared = @correlation((first - second).abs())
  if first == second { shared + (1.0 - @icc) / F64(size) } else { shared }
}
