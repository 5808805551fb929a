// How long a clinic has had new care, and how much of the effect that gives it. Both go by the care
// alone, which goes on when nobody measures it.
import ./design { Clinic }

pub const max_build_up = 12

// The months of new care that it takes to reach the full effect.
pub type BuildUp = Int where 1 <= it <= max_build_up

// The months in a row of new care, up to and including this one.
pub fn months_of_new_care(clinic: Clinic, month: Int) -> Int {
  require 0 <= month < clinic.months.size
  claim 0 <= result <= month + 1
  claim every counted in month + 1 - result..=month { clinic.months[counted].care == :new }
  claim result == month + 1 or clinic.months[month - result].care == :usual

  var count = 0
  while count <= month and clinic.months[month - count].care == :new { count += 1 }
  count
}

// The effect grows in `build_up` equal steps, and this many have been taken.
pub fn steps_taken(clinic: Clinic, month: Int, build_up: BuildUp) -> Int {
  min(months_of_new_care(clinic, month), build_up)
}

pub fn fraction_of_effect(clinic: Clinic, month: Int, build_up: BuildUp) -> F64 {
  F64(steps_taken(clinic, month, build_up)) / F64(build_up)
}
