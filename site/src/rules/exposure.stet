// How long a clinic has had new care, and how much of the effect that gives it. Both go by the care
// alone, which goes on when nobody measures it.
import ./design { Clinic, Design }

pub const max_build_up = 12

// The months of new care that it takes to reach the full effect.
pub type BuildUp = Int where 1 <= it <= max_build_up

// The months in a row of new care, up to and including this one.
pub fn months_of_new_care(clinic: Clinic, month: Int) -> Int {
  require 0 <= month < clinic.months.size
  claim 0 <= result <= month + 1
  claim every counted in month + 1 - result..=month { clinic.months[counted].care == :new }
  claim result == month + 1 or clinic.months[month - result].care == :usual

  var count = 0
  while count <= month and clinic.months[month - count].care == :new { count += 1 }
  count
}

// The effect grows in `build_up` equal steps, and this many have been taken.
pub fn steps_taken(clinic: Clinic, month: Int, build_up: BuildUp) -> Int {
  claim 0 <= result <= build_up and (result == 0) == (clinic.months[month].care == :usual)
  claim result == months_of_new_care(clinic, month)
    or build_up == result < months_of_new_care(clinic, month)

  min(months_of_new_care(clinic, month), build_up)
}

pub fn fraction_of_effect(clinic: Clinic, month: Int, build_up: BuildUp) -> F64 {
  spec months = months_of_new_care(clinic, month)
  claim result == if months >= build_up { 1.0 } else { F64(months) / F64(build_up) }

  F64(steps_taken(clinic, month, build_up)) / F64(build_up)
}

// The two differ at most in which months they measure.
pub spec fn have_the_same_care(first: Clinic, second: Clinic) -> Bool {
  first.months.size == second.months.size
    and every month, cell in first.months { second.months[month].care == cell.care }
}

pub proof fn measuring_never_changes_the_count(first: Clinic, second: Clinic) {
  require have_the_same_care(first, second)
  claim every month in 0..first.months.size {
    months_of_new_care(first, month) == months_of_new_care(second, month)
  }
}

// In every month, each clinic has had new care for as long as it had before.
pub spec fn keeps_every_count(before: Design, after: Design) -> Bool {
  every row, clinic in before.clinics {
    every month in 0..clinic.months.size {
      months_of_new_care(after.clinics[row], month) == months_of_new_care(clinic, month)
    }
  }
}
