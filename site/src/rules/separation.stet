// Whether the treatment can be told apart from the calendar.
//
// The model gives each month an effect of its own. If the month alone tells what fraction of the
// effect a measured clinic has, those effects can imitate any treatment effect, and there's nothing
// to estimate. That's a question about the painting, so it's answered by counting months, and never
// by testing whether a rounded number is near zero.
import ./design { Clinic, ClinicMonth, max_months }
import ./exposure { BuildUp, have_the_same_care, steps_taken }

// Why a design has no estimate.
pub type Obstacle = nothing_measured | no_usual_care | no_new_care | tied_to_calendar

// Whether both are measured in this month, with different fractions of the effect.
pub spec fn are_compared(first: Clinic, second: Clinic, month: Int, build_up: BuildUp) -> Bool {
  first.measures(month)
    and second.measures(month)
    and steps_taken(first, month, build_up) != steps_taken(second, month, build_up)
}

pub fn has_comparison(clinics: [Clinic], month: Int, build_up: BuildUp) -> Bool {
  claim result == any first in clinics {
    any second in clinics { are_compared(first, second, month, build_up) }
  }

  first = clinics.first_where(clinic => clinic.is_measured_in(month)) else return false
  steps = steps_taken(first, month, build_up)
  clinics.any(other => other.is_measured_in(month) and steps_taken(other, month, build_up) != steps)
}

pub fn is_separable(clinics: [Clinic], build_up: BuildUp) -> Bool {
  claim result == any month in 0..max_months {
    any first in clinics {
      any second in clinics { are_compared(first, second, month, build_up) }
    }
  }

  any month in 0..max_months { has_comparison(clinics, month, build_up) }
}

pub fn obstacle(clinics: [Clinic], build_up: BuildUp) -> Obstacle? {
  claim (result is none) == is_separable(clinics, build_up)

  if is_separable(clinics, build_up) { return none }
  has_usual = clinics.any(clinic => clinic.months.has(ClinicMonth { care: :usual }))
  has_new = clinics.any(clinic => clinic.months.has(ClinicMonth { care: :new }))
  name_obstacle(has_usual, has_new)
}

table name_obstacle(has_usual: Bool, has_new: Bool) -> Obstacle {
  false | false => :nothing_measured
  false | true  => :no_usual_care
  true  | false => :no_new_care
  true  | true  => :tied_to_calendar
}

// The harm would be to report as the treatment's doing what a calendar could explain by itself.
// `calendar` says how many steps of the effect go with each month.
pub proof fn a_calendar_is_never_separable(clinics: [Clinic], build_up: BuildUp, calendar: [Int]) {
  require calendar.size == max_months
  require every clinic in clinics {
    every month in 0..max_months {
      not clinic.measures(month) or steps_taken(clinic, month, build_up) == calendar[month]
    }
  }

  claim not is_separable(clinics, build_up)
}

// Nor can gaps in the measurements make a comparison of clinics that all keep to one schedule.
pub proof fn one_schedule_is_never_separable(
  clinics: [Clinic],
  build_up: BuildUp,
  schedule: Clinic,
) {
  require every clinic in clinics { have_the_same_care(clinic, schedule) }
  claim not is_separable(clinics, build_up)
}
