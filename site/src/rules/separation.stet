// Whether the treatment can be told apart from the calendar.
//
// The model gives each month an effect of its own. If the month alone tells which care a measured
// clinic gives, those effects can imitate any treatment effect, and there's nothing to estimate.
// That's a question about the painting, so it's answered by looking, and never by testing whether
// a rounded number is near zero.
import ./design { Clinic, ClinicMonth, max_months }

// Why a design has no estimate.
pub type Obstacle = nothing_measured | no_usual_care | no_new_care | tied_to_calendar

// Whether both kinds of care are measured in this month.
pub fn has_comparison(clinics: [Clinic], month: Int) -> Bool {
  clinics.any(clinic => clinic.measures_under(:usual, month))
    and clinics.any(clinic => clinic.measures_under(:new, month))
}

pub fn is_separable(clinics: [Clinic]) -> Bool {
  claim result == any month in 0..max_months {
    any first in clinics {
      any second in clinics {
        first.measures_under(:usual, month) and second.measures_under(:new, month)
      }
    }
  }

  any month in 0..max_months { has_comparison(clinics, month) }
}

pub fn obstacle(clinics: [Clinic]) -> Obstacle? {
  claim (result is none) == is_separable(clinics)

  if is_separable(clinics) { return none }
  has_usual = clinics.any(clinic => clinic.months.has(ClinicMonth { care: :usual }))
  has_new = clinics.any(clinic => clinic.months.has(ClinicMonth { care: :new }))
  name_obstacle(has_usual, has_new)
}

table name_obstacle(has_usual: Bool, has_new: Bool) -> Obstacle {
  false | false => :nothing_measured
  false | true  => :no_usual_care
  true  | false => :no_new_care
  true  | true  => :tied_to_calendar
}

// The harm would be to report as the treatment's doing what a calendar could explain by itself.
// `calendar` says which months are new-care months.
pub proof fn a_calendar_is_never_separable(clinics: [Clinic], calendar: [Bool]) {
  require calendar.size == max_months
  require every clinic in clinics {
    every month in 0..max_months {
      not clinic.measures_under(if calendar[month] { :usual } else { :new }, month)
    }
  }

  claim not is_separable(clinics)
}
