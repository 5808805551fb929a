// What becomes of an analysis that fits one immediate effect, when the effect really builds up.
import ./design { Clinic, have_own_ids, max_months }
import ./estimate { standard_order }
import ./evidence { Evidence }
import ./exposure { BuildUp }
import ./gls { Series }
import ./likeness { Likeness }
import ./separation { is_separable }

// On average it finds `part` of the full effect, which is below 0 if it finds the wrong direction.
// The build-up moves only that average, so `evidence` is the same as for an immediate effect.
pub data Finding { part: F64, evidence: Evidence }

pub fn of(clinics: [Clinic], alike: Likeness, build_up: BuildUp) -> Finding? {
  claim (result is not none) == any month in 0..max_months {
    any first in clinics {
      any second in clinics {
        first.measures(month)
          and second.measures(month)
          and first.months[month].care != second.months[month].care
      }
    }
  }

  if not is_separable(clinics, 1) { return none }
  in_order(standard_order(clinics), alike, build_up)
}

fn in_order(clinics: [Clinic], alike: Likeness, build_up: BuildUp) -> Finding {
  fitted = clinics.map(clinic => Series.of(clinic, alike, 1))
  actual = clinics.map(clinic => Series.of(clinic, alike, build_up))
  information = gls.overlap(fitted, fitted)

  // The part can be exactly 0, and the arithmetic's last digits mustn't give that a direction.
  part = (gls.overlap(fitted, actual) / information).round_to(9)
  Finding { part, evidence: Evidence.of(clinics, information) }
}

pub proof fn order_never_changes_the_finding(
  clinics: [Clinic],
  reordered: [Clinic],
  alike: Likeness,
  build_up: BuildUp,
) {
  require is_permutation(clinics, reordered), have_own_ids(clinics)
  claim identical(of(clinics, alike, build_up), of(reordered, alike, build_up))

  estimate.order_never_matters(clinics, reordered, alike, build_up)
}
