// Which clinics count. If a clinic is alone in each month that it's measured, those months' effects
// absorb all that it tells us, so it adds nothing to the study. The count sets the t test's degrees
// of freedom, says when the normal approximation is optimistic, and limits the suggested drops.
import ./design { Clinic, max_months }

// With fewer clinics that count, the normal approximation overstates the power by enough to say so.
pub const enough_clinics = 10

// Whether the clinic is measured in some month in which another clinic is measured too.
pub spec fn counts_among(clinic: Clinic, clinics: [Clinic]) -> Bool {
  any month in 0..max_months {
    clinic.measures(month)
      and any other in clinics { other.id != clinic.id and other.measures(month) }
  }
}

pub fn clinics_that_count(clinics: [Clinic]) -> Size {
  claim result == clinics.count(clinic => counts_among(clinic, clinics))

  clinics.count(clinic => any month in 0..max_months {
    clinic.is_measured_in(month)
      and clinics.any(other => other.id != clinic.id and other.is_measured_in(month))
  })
}

pub proof fn order_never_changes_the_count(clinics: [Clinic], reordered: [Clinic]) {
  require is_permutation(clinics, reordered)
  claim clinics_that_count(clinics) == clinics_that_count(reordered)
}

// The harm would be for a clinic that's never measured to raise a t test's power.
pub proof fn an_unmeasured_clinic_changes_no_count(
  clinics: [Clinic],
  with_idle: [Clinic],
  idle: Clinic,
) {
  require with_idle == clinics + [idle]
  require every cell in idle.months { not cell.is_measured }
  claim clinics_that_count(with_idle) == clinics_that_count(clinics)
}
