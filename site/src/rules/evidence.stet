// All that a power needs to know of a design.
import ./counting { clinics_that_count }
import ./design { Clinic }

// `information` is one over the variance of the treatment's estimate, for an outcome whose standard
// deviation is 1. The clinics that count set the t test's degrees of freedom.
pub data Evidence { information: F64, clinics_that_count: Size }

// The evidence of these clinics, once a fit of them has found its information.
pub fn Evidence.of(clinics: [Clinic], information: F64) -> Evidence {
  claim identical(result.information, information)
  claim result.clinics_that_count == clinics_that_count(clinics)

  Evidence { information, clinics_that_count: clinics_that_count(clinics) }
}
