// What one measurement is worth, for the readout.
import ./design { Clinic }
import ./estimate { Measurement }
import ./evidence { Evidence }
import ./exposure { BuildUp }
import ./separation { is_separable }

// Whether there would be no estimate without this measurement.
pub fn is_essential(clinics: [Clinic], build_up: BuildUp, measurement: Measurement) -> Bool {
  not is_separable(measurement.taken_from(clinics), build_up)
}

// What would be left of the clinics' `whole` evidence without a measurement that has this share.
pub fn evidence_without(
  clinics: [Clinic],
  whole: Evidence,
  measurement: Measurement,
  share: F64,
) -> Evidence {
  Evidence.of(measurement.taken_from(clinics), whole.information * (1.0 - share))
}
