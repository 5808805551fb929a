// One step of a ranking.
import ./design { Clinic }
import ./estimate { Measurement }
import ./evidence { Evidence }

// `evidence` is what's left once this measurement and all those before it have gone.
pub data Drop { measurement: Measurement, people: Int, evidence: Evidence }

pub fn is_spared(clinic: Clinic, month: Int, drops: [Drop]) -> Bool {
  drops.all(drop => drop.measurement.clinic != clinic.id or drop.measurement.month != month)
}
