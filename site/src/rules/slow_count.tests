// The clinics that count the slow way, to check the rule against. It shares no code with the rules.
import ./design { Clinic }

// They're found a month at a time.
pub fn slow_clinics_that_count(clinics: [Clinic]) -> Size {
  var ids = Set<Int>()
  for month in 0..(clinics.first()?.months.size else 0) {
    measured = clinics.filter(clinic => clinic.months[month].is_measured)
    if measured.size < 2 { continue }
    for clinic in measured { ids.add(clinic.id) }
  }

  ids.size
}
