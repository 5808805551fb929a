// Counts of people and of measurements. They're all whole numbers, so nothing is ever rounded.
import ./design { Care, Clinic }

pub data Totals { usual: Int, new: Int, people: Int, measurements: Int }

// The people who are measured under this care, added up a cell at a time.
pub spec fn people_given(clinics: [Clinic], care: Care) -> Int {
  clinics.sum(clinic => clinic.months.sum(cell => if cell.is_measured and cell.care == care {
    Int(clinic.size)
  } else {
    0
  }))
}

fn measured_months(clinic: Clinic) -> Int { clinic.months.count(cell => cell.is_measured) }

pub fn people_at(clinic: Clinic) -> Int {
  claim result == people_given([clinic], :usual) + people_given([clinic], :new)

  count([clinic]).people
}

pub fn count(clinics: [Clinic]) -> Totals {
  claim result.usual == people_given(clinics, :usual)
  claim result.new == people_given(clinics, :new)
  claim result.people == result.usual + result.new
  claim result.measurements == clinics.sum(clinic => clinic.months.count(cell => cell.is_measured))

  usual = clinics.sum(clinic => people_with(clinic, :usual))
  new = clinics.sum(clinic => people_with(clinic, :new))
  Totals { usual, new, people: usual + new, measurements: clinics.sum(measured_months) }
}

fn people_with(clinic: Clinic, care: Care) -> Int {
  clinic.size * clinic.months.count(cell => cell.is_measured and cell.care == care)
}

pub proof fn order_never_changes_the_totals(clinics: [Clinic], reordered: [Clinic]) {
  require is_permutation(clinics, reordered)
  claim count(clinics) == count(reordered)
}
