// The terms that the claims in ranking.stet and trimming.stet are written in, and the lemmas that
// prove them. Nothing here runs.
import ./counting { clinics_that_count, counts_among }
import ./design { Clinic, max_months }
import ./drop { Drop, is_spared }
import ./estimate { standard_order }
import ./exposure { BuildUp }
import ./separation { are_compared, is_separable }

pub spec fn is_dropped(clinic: Clinic, month: Int, drops: [Drop]) -> Bool {
  any drop in drops {
    drop.measurement.clinic == clinic.id and drop.measurement.month == month
  }
}

// Some month keeps two cells with different fractions, even if all the drops are made.
pub spec fn spares_a_comparison(clinics: [Clinic], build_up: BuildUp, drops: [Drop]) -> Bool {
  any month in 0..max_months {
    any first in clinics {
      any second in clinics {
        are_compared(first, second, month, build_up)
          and is_spared(first, month, drops)
          and is_spared(second, month, drops)
      }
    }
  }
}

// `left` is these clinics with just the dropped cells unmeasured.
pub spec fn is_left_of(left: [Clinic], clinics: [Clinic], drops: [Drop]) -> Bool {
  left.size == clinics.size and every row, clinic in clinics {
    left[row].id == clinic.id
      and left[row].months.size == clinic.months.size
      and every month, cell in clinic.months {
        left[row].months[month]
          == if is_spared(clinic, month, drops) { cell } else { cell.unmeasured() }
      }
  }
}

spec fn still_measures(clinic: Clinic, month: Int, drops: [Drop]) -> Bool {
  clinic.measures(month) and is_spared(clinic, month, drops)
}

spec fn still_counts(clinic: Clinic, clinics: [Clinic], drops: [Drop]) -> Bool {
  any month in 0..max_months {
    still_measures(clinic, month, drops) and any other in clinics {
      other.id != clinic.id and still_measures(other, month, drops)
    }
  }
}

pub spec fn clinics_that_count_without(clinics: [Clinic], drops: [Drop]) -> Int {
  clinics.count(clinic => still_counts(clinic, clinics, drops))
}

pub spec fn has_true_counts(clinics: [Clinic], drops: [Drop]) -> Bool {
  every at, drop in drops {
    drop.evidence.clinics_that_count == clinics_that_count_without(clinics, drops[..at + 1])
  }
}

pub proof fn compare_what_is_left(
  left: [Clinic],
  clinics: [Clinic],
  build_up: BuildUp,
  drops: [Drop],
) {
  require is_left_of(left, clinics, drops)
  claim is_separable(left, build_up) == spares_a_comparison(clinics, build_up, drops)
}

pub proof fn count_what_is_left(left: [Clinic], clinics: [Clinic], drops: [Drop]) {
  require is_left_of(left, clinics, drops)
  claim clinics_that_count(left) == clinics_that_count_without(clinics, drops)

  prove every row, clinic in clinics {
    counts_among(left[row], left) == still_counts(clinic, clinics, drops)
  }
}

// Standard order leaves out only the unmeasured clinics, which never count or make another count.
pub proof fn count_in_standard_order(clinics: [Clinic], drops: [Drop]) {
  claim clinics_that_count_without(standard_order(clinics), drops)
    == clinics_that_count_without(clinics, drops)

  ordered = standard_order(clinics)
  prove every clinic in ordered {
    still_counts(clinic, ordered, drops) == still_counts(clinic, clinics, drops)
  }

  prove clinics_that_count_without(ordered, drops)
    == ordered.count(clinic => still_counts(clinic, clinics, drops))
  prove every clinic in clinics {
    clinic.is_measured() or not still_counts(clinic, clinics, drops)
  }
}
