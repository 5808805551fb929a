// What a design can tell about the treatment, and how much of that rests on each cell.
import ./counting { clinics_that_count, counts_among }
import ./design { Clinic, have_own_ids }
import ./evidence { Evidence }
import ./exposure { BuildUp }
import ./gls { Series }
import ./likeness { Likeness }
import ./separation { is_separable }

// A cell, known by its clinic's id, so that it's the same cell however the clinics are listed.
pub data Measurement { clinic: Int, month: Size }

// The clinics, with this cell unmeasured.
pub fn Measurement.taken_from(self, clinics: [Clinic]) -> List<Clinic> {
  clinics.map(clinic => {
    var changed = clinic
    if clinic.id == @clinic { changed.months[@month].is_measured = false }
    changed
  })
}

// `share` is the part of the information that would be lost without this measurement alone. Cells
// lean on each other, so the shares needn't add up to 1.
pub data Contribution { measurement: Measurement, share: F64 }

pub data Estimate { evidence: Evidence, contributions: List<Contribution> }

pub fn Estimate.shares(self) -> Map<Measurement, F64> {
  Map.of(@contributions, cell => (cell.measurement, cell.share))
}

spec fn has_cell(cells: [Contribution], clinic: Int, month: Int) -> Bool {
  any cell in cells {
    cell.measurement.clinic == clinic and cell.measurement.month == month
  }
}

// The measured clinics, in an order that depends only on what they hold. Sums of floats depend on
// their order, so without this a reordering could change a last digit, or settle a tie differently.
pub fn standard_order(clinics: [Clinic]) -> List<Clinic> {
  claim is_permutation(result, clinics.filter(clinic => clinic.is_measured()))
  claim every build_up: BuildUp {
    is_separable(result, build_up) == is_separable(clinics, build_up)
  }

  clinics.filter(clinic => clinic.is_measured()).sorted_by(sort_key)
}

fn sort_key(clinic: Clinic) -> (u64, Int, Int) { (pattern(clinic), clinic.size, clinic.id) }

// The clinic's months as the digits of a number, which is quick to compare. All unmeasured cells
// have one digit, so that their care can't settle a tie between drops.
fn pattern(clinic: Clinic) -> u64 {
  var digits: u64 = 0
  for cell in clinic.months {
    digits = digits *% 3 +% if cell.is_measured { u64(Int(cell.care)) } else { 2 }
  }

  digits
}

pub fn of(clinics: [Clinic], alike: Likeness, build_up: BuildUp) -> Estimate? {
  claim (result is none) == not is_separable(clinics, build_up)

  // The fit has every measured cell of every clinic, and no other cell.
  claim if result is some(found) {
    every clinic in clinics {
      every month, cell in clinic.months {
        not cell.is_measured or has_cell(found.contributions, clinic.id, month)
      }
    }
  }

  claim if result is some(found) {
    every cell in found.contributions {
      any clinic in clinics {
        clinic.id == cell.measurement.clinic and clinic.measures(cell.measurement.month)
      }
    }
  }

  // No cell is in it twice.
  claim if result is some(found) { found.contributions.size == cell_count(clinics) }

  claim if result is some(found) {
    found.evidence.clinics_that_count == clinics_that_count(clinics)
  }

  if not is_separable(clinics, build_up) { return none }
  measured = standard_order(clinics)
  study = measured.map(clinic => Series.of(clinic, alike, build_up))
  found = from_series(measured, study)

  // Each measured cell is in its clinic's series, and so has a share.
  prove every row, clinic in measured {
    every month, cell in clinic.months {
      not cell.is_measured
        or (study[row].months.has(month) and has_cell(found.contributions, clinic.id, month))
    }
  }

  prove study.sum(series => series.months.size) == cell_count(measured)
  prove cell_count(clinics.filter(clinic => clinic.is_measured())) == cell_count(clinics)
  proof standard_order_keeps_the_count(clinics)
  found
}

// It leaves out only the unmeasured clinics, which never count or make another count.
proof fn standard_order_keeps_the_count(clinics: [Clinic]) {
  claim clinics_that_count(standard_order(clinics)) == clinics_that_count(clinics)

  ordered = standard_order(clinics)
  prove every clinic in ordered {
    counts_among(clinic, ordered) == counts_among(clinic, clinics)
  }

  prove clinics_that_count(ordered) == ordered.count(clinic => counts_among(clinic, clinics))
}

spec fn cell_count(clinics: [Clinic]) -> Int {
  clinics.sum(clinic => clinic.months.count(cell => cell.is_measured))
}

spec fn covers(cells: [Contribution], study: [Series]) -> Bool {
  every series in study {
    every month in series.months { has_cell(cells, series.clinic, month) }
  }
}

spec fn comes_from(cells: [Contribution], study: [Series]) -> Bool {
  every cell in cells {
    any series in study {
      series.clinic == cell.measurement.clinic and series.months.has(cell.measurement.month)
    }
  }
}

// `study` has a series for each of the clinics.
pub fn from_series(clinics: [Clinic], study: [Series]) -> Estimate {
  claim result.evidence.clinics_that_count == clinics_that_count(clinics)
  claim covers(result.contributions, study) and comes_from(result.contributions, study)
  claim result.contributions.size == study.sum(series => series.months.size)

  fit = gls.fit(study)
  var contributions = List<Contribution>()
  for row, series in study {
    for at, month in series.months {
      // Rounding can take a share that's exactly 1 a hair past it.
      share = min(fit.losses[row][at] / fit.information, 1.0)
      contributions.push(Contribution {
        measurement: Measurement { clinic: series.clinic, month },
        share,
      })
    }
  }

  Estimate { evidence: Evidence.of(clinics, fit.information), contributions }
}

pub proof fn order_never_matters(
  clinics: [Clinic],
  reordered: [Clinic],
  alike: Likeness,
  build_up: BuildUp,
) {
  require is_permutation(clinics, reordered), have_own_ids(clinics)
  claim identical(standard_order(clinics), standard_order(reordered))
  claim identical(of(clinics, alike, build_up), of(reordered, alike, build_up))

  first = standard_order(clinics)
  second = standard_order(reordered)
  permutation_filter(clinics, reordered, clinic => clinic.is_measured())
  prove is_permutation(first, second)
  prove every a in clinics {
    every b in clinics { a.id != b.id or identical(a, b) }
  }

  prove every clinic in second { clinics.has(clinic) }
  prove every at in 1..second.size {
    sort_key(second[at - 1]) < sort_key(second[at]) or identical(second[at - 1], second[at])
  }

  permutation_sorted(first, second, (a, b) => sort_key(a) < sort_key(b))
}

// The page fits a list that's already in standard order, and the reports fit the design's own.
pub proof fn ordering_first_changes_nothing(clinics: [Clinic], alike: Likeness, build_up: BuildUp) {
  claim identical(standard_order(standard_order(clinics)), standard_order(clinics))
  claim identical(of(standard_order(clinics), alike, build_up), of(clinics, alike, build_up))

  once = standard_order(clinics)
  prove every clinic in once { clinic.is_measured() }
  prove identical(once.filter(clinic => clinic.is_measured()), once)
  prove every at in 1..once.size { sort_key(once[at - 1]) <= sort_key(once[at]) }
  prove identical(once.sorted_by(sort_key), once)
}

pub proof fn an_unmeasured_clinic_changes_nothing(
  clinics: [Clinic],
  with_idle: [Clinic],
  idle: Clinic,
  alike: Likeness,
  build_up: BuildUp,
) {
  require with_idle == clinics + [idle]
  require every cell in idle.months { not cell.is_measured }
  claim identical(of(clinics, alike, build_up), of(with_idle, alike, build_up))
}
