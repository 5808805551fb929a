// Which measurements to drop. The least informative cell goes first, and the model is fitted again
// before the next is chosen, since two cells that each seem idle may be covering for each other.
// That's the method of Rezaei-Darzi, Grantham, Forbes and Kasza (2023). It's greedy, so some other
// set of the same size may lose less.
import ./assumptions { Assumptions }
import ./counting { clinics_that_count, counts_among }
import ./design { Clinic, ClinicMonth, Design, have_own_ids, max_months }
import ./estimate { Estimate, Measurement, standard_order }
import ./evidence { Evidence }
import ./exposure { BuildUp, keeps_every_count }
import ./gls { Series }
import ./likeness { Likeness }
import ./power
import ./separation { are_compared, is_separable }

// `evidence` is what's left once this measurement and all those before it have gone.
pub data Drop { measurement: Measurement, people: Int, evidence: Evidence }

// A ranking holds the clinics and the build-up that it was made for, since its drops could ruin any
// other. `evidence` is for nothing dropped, and `kept` is what's never dropped.
pub type Ranking {
  clinics: List<Clinic>,
  build_up: BuildUp,
  pub readonly evidence: Evidence,
  pub readonly drops: List<Drop>,
  kept: List<Measurement>,
}
  claim spares_a_comparison(@clinics, @build_up, @drops)
  claim @evidence.clinics_that_count == clinics_that_count_without(@clinics, [])
    and has_true_counts(@clinics, @drops)

pub fn rank(clinics: [Clinic], alike: Likeness, build_up: BuildUp) -> Ranking? {
  claim (result is none) == not is_separable(clinics, build_up)
  claim if result is some(ranking) { spares_a_comparison(clinics, build_up, ranking.drops) }
  claim if result is some(ranking) {
    ranking.clinics == standard_order(clinics) and ranking.build_up == build_up
  }

  if not is_separable(clinics, build_up) { return none }
  rank_in_order(standard_order(clinics), alike, build_up)
}

fn rank_in_order(clinics: [Clinic], alike: Likeness, build_up: BuildUp) -> Ranking {
  proved require is_separable(clinics, build_up)
  claim identical(result.clinics, clinics) and result.build_up == build_up

  var left = copy clinics.list()
  var study = clinics.map(clinic => Series.of(clinic, alike, build_up))
  var found = estimate.from_series(clinics, study)
  var drops = List<Drop>()
  evidence = found.evidence
  proof count_what_is_left(clinics, clinics, [])
  loop {
    // A drop is only listed once what it leaves has been found separable.
    invariant spares_a_comparison(clinics, build_up, drops)
    invariant is_left_of(left, clinics, drops)

    // Each drop's count of clinics was taken on what it left.
    invariant has_true_counts(clinics, drops)

    measurement = weakest(found)
    left = measurement.taken_from(left)
    if not is_separable(left, build_up) {
      kept = found.contributions.map(cell => cell.measurement)
      return Ranking { clinics: clinics.list(), build_up, evidence, drops, kept }
    }

    // Only one clinic has changed, so the others' series still stand.
    row = left.find_where(clinic => clinic.id == measurement.clinic) else panic("it has a clinic")
    study[row] = Series.of(left[row], alike, build_up)
    found = estimate.from_series(left, study)
    drops.push(Drop { measurement, people: left[row].size, evidence: found.evidence })

    // What was found of `left` holds of the clinics without these drops.
    proof compare_what_is_left(left, clinics, build_up, drops)
    proof count_what_is_left(left, clinics, drops)
  }
}

// Cells tie if they'd leave the same information to ten digits, and a tie goes to the first.
fn weakest(found: Estimate) -> Measurement {
  least = found.contributions.min_by(cell => (-(1.0 - cell.share).ln() * 1e10).to_int_clamped())
  least?.measurement else panic("a design that has an estimate has measurements")
}

fn is_spared(clinic: Clinic, month: Int, drops: [Drop]) -> Bool {
  drops.all(drop => drop.measurement.clinic != clinic.id or drop.measurement.month != month)
}

spec fn is_dropped(clinic: Clinic, month: Int, drops: [Drop]) -> Bool {
  any drop in drops {
    drop.measurement.clinic == clinic.id and drop.measurement.month == month
  }
}

// Some month keeps two cells with different fractions, even if all the drops are made.
spec fn spares_a_comparison(clinics: [Clinic], build_up: BuildUp, drops: [Drop]) -> Bool {
  any month in 0..max_months {
    any first in clinics {
      any second in clinics {
        are_compared(first, second, month, build_up)
          and is_spared(first, month, drops)
          and is_spared(second, month, drops)
      }
    }
  }
}

// `left` is these clinics with just the dropped cells unmeasured.
spec fn is_left_of(left: [Clinic], clinics: [Clinic], drops: [Drop]) -> Bool {
  left.size == clinics.size and every row, clinic in clinics {
    left[row].id == clinic.id
      and left[row].months.size == clinic.months.size
      and every month, cell in clinic.months {
        left[row].months[month]
          == if is_spared(clinic, month, drops) { cell } else { cell.unmeasured() }
      }
  }
}

spec fn still_measures(clinic: Clinic, month: Int, drops: [Drop]) -> Bool {
  clinic.measures(month) and is_spared(clinic, month, drops)
}

spec fn still_counts(clinic: Clinic, clinics: [Clinic], drops: [Drop]) -> Bool {
  any month in 0..max_months {
    still_measures(clinic, month, drops) and any other in clinics {
      other.id != clinic.id and still_measures(other, month, drops)
    }
  }
}

spec fn clinics_that_count_without(clinics: [Clinic], drops: [Drop]) -> Int {
  clinics.count(clinic => still_counts(clinic, clinics, drops))
}

spec fn has_true_counts(clinics: [Clinic], drops: [Drop]) -> Bool {
  every at, drop in drops {
    drop.evidence.clinics_that_count == clinics_that_count_without(clinics, drops[..at + 1])
  }
}

proof fn compare_what_is_left(left: [Clinic], clinics: [Clinic], build_up: BuildUp, drops: [Drop]) {
  require is_left_of(left, clinics, drops)
  claim is_separable(left, build_up) == spares_a_comparison(clinics, build_up, drops)
}

proof fn count_what_is_left(left: [Clinic], clinics: [Clinic], drops: [Drop]) {
  require is_left_of(left, clinics, drops)
  claim clinics_that_count(left) == clinics_that_count_without(clinics, drops)

  prove every row, clinic in clinics {
    counts_among(left[row], left) == still_counts(clinic, clinics, drops)
  }
}

// Standard order leaves out only the unmeasured clinics, which never count or make another count.
proof fn count_in_standard_order(clinics: [Clinic], drops: [Drop]) {
  claim clinics_that_count_without(standard_order(clinics), drops)
    == clinics_that_count_without(clinics, drops)

  ordered = standard_order(clinics)
  prove every clinic in ordered {
    still_counts(clinic, ordered, drops) == still_counts(clinic, clinics, drops)
  }

  prove clinics_that_count_without(ordered, drops)
    == ordered.count(clinic => still_counts(clinic, clinics, drops))
  prove every clinic in clinics {
    clinic.is_measured() or not still_counts(clinic, clinics, drops)
  }
}

// The design without the first `count` drops, or none if it isn't the study that was ranked. This
// is the only way for the page to take drops.
pub fn Ranking.trimmed(self, before: Design, build_up: BuildUp, count: Size) -> Design? {
  require count <= @drops.size
  claim (result is not none)
    == (standard_order(before.clinics) == @clinics and build_up == @build_up)

  // Whichever ranking and design it's given, the study can still answer its question.
  claim if result is some(after) { is_separable(after.clinics, build_up) }

  // The dropped cells go unmeasured, and nothing else changes.
  claim if result is some(after) {
    after.has_clinics_of(before) and every row, clinic in before.clinics {
      every month, cell in clinic.months {
        after.clinics[row].months[month] == ClinicMonth {
          care: cell.care,
          is_measured: cell.is_measured and not is_dropped(clinic, month, @drops[..count]),
        }
      }
    }
  }

  // So no clinic's effect is set back, or brought on.
  claim if result is some(after) { keeps_every_count(before, after) }

  // The ranking's counts of clinics are those of the design itself.
  claim if result is some(after) {
    clinics_that_count(before.clinics) == @evidence_after(0).clinics_that_count
      and clinics_that_count(after.clinics) == @evidence_after(count).clinics_that_count
  }

  if standard_order(before.clinics) != @clinics or build_up != @build_up { return none }

  // The ranked clinics are all in this design, so the comparison that the drops spare is too.
  prove every clinic in @clinics { before.clinics.has(clinic) }
  prove spares_a_comparison(before.clinics, build_up, @drops)
  prove spares_a_comparison(before.clinics, build_up, @drops[..count])
  after = without(before, @drops[..count])
  proof count_what_is_left(before.clinics, before.clinics, [])
  proof count_what_is_left(after.clinics, before.clinics, @drops[..count])
  proof count_in_standard_order(before.clinics, [])
  proof count_in_standard_order(before.clinics, @drops[..count])
  after
}

fn without(before: Design, drops: [Drop]) -> Design {
  claim every build_up: BuildUp {
    if spares_a_comparison(before.clinics, build_up, drops) {
      is_separable(result.clinics, build_up)
    }
  }

  before.repainted((row, month) => {
    clinic = before.clinics[row]
    cell = clinic.months[month]
    if is_spared(clinic, month, drops) { cell } else { cell.unmeasured() }
  })
}

pub fn Ranking.evidence_after(self, count: Size) -> Evidence {
  claim if count == 0 { identical(result, @evidence) }
  claim every at, drop in @drops { count != at + 1 or identical(result, drop.evidence) }

  if count == 0 { @evidence } else { @drops[count - 1].evidence }
}

pub fn Ranking.people_saved(self, count: Size) -> Int { @drops[..count].sum(drop => drop.people) }

// How many clinics still have a measurement, once this many drops have been made.
pub fn Ranking.clinics_left(self, count: Size) -> Size {
  Set.of(@drops[count..].map(drop => drop.measurement.clinic) + @kept.map(cell => cell.clinic)).size
}

// A drop that costs a clinic also costs a t test a degree of freedom.
pub fn Ranking.chance_after(self, assumed: Assumptions, count: Size) -> F64 {
  power.chance(assumed, @evidence_after(count))
}

pub fn Ranking.meets_target(self, assumed: Assumptions, count: Size) -> Bool {
  spec chance = power.chance(assumed, @evidence_after(count))
  claim result == (chance >= F64(assumed.target.percent) / 100.0)

  assumed.target.is_met_by(@chance_after(assumed, count))
}

pub proof fn order_never_changes_the_drops(
  clinics: [Clinic],
  reordered: [Clinic],
  alike: Likeness,
  build_up: BuildUp,
) {
  require is_permutation(clinics, reordered), have_own_ids(clinics)
  claim identical(rank(clinics, alike, build_up), rank(reordered, alike, build_up))

  estimate.order_never_matters(clinics, reordered, alike, build_up)
}

// A design takes any number of its own drops, and can then still answer its question. It's ranked
// here as the page ranks it, in standard order.
pub proof fn drops_never_lose_the_estimate(
  before: Design,
  alike: Likeness,
  build_up: BuildUp,
  ranking: Ranking,
  count: Size,
) {
  require identical(rank(standard_order(before.clinics), alike, build_up), some(ranking))
  require count <= ranking.drops.size
  claim identical(rank(before.clinics, alike, build_up), some(ranking))
  claim ranking.trimmed(before, build_up, count) is some(after)
    and is_separable(after.clinics, build_up)

  estimate.ordering_first_changes_nothing(before.clinics, alike, build_up)
}
