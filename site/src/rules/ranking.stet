// The order to drop cells in. The least informative cell goes first, and the model is fitted again
// before the next is chosen, since two cells that each seem idle may be covering for each other.
// That's the method of Rezaei-Darzi, Grantham, Forbes and Kasza (2023). It's greedy, so some other
// set of the same size may lose less.
import ./assumptions { Assumptions }
import ./design { Clinic, have_own_ids }
import ./drop { Drop }
import ./drop_proofs {
  clinics_that_count_without, has_true_counts, is_left_of, spares_a_comparison,
}
import ./estimate { Estimate, Measurement, standard_order }
import ./evidence { Evidence }
import ./exposure { BuildUp }
import ./gls { Series }
import ./likeness { Likeness }
import ./power
import ./separation { is_separable }

// A ranking holds the clinics and the build-up that it was made for, since its drops could ruin any
// other. `evidence` is for nothing dropped, and `kept` is what's never dropped.
pub type Ranking {
  pub readonly clinics: List<Clinic>,
  pub readonly build_up: BuildUp,
  pub readonly evidence: Evidence,
  pub readonly drops: List<Drop>,
  kept: List<Measurement>,
}
  claim spares_a_comparison(@clinics, @build_up, @drops)
  claim @evidence.clinics_that_count == clinics_that_count_without(@clinics, [])
    and has_true_counts(@clinics, @drops)

pub fn rank(clinics: [Clinic], alike: Likeness, build_up: BuildUp) -> Ranking? {
  claim (result is none) == not is_separable(clinics, build_up)
  claim if result is some(ranking) { spares_a_comparison(clinics, build_up, ranking.drops) }
  claim if result is some(ranking) {
    ranking.clinics == standard_order(clinics) and ranking.build_up == build_up
  }

  if not is_separable(clinics, build_up) { return none }
  rank_in_order(standard_order(clinics), alike, build_up)
}

fn rank_in_order(clinics: [Clinic], alike: Likeness, build_up: BuildUp) -> Ranking {
  proved require is_separable(clinics, build_up)
  claim identical(result.clinics, clinics) and result.build_up == build_up

  var left = copy clinics.list()
  var study = clinics.map(clinic => Series.of(clinic, alike, build_up))
  var found = estimate.from_series(clinics, study)
  var drops = List<Drop>()
  evidence = found.evidence
  proof drop_proofs.count_what_is_left(clinics, clinics, [])
  loop {
    // A drop is only listed once what it leaves has been found separable.
    invariant spares_a_comparison(clinics, build_up, drops)
    invariant is_left_of(left, clinics, drops)

    // Each drop's count of clinics was taken on what it left.
    invariant has_true_counts(clinics, drops)

    measurement = weakest(found)
    left = measurement.taken_from(left)
    if not is_separable(left, build_up) {
      kept = found.contributions.map(cell => cell.measurement)
      return Ranking { clinics: clinics.list(), build_up, evidence, drops, kept }
    }

    // Only one clinic has changed, so the others' series still stand.
    row = left.find_where(clinic => clinic.id == measurement.clinic) else panic("it has a clinic")
    study[row] = Series.of(left[row], alike, build_up)
    found = estimate.from_series(left, study)
    drops.push(Drop { measurement, people: left[row].size, evidence: found.evidence })

    // What was found of `left` holds of the clinics without these drops.
    proof drop_proofs.compare_what_is_left(left, clinics, build_up, drops)
    proof drop_proofs.count_what_is_left(left, clinics, drops)
  }
}

// Cells tie if they'd leave the same information to ten digits, and a tie goes to the first.
fn weakest(found: Estimate) -> Measurement {
  least = found.contributions.min_by(cell => (-(1.0 - cell.share).ln() * 1e10).to_int_clamped())
  least?.measurement else panic("a design that has an estimate has measurements")
}

pub fn Ranking.evidence_after(self, count: Size) -> Evidence {
  claim if count == 0 { identical(result, @evidence) }
  claim every at, drop in @drops { count != at + 1 or identical(result, drop.evidence) }

  if count == 0 { @evidence } else { @drops[count - 1].evidence }
}

pub fn Ranking.people_saved(self, count: Size) -> Int { @drops[..count].sum(drop => drop.people) }

// How many clinics still have a measurement, once this many drops have been made.
pub fn Ranking.clinics_left(self, count: Size) -> Size {
  Set.of(@drops[count..].map(drop => drop.measurement.clinic) + @kept.map(cell => cell.clinic)).size
}

// A drop that costs a clinic also costs a t test a degree of freedom.
pub fn Ranking.chance_after(self, assumed: Assumptions, count: Size) -> F64 {
  power.chance(assumed, @evidence_after(count))
}

pub fn Ranking.meets_target(self, assumed: Assumptions, count: Size) -> Bool {
  spec chance = power.chance(assumed, @evidence_after(count))
  claim result == (chance >= F64(assumed.target.percent) / 100.0)

  assumed.target.is_met_by(@chance_after(assumed, count))
}

pub proof fn order_never_changes_the_drops(
  clinics: [Clinic],
  reordered: [Clinic],
  alike: Likeness,
  build_up: BuildUp,
) {
  require is_permutation(clinics, reordered), have_own_ids(clinics)
  claim identical(rank(clinics, alike, build_up), rank(reordered, alike, build_up))

  estimate.order_never_matters(clinics, reordered, alike, build_up)
}
