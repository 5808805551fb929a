// Taking a ranking's drops from a design.
import ./counting { clinics_that_count }
import ./design { ClinicMonth, Design }
import ./drop { Drop, is_spared }
import ./drop_proofs { is_dropped, spares_a_comparison }
import ./estimate { standard_order }
import ./exposure { BuildUp, keeps_every_count }
import ./likeness { Likeness }
import ./ranking { Ranking, rank }
import ./separation { is_separable }

// The design without the first `count` drops, or none if it isn't the study that was ranked. This
// is the only way for the page to take drops.
pub fn trimmed(ranking: Ranking, before: Design, build_up: BuildUp, count: Size) -> Design? {
  require count <= ranking.drops.size
  claim (result is not none)
    == (standard_order(before.clinics) == ranking.clinics and build_up == ranking.build_up)

  // Whichever ranking and design it's given, the study can still answer its question.
  claim if result is some(after) { is_separable(after.clinics, build_up) }

  // The dropped cells go unmeasured, and nothing else changes.
  claim if result is some(after) {
    after.has_clinics_of(before) and every row, clinic in before.clinics {
      every month, cell in clinic.months {
        after.clinics[row].months[month] == ClinicMonth {
          care: cell.care,
          is_measured: cell.is_measured and not is_dropped(clinic, month, ranking.drops[..count]),
        }
      }
    }
  }

  // So no clinic's effect is set back, or brought on.
  claim if result is some(after) { keeps_every_count(before, after) }

  // The ranking's counts of clinics are those of the design itself.
  claim if result is some(after) {
    clinics_that_count(before.clinics) == ranking.evidence_after(0).clinics_that_count
      and clinics_that_count(after.clinics) == ranking.evidence_after(count).clinics_that_count
  }

  if standard_order(before.clinics) != ranking.clinics or build_up != ranking.build_up {
    return none
  }

  // The ranked clinics are all in this design, so the comparison that the drops spare is too.
  prove every clinic in ranking.clinics { before.clinics.has(clinic) }
  prove spares_a_comparison(before.clinics, build_up, ranking.drops)
  prove spares_a_comparison(before.clinics, build_up, ranking.drops[..count])
  after = without(before, ranking.drops[..count])
  proof drop_proofs.count_what_is_left(before.clinics, before.clinics, [])
  proof drop_proofs.count_what_is_left(after.clinics, before.clinics, ranking.drops[..count])
  proof drop_proofs.count_in_standard_order(before.clinics, [])
  proof drop_proofs.count_in_standard_order(before.clinics, ranking.drops[..count])
  after
}

fn without(before: Design, drops: [Drop]) -> Design {
  claim every build_up: BuildUp {
    if spares_a_comparison(before.clinics, build_up, drops) {
      is_separable(result.clinics, build_up)
    }
  }

  before.repainted((row, month) => {
    clinic = before.clinics[row]
    cell = clinic.months[month]
    if is_spared(clinic, month, drops) { cell } else { cell.unmeasured() }
  })
}

// A design takes any number of its own drops, and can then still answer its question. It's ranked
// here as the page ranks it, in standard order.
pub proof fn drops_never_lose_the_estimate(
  before: Design,
  alike: Likeness,
  build_up: BuildUp,
  ranking: Ranking,
  count: Size,
) {
  require identical(rank(standard_order(before.clinics), alike, build_up), some(ranking))
  require count <= ranking.drops.size
  claim identical(rank(before.clinics, alike, build_up), some(ranking))
  claim trimmed(ranking, before, build_up, count) is some(after)
    and is_separable(after.clinics, build_up)

  estimate.ordering_first_changes_nothing(before.clinics, alike, build_up)
}
