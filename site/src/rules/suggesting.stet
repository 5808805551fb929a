// How many of a ranking's drops to suggest.
import ./assumptions { Assumptions }
import ./counting { clinics_that_count, enough_clinics }
import ./design { Design }
import ./ranking { Ranking }
import ./trimming { trimmed }

// A design that's short of its target is only offered drops that leave this much information.
const nearly_all = 0.99

// All the drops before the first that costs too much or a clinic.
pub fn suggested_count(ranking: Ranking, assumed: Assumptions) -> Size {
  spec has_target = ranking.meets_target(assumed, 0)
  claim result <= ranking.drops.size
  claim every count in 0..result {
    can_afford(ranking, assumed, count + 1) and not next_costs_a_clinic(ranking, count)
  }

  claim if result < ranking.drops.size {
    not can_afford(ranking, assumed, result + 1) or next_costs_a_clinic(ranking, result)
  }

  claim if has_target { ranking.meets_target(assumed, result) }
  claim if not has_target and result > 0 {
    ranking.drops[result - 1].evidence.information >= 0.99 * ranking.evidence.information
  }

  claim ranking.evidence_after(result).clinics_that_count
    >= min(ranking.evidence.clinics_that_count, 10)

  for count in 0..ranking.drops.size {
    if not can_afford(ranking, assumed, count + 1) or next_costs_a_clinic(ranking, count) {
      return count
    }
  }

  ranking.drops.size
}

// The number of clinics that the suggestion stops to keep, if nothing else would have stopped it.
pub fn clinics_stopped_for(ranking: Ranking, assumed: Assumptions) -> Size? {
  spec last = suggested_count(ranking, assumed)
  claim (result is not none)
    == (last < ranking.drops.size
      and next_costs_a_clinic(ranking, last)
      and can_afford(ranking, assumed, last + 1))
  claim if result is some(clinics) { clinics == ranking.evidence_after(last).clinics_that_count }

  count = suggested_count(ranking, assumed)
  if count < ranking.drops.size and can_afford(ranking, assumed, count + 1) {
    ranking.evidence_after(count).clinics_that_count
  } else {
    none
  }
}

// Whether this many drops keep the target, or are nearly free if the design is already short of it.
fn can_afford(ranking: Ranking, assumed: Assumptions, count: Size) -> Bool {
  spec has_target = ranking.meets_target(assumed, 0)
  claim if has_target { result == ranking.meets_target(assumed, count) }
  claim if not has_target {
    result == (ranking.evidence_after(count).information >= 0.99 * ranking.evidence.information)
  }

  if ranking.meets_target(assumed, 0) { return ranking.meets_target(assumed, count) }
  ranking.evidence_after(count).information >= nearly_all * ranking.evidence.information
}

// Whether the drop after this many would lower the clinics that count, and leave too few.
fn next_costs_a_clinic(ranking: Ranking, count: Size) -> Bool {
  claim result
    == (ranking.evidence_after(count + 1).clinics_that_count
      < min(ranking.evidence_after(count).clinics_that_count, 10))

  left = ranking.evidence_after(count + 1).clinics_that_count
  left < ranking.evidence_after(count).clinics_that_count and left < enough_clinics
}

// The harm would be to advise a study that has too few clinics for its power to be believed.
pub proof fn the_suggestion_keeps_enough_clinics(
  before: Design,
  ranking: Ranking,
  assumed: Assumptions,
) {
  claim if trimmed(ranking, before, assumed.build_up, suggested_count(ranking, assumed))
      is some(after) {
    clinics_that_count(after.clinics) >= min(clinics_that_count(before.clinics), 10)
  }
}
