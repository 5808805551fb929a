import ./assumptions { Target }
import ./design { Clinic, ClinicCount }
import ./evidence { Evidence }
import ./exposure { BuildUp }
import ./likeness { Likeness }
import ./power
import ./ranking { made_up_ranking, rank }
import ./slow_count { slow_clinics_that_count }
import ./studies { AnyStudy, Study }
import ./textbook { slow_information }
import ./trimming { left_after }

fn slow_evidence(clinics: [Clinic], likeness: Likeness, build_up: BuildUp) -> Evidence {
  Evidence {
    information: slow_information(clinics, likeness, build_up),
    clinics_that_count: slow_clinics_that_count(clinics),
  }
}

test "taking the suggestion keeps whichever target was met" (study: Study, assumed: Assumptions) {
  drawn = Design.of(study.clinics()) else panic("a study is a grid")
  ranking = rank(drawn.clinics, study.alike, study.build_up) else return
  left = left_after(ranking, drawn, study.build_up, suggested_count(ranking, assumed))
  before = slow_evidence(drawn.clinics, study.alike, study.build_up)
  after = slow_evidence(left, study.alike, study.build_up)
  goal = F64(assumed.target.percent) / 100.0
  if power.chance(assumed, before) >= goal {
    expect power.chance(assumed, after) >= goal - 1e-7
  } else {
    expect after.information >= (0.99 - 1e-7) * before.information
  }
}

// Half a standard deviation needs information of 31.4 for 80% power, and 42.0 for 90%. So the power
// allows four drops for a target of 80%. It's short of 90%, where two are nearly free.
const informations = [40.0, 39.9, 39.7, 39.5, 31.5, 31.3]

// The suggested count and the clinics that it stops for, if the drops leave these many that count.
fn stop_for(counts: [Size; 6], target: Target) -> (Size, Size?) {
  ranking = made_up_ranking(List.filled_by(6, at => Evidence {
    information: informations[at],
    clinics_that_count: counts[at],
  }))

  assumed = Assumptions { outcome: :average, difference: 5.0, deviation: 10.0, target }
  (suggested_count(ranking, assumed), clinics_stopped_for(ranking, assumed))
}

test "the suggestion stops at the target, or at 99% of the information if it's already short" {
  expect stop_for([2; 6], :eighty) == (4, none)
  expect stop_for([2; 6], :ninety) == (2, none)
}

test stop_for {
  [12, 11, 10, 9, 9, 9], :eighty    => (2, 10)
  [12, 11, 9, 9, 9, 9], :eighty     => (1, 11)
  [10, 9, 9, 9, 9, 9], :eighty      => (0, 10)
  [6, 6, 6, 6, 5, 5], :eighty       => (3, 6)
  [12, 12, 11, 10, 10, 10], :eighty => (4, none)
  [10, 10, 10, 10, 10, 9], :eighty  => (4, none)
  [6, 6, 5, 5, 5, 5], :ninety       => (1, 6)
  [6, 6, 6, 5, 5, 5], :ninety       => (2, none)
}

// The studies have up to 14 clinics, so that they fall on both sides of ten.
test "the suggestion is the longest run of drops that the target and the clinics permit" (
  study: AnyStudy,
  assumed: Assumptions,
) {
  set_time_limit(120s)
  clinic_count = ClinicCount(2 + study.clinic_count % 13)
  drawn = AnyStudy { ..study, clinic_count, month_count: 4 }.design()
  ranking = rank(drawn.clinics, study.alike, study.build_up) else return
  suggested = suggested_count(ranking, assumed)
  least = min(slow_clinics_that_count(drawn.clinics), 10)
  expect slow_clinics_that_count(left_after(ranking, drawn, study.build_up, suggested)) >= least
  if suggested == ranking.drops.size {
    expect clinics_stopped_for(ranking, assumed) is none
    return
  }

  further = left_after(ranking, drawn, study.build_up, suggested + 1)
  before = slow_evidence(drawn.clinics, study.alike, study.build_up)
  after = slow_evidence(further, study.alike, study.build_up)
  goal = F64(assumed.target.percent) / 100.0
  margin = if power.chance(assumed, before) >= goal {
    power.chance(assumed, after) - goal
  } else {
    after.information / before.information - 0.99
  }

  if clinics_stopped_for(ranking, assumed) is none {
    expect margin < 1e-7
  } else {
    expect margin > -1e-7 and slow_clinics_that_count(further) < least
  }
}
