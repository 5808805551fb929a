import ./assumptions { Target }
import ./closeness { is_close }
import ./design { ClinicCount }
import ./sketches { marks_of, rows_of, sketch }
import ./slow_count { slow_clinics_that_count }
import ./studies { AnyStudy, Study, largest }
import ./textbook { slow_information }
import ./totals

const wedge: List<Str> = ["01111", "00111", "00011", "00001"]
const alike = Likeness { icc: 0.1, fading: :gradual, carryover: 0.8 }

fn ranked(drawn: Design) -> Ranking { rank(drawn.clinics, alike, 1) else panic("it's separable") }

test "a design with no estimate has no suggestions" {
  expect rank(sketch(["01", "01"]).clinics, alike, 1) is none
}

test "a bare comparison has nothing to drop" { expect ranked(sketch(["0", "1"])).drops.is_empty() }

// A separate program, which refits the model for every candidate, made the same ten drops.
test "a stepped wedge is worn down to its steps and its two far corners" {
  drawn = sketch(wedge, sizes: [50, 51, 53, 56])
  ranking = ranked(drawn)
  expect marks_of(without(drawn, ranking.drops[..10])) == ["01nn1", "u01nn", "uu01n", "0uu01"]
  expect is_close(ranking.evidence_after(10).information, 32.96104038) and ranking.drops.size == 18
}

test "a ranking trims its own design, in any order, and no other" {
  var drawn = sketch(wedge, sizes: [50, 51, 53, 56])
  ranking = ranked(drawn)
  drawn.move(1, 3)
  expect ranking.trimmed(drawn, 1, 10).map(rows_of) == [".01..", "..01.", "0..01", "01..1"]
  expect ranking.trimmed(drawn, 2, 10) is none
  drawn.resize(1, 49)
  expect ranking.trimmed(drawn, 1, 10) is none
  repainted = sketch(["01111", "00111", "00011", "00011"], sizes: [50, 51, 53, 56])
  expect ranking.trimmed(repainted, 1, 10) is none
}

test "the clinics that would count without a cell are the textbook's" (study: Study) {
  clinics = study.clinics()
  whole = Evidence.of(clinics, 40.0)
  for row, clinic in clinics {
    for month in 0..clinic.months.size {
      var fewer = copy clinics
      fewer[row].months[month].is_measured = false
      left = evidence_without(clinics, whole, Measurement { clinic: clinic.id, month }, 0.25)
      expect left
        == Evidence { information: 30.0, clinics_that_count: slow_clinics_that_count(fewer) }
    }
  }
}

test "a cell is essential exactly if the textbook has no answer without it" (study: Study) {
  clinics = study.clinics()
  for row, clinic in clinics {
    for month in 0..clinic.months.size {
      var fewer = copy clinics
      fewer[row].months[month].is_measured = false
      has_answer = slow_information(fewer, study.alike, study.build_up) > 1e-6
      expect is_essential(clinics, study.build_up, Measurement { clinic: clinic.id, month })
        == not has_answer
    }
  }
}

test "each drop is the cheapest that's left, and leaves what it says" (study: Study) {
  drawn = Design.of(study.clinics()) else panic("a study is a grid")
  ranking = rank(drawn.clinics, study.alike, study.build_up) else return
  for done, drop in ranking.drops {
    left = without(drawn, ranking.drops[..done]).clinics
    var best = 0.0
    for row, clinic in left {
      for month, cell in clinic.months {
        if not cell.is_measured { continue }
        var fewer = copy left
        fewer[row].months[month].is_measured = false
        best = max(best, slow_information(fewer, study.alike, study.build_up))
      }
    }

    after = without(drawn, ranking.drops[..done + 1]).clinics
    expect totals.count(left).people - totals.count(after).people == drop.people
    expect is_close(drop.evidence.information, slow_information(after, study.alike, study.build_up))
    expect is_close(drop.evidence.information, best)
    expect ranking.clinics_left(done + 1) == after.count(clinic => clinic.is_measured())
    expect ranking.evidence_after(done + 1).clinics_that_count == slow_clinics_that_count(after)
  }
}

// Every choice for the 14th drop loses over 99.99%. The best was worked out to 50 digits.
test "a drop that loses nearly everything still leaves the most that it can" {
  drawn = sketch(["00001", "00100", "1.100", "00000"], sizes: [751, 6394, 4500, 1])
  ranking = rank(drawn.clinics, Likeness { icc: 0.95 }, 1) else panic("it's separable")
  expect is_close(ranking.evidence_after(14).information, 2.1051597523040058)
}

// Compares the ranking's figures with the design that's left, at five places along it.
fn expect_true_figures(study: AnyStudy) {
  drawn = study.design()
  ranking = rank(drawn.clinics, study.alike, study.build_up) else return
  before = totals.count(drawn.clinics)
  expect ranking.drops.size + ranking.kept.size == before.measurements
  for quarter in 0..=4 {
    count = ranking.drops.size * quarter / 4
    left = (ranking.trimmed(drawn, study.build_up, count)
      else panic("it's the design that was ranked")).clinics
    after = totals.count(left)
    expect before.measurements - after.measurements == count
    expect before.people - after.people == ranking.people_saved(count)
    expect ranking.clinics_left(count) == left.count(clinic => clinic.is_measured())
    expect ranking.evidence_after(count).clinics_that_count == slow_clinics_that_count(left)
    expect is_close(
      ranking.evidence_after(count).information,
      slow_information(left, study.alike, study.build_up),
    )

    // The next drop is the cheapest by a fresh fit, whose shares estimate.tests checks.
    if count < ranking.drops.size {
      fresh = estimate.of(left, study.alike, study.build_up) else panic("drops leave an estimate")
      least = fresh.contributions.map(cell => cell.share).min() else panic("it has cells")
      expect is_close(
        ranking.evidence_after(count + 1).information,
        (1.0 - least) * fresh.evidence.information,
      )
    }
  }
}

test "the ranking's figures are right for a tall study, and for a long one" (study: AnyStudy) {
  set_time_limit(120s)
  expect_true_figures(AnyStudy { ..study, month_count: 3 })
  expect_true_figures(AnyStudy { ..study, clinic_count: 3 })
}

test "the ranking's figures are right for the largest study" {
  set_time_limit(120s)
  expect_true_figures(AnyStudy { ..largest, build_up: each(1, 12) })
}

fn slow_evidence(clinics: [Clinic], likeness: Likeness, build_up: BuildUp) -> Evidence {
  Evidence {
    information: slow_information(clinics, likeness, build_up),
    clinics_that_count: slow_clinics_that_count(clinics),
  }
}

test "taking the suggestion keeps whichever target was met" (study: Study, assumed: Assumptions) {
  drawn = Design.of(study.clinics()) else panic("a study is a grid")
  ranking = rank(drawn.clinics, study.alike, study.build_up) else return
  trimmed = ranking.trimmed(drawn, study.build_up, ranking.suggested_count(assumed))
    else panic("it was ranked")
  before = slow_evidence(drawn.clinics, study.alike, study.build_up)
  after = slow_evidence(trimmed.clinics, study.alike, study.build_up)
  goal = F64(assumed.target.percent) / 100.0
  if power.chance(assumed, before) >= goal {
    expect power.chance(assumed, after) >= goal - 1e-7
  } else {
    expect after.information >= (0.99 - 1e-7) * before.information
  }
}

test "the suggestion stops at the target, or at 99% of the information if it's already short" {
  clinics = sketch(["00", "01"]).clinics
  measurement = Measurement { clinic: 1, month: 0 }
  drops = [39.9, 39.7, 39.5, 31.5, 31.3].map(information => Drop {
    measurement,
    people: 1,
    evidence: Evidence { information, clinics_that_count: 2 },
  })

  evidence = Evidence { information: 40.0, clinics_that_count: 2 }
  ranking = Ranking { clinics, build_up: 1, evidence, drops, kept: [] }

  // Half a standard deviation needs information of 31.4 for 80% power, and 42.0 for 90%.
  assumed = Assumptions { outcome: :average, difference: 5.0, deviation: 10.0 }
  expect ranking.suggested_count(assumed) == 4
  expect ranking.suggested_count(Assumptions { ..assumed, target: :ninety }) == 2
}

// The suggested count and the clinics that it stops for, if the drops leave these many that count.
// The power allows four drops for a target of 80%. It's short of 90%, where two are nearly free.
fn stop_for(counts: [Size; 6], target: Target) -> (Size, Size?) {
  measurement = Measurement { clinic: 1, month: 0 }
  left = [39.9, 39.7, 39.5, 31.5, 31.3]
  drops = List.filled_by(5, at => Drop {
    measurement,
    people: 1,
    evidence: Evidence { information: left[at], clinics_that_count: counts[at + 1] },
  })

  clinics = sketch(["00", "01"]).clinics
  ranking = Ranking {
    clinics,
    build_up: 1,
    evidence: Evidence { information: 40.0, clinics_that_count: counts[0] },
    drops,
    kept: [],
  }

  assumed = Assumptions { outcome: :average, difference: 5.0, deviation: 10.0, target }
  (ranking.suggested_count(assumed), ranking.clinics_stopped_for(assumed))
}

test stop_for {
  [12, 11, 10, 9, 9, 9], :eighty    => (2, 10)
  [12, 11, 9, 9, 9, 9], :eighty     => (1, 11)
  [10, 9, 9, 9, 9, 9], :eighty      => (0, 10)
  [6, 6, 6, 6, 5, 5], :eighty       => (3, 6)
  [12, 12, 11, 10, 10, 10], :eighty => (4, none)
  [10, 10, 10, 10, 10, 9], :eighty  => (4, none)
  [6, 6, 5, 5, 5, 5], :ninety       => (1, 6)
  [6, 6, 6, 5, 5, 5], :ninety       => (2, none)
}

// The studies have up to 14 clinics, so that they fall on both sides of ten.
test "the suggestion is the longest run of drops that the target and the clinics permit" (
  study: AnyStudy,
  assumed: Assumptions,
) {
  set_time_limit(120s)
  clinic_count = ClinicCount(2 + study.clinic_count % 13)
  drawn = AnyStudy { ..study, clinic_count, month_count: 4 }.design()
  ranking = rank(drawn.clinics, study.alike, study.build_up) else return
  suggested = ranking.suggested_count(assumed)
  least = min(slow_clinics_that_count(drawn.clinics), 10)
  expect slow_clinics_that_count(without(drawn, ranking.drops[..suggested]).clinics) >= least
  if suggested == ranking.drops.size {
    expect ranking.clinics_stopped_for(assumed) is none
    return
  }

  further = without(drawn, ranking.drops[..suggested + 1]).clinics
  before = slow_evidence(drawn.clinics, study.alike, study.build_up)
  after = slow_evidence(further, study.alike, study.build_up)
  goal = F64(assumed.target.percent) / 100.0
  margin = if power.chance(assumed, before) >= goal {
    power.chance(assumed, after) - goal
  } else {
    after.information / before.information - 0.99
  }

  if ranking.clinics_stopped_for(assumed) is none {
    expect margin < 1e-7
  } else {
    expect margin > -1e-7 and slow_clinics_that_count(further) < least
  }
}

// The groups are of one size, so that drops often tie.
test "with no build-up, the care of unmeasured cells changes no figure and no drop" (study: Study) {
  var drawn = Design.of(study.clinics()) else panic("a study is a grid")
  drawn.resize_all(30)
  other = drawn.repainted((row, month) => {
    cell = drawn.clinics[row].months[month]
    if cell.is_measured { cell } else { ClinicMonth { care: :new, is_measured: false } }
  })

  expect estimate.of(other.clinics, study.alike, 1) == estimate.of(drawn.clinics, study.alike, 1)
  expect rank(other.clinics, study.alike, 1)?.drops == rank(drawn.clinics, study.alike, 1)?.drops
}

test "a tie between two clinics goes the same way, whatever their unmeasured care" {
  drawn = sketch([each("u01", "n01"), each("u01", "n01"), "u00"])
  expect ranked(drawn).drops == ranked(sketch([".01", ".01", ".00"])).drops
}
