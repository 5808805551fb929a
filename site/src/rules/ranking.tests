import ./closeness { is_close }
import ./design { ClinicMonth, Design }
import ./sketches { marks_of, sketch }
import ./slow_count { slow_clinics_that_count }
import ./studies { AnyStudy, Study, largest }
import ./textbook { slow_information }
import ./totals
import ./trimming { left_after, trimmed }

const alike = Likeness { icc: 0.1, fading: :gradual, carryover: 0.8 }

fn ranked(drawn: Design) -> Ranking { rank(drawn.clinics, alike, 1) else panic("it's separable") }

// A ranking that has this evidence after no drops, after one, and so on. Its cells mean nothing.
pub fn made_up_ranking(after: [Evidence]) -> Ranking {
  measurement = Measurement { clinic: 1, month: 0 }
  drops = after[1..].map(evidence => Drop { measurement, people: 1, evidence })
  Ranking {
    clinics: sketch(["00", "01"]).clinics,
    build_up: 1,
    evidence: after[0],
    drops,
    kept: [],
  }
}

test "a design with no estimate has no suggestions" {
  expect rank(sketch(["01", "01"]).clinics, alike, 1) is none
}

test "a bare comparison has nothing to drop" { expect ranked(sketch(["0", "1"])).drops.is_empty() }

// A separate program, which refits the model for every candidate, made the same ten drops.
test "a stepped wedge is worn down to its steps and its two far corners" {
  drawn = sketch(["01111", "00111", "00011", "00001"], sizes: [50, 51, 53, 56])
  ranking = ranked(drawn)
  expect trimmed(ranking, drawn, 1, 10).map(marks_of) == ["01nn1", "u01nn", "uu01n", "0uu01"]
  expect is_close(ranking.evidence_after(10).information, 32.96104038) and ranking.drops.size == 18
}

test "each drop is the cheapest that's left, and leaves what it says" (study: Study) {
  drawn = Design.of(study.clinics()) else panic("a study is a grid")
  ranking = rank(drawn.clinics, study.alike, study.build_up) else return
  for done, drop in ranking.drops {
    left = left_after(ranking, drawn, study.build_up, done)
    var best = 0.0
    for row, clinic in left {
      for month, cell in clinic.months {
        if not cell.is_measured { continue }
        var fewer = copy left
        fewer[row].months[month].is_measured = false
        best = max(best, slow_information(fewer, study.alike, study.build_up))
      }
    }

    after = left_after(ranking, drawn, study.build_up, done + 1)
    expect totals.count(left).people - totals.count(after).people == drop.people
    expect is_close(drop.evidence.information, slow_information(after, study.alike, study.build_up))
    expect is_close(drop.evidence.information, best)
    expect ranking.clinics_left(done + 1) == after.count(clinic => clinic.is_measured())
    expect ranking.evidence_after(done + 1).clinics_that_count == slow_clinics_that_count(after)
  }
}

// Every choice for the 14th drop loses over 99.99%. The best was worked out to 50 digits.
test "a drop that loses nearly everything still leaves the most that it can" {
  drawn = sketch(["00001", "00100", "1.100", "00000"], sizes: [751, 6394, 4500, 1])
  ranking = rank(drawn.clinics, Likeness { icc: 0.95 }, 1) else panic("it's separable")
  expect is_close(ranking.evidence_after(14).information, 2.1051597523040058)
}

// Compares the ranking's figures with the design that's left, at five places along it.
fn expect_true_figures(study: AnyStudy) {
  drawn = study.design()
  ranking = rank(drawn.clinics, study.alike, study.build_up) else return
  before = totals.count(drawn.clinics)
  expect ranking.drops.size + ranking.kept.size == before.measurements
  for quarter in 0..=4 {
    count = ranking.drops.size * quarter / 4
    left = left_after(ranking, drawn, study.build_up, count)
    after = totals.count(left)
    expect before.measurements - after.measurements == count
    expect before.people - after.people == ranking.people_saved(count)
    expect ranking.clinics_left(count) == left.count(clinic => clinic.is_measured())
    expect ranking.evidence_after(count).clinics_that_count == slow_clinics_that_count(left)
    expect is_close(
      ranking.evidence_after(count).information,
      slow_information(left, study.alike, study.build_up),
    )

    // The next drop is the cheapest by a fresh fit, whose shares estimate.tests checks.
    if count < ranking.drops.size {
      fresh = estimate.of(left, study.alike, study.build_up) else panic("drops leave an estimate")
      least = fresh.contributions.map(cell => cell.share).min() else panic("it has cells")
      expect is_close(
        ranking.evidence_after(count + 1).information,
        (1.0 - least) * fresh.evidence.information,
      )
    }
  }
}

test "the ranking's figures are right for a tall study, and for a long one" (study: AnyStudy) {
  set_time_limit(120s)
  expect_true_figures(AnyStudy { ..study, month_count: 3 })
  expect_true_figures(AnyStudy { ..study, clinic_count: 3 })
}

test "the ranking's figures are right for the largest study" {
  set_time_limit(120s)
  expect_true_figures(AnyStudy { ..largest, build_up: each(1, 12) })
}

// The groups are of one size, so that drops often tie.
test "with no build-up, the care of unmeasured cells changes no figure and no drop" (study: Study) {
  var drawn = Design.of(study.clinics()) else panic("a study is a grid")
  drawn.resize_all(30)
  other = drawn.repainted((row, month) => {
    cell = drawn.clinics[row].months[month]
    if cell.is_measured { cell } else { ClinicMonth { care: :new, is_measured: false } }
  })

  expect estimate.of(other.clinics, study.alike, 1) == estimate.of(drawn.clinics, study.alike, 1)
  expect rank(other.clinics, study.alike, 1)?.drops == rank(drawn.clinics, study.alike, 1)?.drops
}

test "a tie between two clinics goes the same way, whatever their unmeasured care" {
  drawn = sketch([each("u01", "n01"), each("u01", "n01"), "u00"])
  expect ranked(drawn).drops == ranked(sketch([".01", ".01", ".00"])).drops
}
