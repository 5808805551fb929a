import ./closeness { is_close }
import ./separation
import ./sketches { sketch }
import ./studies { Study }
import ./textbook { slow_information }

fn fit_of(clinics: [Clinic], alike: Likeness, build_up: BuildUp) -> Fit {
  fit(clinics.map(clinic => Series.of(clinic, alike, build_up)))
}

test "two groups in one month have the variance of a difference between two means" {
  found = fit_of(sketch(["0", "1"], sizes: [20, 30]).clinics, Likeness { icc: 0.0 }, 1)
  expect is_close(1.0 / found.information, 1.0 / 20.0 + 1.0 / 30.0)
}

test "a full stepped wedge agrees with Hussey and Hughes's formula (2007, equation 8)" {
  found = fit_of(sketch(["01111", "00111", "00011", "00001"]).clinics, Likeness { icc: 0.1 }, 1)
  (clinics, months, within, between) = (4.0, 5.0, 0.9 / 10.0, 0.1)

  // These are the new-care cells, and the sums of their squared counts by month and by clinic.
  (u, w, v) = (10.0, 30.0, 30.0)
  variance = clinics * within * (within + months * between) / (
    (clinics * u - w) * within + (u * u + clinics * months * u - months * w - clinics * v) * between
  )
  expect is_close(found.information, 1.0 / variance)
}

test "the information agrees with the textbook's" (study: Study) {
  clinics = study.clinics()
  wanted = slow_information(clinics, study.alike, study.build_up)
  expect separation.is_separable(clinics, study.build_up) == (wanted > 1e-6)
  expect is_close(fit_of(clinics, study.alike, study.build_up).information, wanted)
}

test "each loss is what the textbook loses when that cell isn't measured" (study: Study) {
  clinics = study.clinics()
  whole = slow_information(clinics, study.alike, study.build_up)
  for row, losses in fit_of(clinics, study.alike, study.build_up).losses {
    for at, month in Series.of(clinics[row], study.alike, study.build_up).months {
      var fewer = copy clinics
      fewer[row].months[month].is_measured = false
      loss = whole - slow_information(fewer, study.alike, study.build_up)
      expect (losses[at] - loss).abs() <= 1e-7 * max(whole, 1.0)
    }
  }
}

// The answers were worked out in exact fractions. An explicit inverse got the loss wrong by 2e-7.
test "clinics of very different sizes keep their digits" {
  clinics = sketch(["00.1.", "00.1.", "00.1.", "..000"], sizes: [355, 1, 1, 4534]).clinics
  found = fit_of(clinics, Likeness { icc: 0.95 }, 1)
  expect is_close(found.information, 0.7871173609733628, tolerance: 1e-10)
  expect is_close(found.losses[3][1], 0.7871173609733628, tolerance: 1e-10)
}

// These answers are from exact fractions too.
test "the longest study keeps its digits at the extremes of size and likeness" {
  rows = [
    "000000111111111111111111111111111111",
    "000000000000...111111111111111111111",
    "000000000000000000000000111111111111",
    ".....0000000000000000000000000000001",
  ]
  found = fit_of(sketch(rows, sizes: [10_000, 1, 10_000, 3]).clinics, Likeness { icc: 0.95 }, 1)
  expect is_close(found.information, 900229.8913837065)
  expect is_close(found.losses[0][6], 25710.309494705107)
}
