import random
import ./closeness { is_close }
import ./design { Care, ClinicMonth }
import ./likeness { Fading }
import ./sketches { sketch }
import ./studies { AnyStudy, Study, largest }
import ./textbook { slow_information }

const alike = Likeness { icc: 0.1 }

fn shares_in(rows: [Str]) -> List<Text> {
  found = of(sketch(rows).clinics, alike, 1) else return []
  found.contributions
    .sorted_by(cell => (cell.measurement.clinic, cell.measurement.month))
    .map(cell => cell.share.to_fixed(3))
}

test "a design that's tied to the calendar has no estimate" {
  expect of(sketch(["011", "011"]).clinics, alike, 1) is none
}

test "the only comparison holds everything, and a month's only measurement holds nothing" {
  expect shares_in(["1.", "00"]) == ["1.000", "1.000", "0.000"]
}

test "a stepped wedge's shares are the same turned half way round (Kasza and Forbes, 2019)" {
  shares = shares_in(["01111", "00111", "00011", "00001"])
  expect shares.size == 20 and shares == shares.reversed()
}

test "every measured cell has a share from 0 to 1, and no other cell has one" (study: Study) {
  clinics = study.clinics()
  found = of(clinics, study.alike, study.build_up) else return
  expect found.evidence.information > 0.0
  expect found.contributions.all(cell => 0.0 <= cell.share <= 1.0)
  for clinic in clinics {
    for month, painted in clinic.months {
      wanted = Measurement { clinic: clinic.id, month }
      count = found.contributions.count(cell => cell.measurement == wanted)
      expect count == if painted.is_measured { 1 } else { 0 }
    }
  }
}

test "an unmeasured month at the end changes nothing" (study: Study, care: Care) {
  last = ClinicMonth { care, is_measured: false }
  longer = study.clinics().map(clinic => Clinic { ..clinic, months: clinic.months + [last] })
  expect of(longer, study.alike, study.build_up) == of(study.clinics(), study.alike, study.build_up)
}

test "shuffling the clinics changes no digit" (study: Study, seed: u64) {
  var shuffled = study.clinics(), rng = random.new(seed)
  rng.shuffle(edit shuffled)
  expect of(shuffled, study.alike, study.build_up)
    == of(study.clinics(), study.alike, study.build_up)
}

// The textbook fits again for each share, so only some are tried, from the first to the last.
fn expect_textbook_figures(study: AnyStudy, shares_to_try: Size) {
  clinics = study.design().clinics
  whole = slow_information(clinics, study.alike, study.build_up)
  estimated = of(clinics, study.alike, study.build_up)
  expect (estimated is not none) == (whole > 1e-6)
  found = estimated else return
  expect is_close(found.evidence.information, whole)
  expect found.contributions.all(cell => 0.0 <= cell.share <= 1.0)
  for at in 0..shares_to_try {
    cell = found.contributions[at * (found.contributions.size - 1) / (shares_to_try - 1)]
    var fewer = copy clinics
    for edit clinic in fewer {
      if clinic.id == cell.measurement.clinic {
        clinic.months[cell.measurement.month].is_measured = false
      }
    }

    expect cell.share.is_near(
      1.0 - slow_information(fewer, study.alike, study.build_up) / whole,
      1e-7,
    )
  }
}

test "a study of any size has the textbook's information and shares" (study: AnyStudy) {
  set_time_limit(120s)
  expect_textbook_figures(study, 2)
}

test "the largest study has the textbook's information and shares, under each kind of likeness" {
  set_time_limit(120s)
  build_up = each(1, 12)
  for fading in [Fading.constant, :one_step, :gradual] {
    study = AnyStudy { ..largest, alike: Likeness { ..largest.alike, fading }, build_up }
    expect_textbook_figures(study, 10)
  }
}
