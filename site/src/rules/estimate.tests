import random
import ./sketches { sketch }
import ./textbook { Study }

const alike = Likeness { icc: 0.1 }

fn shares_in(rows: [Str]) -> List<Text> {
  found = of(sketch(rows).clinics, alike) else return []
  found.contributions
    .sorted_by(cell => (cell.measurement.clinic, cell.measurement.month))
    .map(cell => cell.share.to_fixed(3))
}

test "a design that's tied to the calendar has no estimate" {
  expect of(sketch(["011", "011"]).clinics, alike) is none
}

test "the only comparison holds everything, and a month's only measurement holds nothing" {
  expect shares_in(["1.", "00"]) == ["1.000", "1.000", "0.000"]
}

test "a stepped wedge's shares are the same turned half way round (Kasza and Forbes, 2019)" {
  shares = shares_in(["01111", "00111", "00011", "00001"])
  expect shares.size == 20 and shares == shares.reversed()
}

test "every measured cell has a share from 0 to 1, and no other cell has one" (study: Study) {
  clinics = study.clinics()
  found = of(clinics, study.alike) else return
  expect found.information > 0.0
  expect found.contributions.all(cell => 0.0 <= cell.share <= 1.0)
  for clinic in clinics {
    for month, care in clinic.months {
      wanted = Measurement { clinic: clinic.id, month }
      count = found.contributions.count(cell => cell.measurement == wanted)
      expect count == if care == :unmeasured { 0 } else { 1 }
    }
  }
}

test "an unmeasured month at the end changes nothing" (study: Study) {
  longer = study.clinics().map(clinic => Clinic { ..clinic, months: clinic.months + [:unmeasured] })
  expect of(longer, study.alike) == of(study.clinics(), study.alike)
}

test "shuffling the clinics changes no digit" (study: Study, seed: u64) {
  var shuffled = study.clinics(), rng = random.new(seed)
  rng.shuffle(edit shuffled)
  expect of(shuffled, study.alike) == of(study.clinics(), study.alike)
}
