// Studies for a test to generate.
import random
import ./design { Care, Clinic, ClinicCount, ClinicMonth, Design, GroupSize, MonthCount }
import ./exposure { BuildUp }
import ./likeness { Likeness }

// A small study. Any group size, likeness and build-up that the page accepts can
// come up.
pub data Study { rows: [([ClinicMonth; 5], GroupSize); 4], alike: Likeness, build_up: BuildUp }

pub fn Study.clinics(self) -> List<Clinic> {
  var clinics = List<Clinic>()
  for id, (months, size) in @rows {
    clinics.push(Clinic { months: months.map(cell => cell), size, name: "", id })
  }

  clinics
}

// A study of any size that the page accepts. The cells come from a seed, since generated lists are
// seldom long.
pub data AnyStudy {
  clinic_count: ClinicCount,
  month_count: MonthCount,
  seed: u64,
  alike: Likeness,
  build_up: BuildUp,
}

// Its likeness is still strong after 35 months.
pub const largest = AnyStudy {
  clinic_count: 40,
  month_count: 36,
  seed: 1,
  alike: Likeness { icc: 0.2, fading: :gradual, carryover: 0.97 },
  build_up: 12,
}

// Groups are as likely to be of a few people as of thousands, and the ids are in no order. Some
// clinics keep changing their care, and others keep to one for longer than any build-up.
pub fn AnyStudy.design(self) -> Design {
  var rng = random.new(@seed), clinics = List<Clinic>()
  var ids = List.filled_by(@clinic_count, at => at + 1)
  rng.shuffle(edit ids)
  unmeasured_share = 0.9 * rng.float()
  for id in ids {
    var months = List<ClinicMonth>()
    var care = Care.usual
    restlessness = if rng.chance(0.5) { 1.0 } else { 0.2 }
    for month in 0..@month_count {
      if month == 0 or rng.chance(restlessness) {
        care = if rng.chance(0.5) { :new } else { :usual }
      }

      months.push(ClinicMonth { care, is_measured: not rng.chance(unmeasured_share) })
    }

    size = GroupSize(1 + rng.below(10.pow(1 + rng.below(4))))
    clinics.push(Clinic { months, size, name: "Clinic {id}", id })
  }

  Design.of(clinics) else panic("a study is a grid")
}
