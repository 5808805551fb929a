// Studies of any size that the page accepts, for a test to generate. The cells come from a seed,
// since generated lists are seldom long.
import random
import ./design { Care, Clinic, ClinicCount, ClinicMonth, Design, GroupSize, MonthCount }
import ./likeness { Likeness }

pub data AnyStudy { clinic_count: ClinicCount, month_count: MonthCount, seed: u64, alike: Likeness }

// Its likeness is still strong after 35 months.
pub const largest = AnyStudy {
  clinic_count: 40,
  month_count: 36,
  seed: 1,
  alike: Likeness { icc: 0.2, fading: :gradual, carryover: 0.97 },
}

// Groups are as likely to be of a few people as of thousands, and the ids are in no order.
pub fn AnyStudy.design(self) -> Design {
  var rng = random.new(@seed), clinics = List<Clinic>()
  var ids = List.filled_by(@clinic_count, at => at + 1)
  rng.shuffle(edit ids)
  unmeasured_share = 0.9 * rng.float()
  for id in ids {
    var months = List<ClinicMonth>()
    for _ in 0..@month_count {
      care = if rng.chance(0.5) { Care.new } else { Care.usual }
      months.push(ClinicMonth { care, is_measured: not rng.chance(unmeasured_share) })
    }

    size = GroupSize(1 + rng.below(10.pow(1 + rng.below(4))))
    clinics.push(Clinic { months, size, name: "Clinic {id}", id })
  }

  Design.of(clinics) else panic("a study is a grid")
}
