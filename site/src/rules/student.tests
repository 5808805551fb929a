import math { pi }
import ./assumptions { Significance }
import ./design { max_clinics }

// With t = √freedom × tan(angle), the density is in proportion to cos(angle)^(freedom − 1). This is
// the area under that from 0, by Simpson's rule.
fn area_to(angle: F64, freedom: Int) -> F64 {
  var sum = 0.0
  for at in 0..=1000 {
    weight = if at == 0 or at == 1000 { 1.0 } else if at % 2 == 1 { 4.0 } else { 2.0 }
    sum += weight * (angle * F64(at) / 1000.0).cos().powi(freedom - 1)
  }

  sum * angle / 3000.0
}

fn slow_cumulative(t: F64, freedom: Int) -> F64 {
  0.5 + area_to((t / F64(freedom).sqrt()).atan(), freedom) / area_to(pi / 2.0, freedom) / 2.0
}

test "the cumulative chance is the area under the density" (thousandths: i16) {
  t = F64(thousandths).abs() / 1000.0
  for freedom in 1..=max_clinics {
    expect cumulative(t, freedom).is_near(slow_cumulative(t, freedom), 1e-10)
  }
}

test "each quantile that the page uses has its chance below it" {
  for freedom in 1..=max_clinics {
    for level in Significance.all {
      chance = 1.0 - F64(level.percent) / 200.0
      expect slow_cumulative(quantile(chance, freedom), freedom).is_near(chance, 1e-10)
    }
  }
}

// These figures, and those of the next test, were worked out to 30 digits by a separate program.
test "the quantiles are those of the tables" {
  for (chance, freedom, wanted) in [
    (0.975, 1, 12.7062047361747),
    (0.995, 1, 63.6567411628715),
    (0.975, 2, 4.30265272974946),
    (0.8, 3, 0.978472312363305),
    (0.95, 9, 1.83311293265624),
    (0.85, 20, 1.0640157711604),
    (0.995, 37, 2.71540872154999),
    (0.975, 38, 2.02439416391197),
  ] {
    expect (quantile(chance, freedom) / wanted).is_near(1.0, 1e-11)
  }
}

test "the cumulative chance runs from a half to 1, and is right far into the tail" {
  for (t, freedom, tail) in [
    (1e6, 1, 3.1830988618368e-7),
    (40.0, 9, 9.4914992246699e-12),
    (30.0, 38, 2.2946617732816e-28),
  ] {
    expect cumulative(t, freedom).is_near(1.0 - tail, F64.epsilon())
  }

  for freedom in 1..=max_clinics {
    expect cumulative(0.0, freedom) == 0.5 and cumulative(1e18, freedom) == 1.0
  }
}

// These too were worked out by a separate program.
test "the noncentral t has the right chance above a value" {
  for (t, freedom, noncentrality, wanted) in [
    (12.7, 1, 16.0, 0.790867738609662),
    (63.66, 1, 100.0, 0.883736343045253),
    (63.66, 1, -1.0, 0.00104418995185008),
    (4.3, 2, -1.0, 0.00388854806534508),
    (3.18, 3, 3.5, 0.652204603261927),
    (4.6, 4, 5.05, 0.663701557935675),
    (2.26, 9, -2.0, 8.07131984016547e-5),
    (1.69, 37, 2.5, 0.789914362881476),
    (2.71, 38, 6.0, 0.999197787206745),
  ] {
    expect chance_above(t, freedom, noncentrality).is_near(wanted, 1e-14)
  }
}

// An improvement can be a billion times the SD, in a study of millions.
test "the noncentral t's chance rises from 0 to 1, however far its noncentrality goes" {
  level = each(0.95, 0.995)
  for freedom in 1..=max_clinics {
    t = quantile(level, freedom)
    var last = 0.0
    for at in -300..=300 {
      chance = chance_above(t, freedom, (F64(at) / 10.0).sinh())
      expect 0.0 <= chance <= 1.0 and chance >= last - 1e-14
      last = chance
    }

    expect chance_above(t, freedom, -1e13) < 1e-14 and last == 1.0
  }
}
