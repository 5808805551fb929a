// How the information would change if the likeness, the group sizes or the build-up were different.
import ./axis { Axis }
import ./design { Clinic, max_group_size }
import ./estimate
import ./exposure { BuildUp, max_build_up }
import ./likeness { Likeness, max_icc }
import ./totals

pub data Sample { x: F64, information: F64 }
pub data Sweep { across: Axis, samples: List<Sample> }
pub data Sweeps { by_icc: Sweep, by_people: Sweep, by_build_up: Sweep }

const sample_count = 24

pub fn sweeps(clinics: [Clinic], alike: Likeness, build_up: BuildUp) -> Sweeps? {
  Sweeps {
    by_icc: try by_icc(clinics, alike, build_up),
    by_people: try by_people(clinics, alike, build_up),
    by_build_up: by_build_up(clinics, alike),
  }
}

fn by_icc(clinics: [Clinic], alike: Likeness, build_up: BuildUp) -> Sweep? {
  across = Axis.reaching((2.0 * alike.icc).clamp(0.2, 1.0))
  var samples = List<Sample>()
  for at in 0..=sample_count {
    // Power changes fastest near 0, so the samples are closest there.
    icc = min(across.end(), max_icc) * (F64(at) / F64(sample_count)).powi(2)
    found = try estimate.of(clinics, Likeness { ..alike, icc }, build_up)
    samples.push(Sample { x: icc, information: found.evidence.information })
  }

  Sweep { across, samples }
}

// Every group is scaled by the same factor, up to twice its size, and rounded to whole people.
fn by_people(clinics: [Clinic], alike: Likeness, build_up: BuildUp) -> Sweep? {
  var samples = List<Sample>()
  for at in 1..=sample_count {
    scaled = clinics.map(clinic => Clinic {
      ..clinic,
      size: (2 * at * clinic.size).ceil_div(sample_count).clamp(1, max_group_size),
    })

    found = try estimate.of(scaled, alike, build_up)
    samples.push(Sample {
      x: F64(totals.count(scaled).people),
      information: found.evidence.information,
    })
  }

  Sweep { across: Axis.reaching(max(samples[sample_count - 1].x, 5.0)), samples }
}

// A build-up that has no estimate is left out.
fn by_build_up(clinics: [Clinic], alike: Likeness) -> Sweep {
  var samples = List<Sample>()
  for months in 1..=max_build_up {
    found = estimate.of(clinics, alike, months) else continue
    samples.push(Sample { x: F64(months), information: found.evidence.information })
  }

  Sweep { across: Axis { step: 1.0, step_count: max_build_up }, samples }
}
