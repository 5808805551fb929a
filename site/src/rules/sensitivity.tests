import ./closeness { is_close }
import ./sketches { sketch }
import ./studies { largest }
import ./textbook { slow_information }

test "every point of the largest study's charts has the textbook's information" {
  set_time_limit(120s)
  clinics = largest.design().clinics
  swept = sweeps(clinics, largest.alike, largest.build_up) else panic("it's separable")
  expect swept.by_icc.samples.size == 25 and swept.by_people.samples.size == 24
  for sample in swept.by_icc.samples {
    wanted =
      slow_information(clinics, Likeness { ..largest.alike, icc: sample.x }, largest.build_up)
    expect is_close(sample.information, wanted)
  }

  // The groups grow a twelfth at a time, rounded up, and stop at the largest that can be entered.
  for at, sample in swept.by_people.samples {
    scaled = clinics.map(clinic => Clinic {
      ..clinic,
      size: min(((at + 1) * clinic.size + 11) / 12, 10_000),
    })

    expect sample.x == F64(totals.count(scaled).people)
    expect is_close(sample.information, slow_information(scaled, largest.alike, largest.build_up))
  }

  expect swept.by_build_up.samples.size == 12
  for at, sample in swept.by_build_up.samples {
    expect sample.x == F64(at + 1)
    expect is_close(sample.information, slow_information(clinics, largest.alike, at + 1))
  }
}

expect sweeps(sketch(["01", "01"]).clinics, largest.alike, largest.build_up) is none
