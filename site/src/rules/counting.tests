import ./closeness { is_close }
import ./sketches { sketch }
import ./slow_count { slow_clinics_that_count }
import ./studies { AnyStudy, Study }
import ./textbook { slow_information }

fn count_in(rows: [Str]) -> Size { clinics_that_count(sketch(rows).clinics) }

expect count_in(["01", "00", "11"]) == 3
expect count_in(["01.", "00.", "..1"]) == 2
expect count_in(["01", "00", ".."]) == 2
expect count_in(["0.", ".1"]) == 0
expect count_in(["0011"]) == 0

test "a shared month counts even if it has only one kind of care" {
  expect count_in(["0..", "1..", ".11", "..1"]) == 4
}

test "a shared month is found, even if it's the last possible one" {
  before = ".".repeat(max_months - 1)
  expect count_in(["{before}0", "{before}1"]) == 2
}

test "the clinics that count are those in months that have two or more" (study: AnyStudy) {
  clinics = study.design().clinics
  expect clinics_that_count(clinics) == slow_clinics_that_count(clinics)
}

test "a clinic that doesn't count tells nothing about the treatment" (study: Study) {
  clinics = study.clinics()
  for clinic in clinics {
    others = clinics.filter(other => other.id != clinic.id)
    if clinics_that_count(others) < clinics_that_count(clinics) { continue }
    expect is_close(
      slow_information(others, study.alike, study.build_up),
      slow_information(clinics, study.alike, study.build_up),
    )
  }
}
