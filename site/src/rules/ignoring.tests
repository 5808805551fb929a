import ./closeness { is_close }
import ./design { GroupSize }
import ./sketches { sketch }
import ./slow_count { slow_clinics_that_count }
import ./studies { AnyStudy, Study, largest }
import ./textbook { slow_information, slow_part_found }

fn expect_textbook_finding(clinics: [Clinic], alike: Likeness, build_up: BuildUp) {
  information = slow_information(clinics, alike, 1)
  finding = of(clinics, alike, build_up)
  expect (finding is not none) == (information > 1e-6)
  found = finding else return
  expect is_close(found.evidence.information, information)
  expect found.evidence.clinics_that_count == slow_clinics_that_count(clinics)
  expect is_close(found.part, slow_part_found(clinics, alike, build_up))
}

test "a small study has the textbook's finding" (study: Study) {
  expect_textbook_finding(study.clinics(), study.alike, study.build_up)
}

test "a study of any size has the textbook's finding" (study: AnyStudy) {
  set_time_limit(120s)
  expect_textbook_finding(study.design().clinics, study.alike, study.build_up)
}

test "the largest study has the textbook's finding" {
  expect_textbook_finding(largest.design().clinics, largest.alike, largest.build_up)
}

test "with no build-up, there's nothing to ignore" (study: Study) {
  found = of(study.clinics(), study.alike, 1) else return
  expect found.part == 1.0
  expect found.evidence == estimate.of(study.clinics(), study.alike, 1)?.evidence
}

// Here the part is a multiple of 1 − (size + 1) × ICC.
test "an average of exactly nothing has no direction" {
  (size, icc) = each((9, 0.1), (19, 0.05), (99, 0.01), (9999, 0.0001))
  clinics = sketch(["11111", "00111"], sizes: [GroupSize(size), GroupSize(size)]).clinics
  expect of(clinics, Likeness { icc }, 5)?.part == 0.0
}
