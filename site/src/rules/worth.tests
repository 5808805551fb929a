import ./slow_count { slow_clinics_that_count }
import ./studies { Study }
import ./textbook { slow_information }

test "the clinics that would count without a cell are the textbook's" (study: Study) {
  clinics = study.clinics()
  whole = Evidence.of(clinics, 40.0)
  for row, clinic in clinics {
    for month in 0..clinic.months.size {
      var fewer = copy clinics
      fewer[row].months[month].is_measured = false
      left = evidence_without(clinics, whole, Measurement { clinic: clinic.id, month }, 0.25)
      expect left
        == Evidence { information: 30.0, clinics_that_count: slow_clinics_that_count(fewer) }
    }
  }
}

test "a cell is essential exactly if the textbook has no answer without it" (study: Study) {
  clinics = study.clinics()
  for row, clinic in clinics {
    for month in 0..clinic.months.size {
      var fewer = copy clinics
      fewer[row].months[month].is_measured = false
      has_answer = slow_information(fewer, study.alike, study.build_up) > 1e-6
      expect is_essential(clinics, study.build_up, Measurement { clinic: clinic.id, month })
        == not has_answer
    }
  }
}
