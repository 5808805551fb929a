import ./sketches { marks_of, rows_of, sketch }

test "a design is a grid of clinics that have their own ids" {
  [first, second] = sketch(["01", "00"]).clinics else panic("there are two")
  expect Design.of([first, second]) is not none
  expect Design.of([]) is none
  expect Design.of([first, first]) is none
  expect Design.of([first, Clinic { ..second, months: [ClinicMonth { care: :usual }] }]) is none
  expect Design.of([Clinic { ..first, months: [] }]) is none
}

test "added months go on as the last one does, and removed ones come off the end" {
  var drawn = sketch(["01", "0n", "10", "1u"])
  drawn.set_month_count(4)
  expect marks_of(drawn) == ["0111", "0nnn", "1000", "1uuu"]
  drawn.set_month_count(1)
  expect rows_of(drawn) == ["0", "0", "1", "1"]
}

test "an added clinic copies the last one, under a number that isn't in use" {
  var drawn = sketch(["00", "11", "01"], sizes: [5, 6, 7])
  drawn.remove(1)
  drawn.set_clinic_count(4)
  expect rows_of(drawn) == ["11", "01", "01", "01"]
  expect drawn.clinics.map(clinic => "{clinic.name}: {clinic.size}")
    == ["Clinic 2: 6", "Clinic 3: 7", "Clinic 4: 7", "Clinic 5: 7"]
}

test "an added clinic copies the care of unmeasured cells too" {
  var drawn = sketch(["un1"])
  drawn.set_clinic_count(2)
  expect marks_of(drawn) == ["un1", "un1"]
}

test "the last clinic can't be removed" {
  var drawn = sketch(["01"])
  drawn.remove(1)
  expect rows_of(drawn) == ["01"]
}
