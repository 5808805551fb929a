import ./sketches { sketch }

test "a design is a grid of clinics that have their own ids" {
  [first, second] = sketch(["01", "00"]).clinics else panic("there are two")
  expect Design.of([first, second]) is not none
  expect Design.of([]) is none
  expect Design.of([first, first]) is none
  expect Design.of([first, Clinic { ..second, months: [:usual] }]) is none
  expect Design.of([Clinic { ..first, months: [] }]) is none
}
