import ./sketches { sketch }

test "people are counted in measured cells only, at their own clinic's size" {
  clinics = sketch(["0n11", "000u", "uunn"], sizes: [7, 100, 5000]).clinics
  expect count(clinics) == Totals { usual: 307, new: 14, people: 321, measurements: 6 }
  expect clinics.map(people_at) == [21, 300, 0]
}
