import ./design { ClinicCount, MonthCount }
import ./sketches { marks_of, sketch }

fn laid_out(layout: Layout, rows: Size, months: Size) -> List<Text> {
  blank = ".".repeat(months)
  marks_of(layout.applied_to(sketch(List.filled(rows, blank[..]))))
}

// Each cell's care, measured or not.
fn cares(layout: Layout, rows: Size, months: Size) -> List<Text> {
  laid_out(layout, rows, months).map(row => row.replace("u", "0").replace("n", "1"))
}

expect laid_out(:wedge, 3, 4) == ["0111", "0011", "0001"]
expect laid_out(:wedge, 4, 3) == ["011", "011", "001", "001"]
expect laid_out(:wedge, 2, 7) == ["0011111", "0000011"]
expect laid_out(:bedding_in, 3, 4) == ["0n11", "00n1", "000n"]
expect laid_out(:staircase, 5, 6) == ["011nnn", "0011nn", "u0011n", "uu0011", "uuu001"]
expect laid_out(:waves, 4, 8) == ["00111111", "00111111", "00001111", "00000011"]
expect laid_out(:baseline, 3, 8) == ["00111111", "00111111", "00000000"]
expect laid_out(:parallel, 2, 2) == ["11", "00"]

test "at any size, no clinic goes back to usual care or starts before one above it" (
  layout: Layout,
  rows: ClinicCount,
  months: MonthCount,
) {
  painted = cares(layout, rows, months)
  expect painted.all(row => not (row.cut('1').1 else "").has('0'))
  starts = painted.map(row => row.find('1') else months)
  expect starts == starts.sorted()
}

test "at any size, the layouts with gaps have the stepped wedge's care" (
  rows: ClinicCount,
  months: MonthCount,
) {
  for layout in [Layout.bedding_in, :staircase] {
    expect cares(layout, rows, months) == laid_out(:wedge, rows, months)
  }
}
