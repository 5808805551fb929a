import ./design { ClinicCount, MonthCount }
import ./sketches { rows_of, sketch }

fn laid_out(layout: Layout, rows: Size, months: Size) -> List<Text> {
  blank = ".".repeat(months)
  rows_of(layout.applied_to(sketch(List.filled(rows, blank[..]))))
}

expect laid_out(:wedge, 3, 4) == ["0111", "0011", "0001"]
expect laid_out(:wedge, 4, 3) == ["011", "011", "001", "001"]
expect laid_out(:wedge, 2, 7) == ["0011111", "0000011"]
expect laid_out(:bedding_in, 3, 4) == ["0.11", "00.1", "000."]
expect laid_out(:staircase, 5, 6) == ["011...", "0011..", ".0011.", "..0011", "...001"]
expect laid_out(:waves, 4, 8) == ["00111111", "00111111", "00001111", "00000011"]
expect laid_out(:baseline, 3, 8) == ["00111111", "00111111", "00000000"]
expect laid_out(:parallel, 2, 2) == ["11", "00"]

test "at any size, no clinic goes back to usual care or starts before one above it" (
  layout: Layout,
  rows: ClinicCount,
  months: MonthCount,
) {
  painted = laid_out(layout, rows, months)
  expect painted.all(row => not (row.cut('1').1 else "").has('0'))
  starts = painted.map(row => row.find('1') else months)
  expect starts == starts.sorted()
}
