import ./design { Clinic }
import ./sketches { rows_of, sketch }

pub fn left_after(ranking: Ranking, drawn: Design, build_up: BuildUp, count: Size) -> List<Clinic> {
  trimmed(ranking, drawn, build_up, count)?.clinics else panic("it's the design that was ranked")
}

test "a ranking trims its own design, in any order, and no other" {
  var drawn = sketch(["01111", "00111", "00011", "00001"], sizes: [50, 51, 53, 56])
  alike = Likeness { icc: 0.1, fading: :gradual, carryover: 0.8 }
  ranking = rank(drawn.clinics, alike, 1) else panic("it's separable")
  drawn.move(1, 3)
  expect trimmed(ranking, drawn, 1, 10).map(rows_of) == [".01..", "..01.", "0..01", "01..1"]
  expect trimmed(ranking, drawn, 2, 10) is none
  drawn.resize(1, 49)
  expect trimmed(ranking, drawn, 1, 10) is none
  repainted = sketch(["01111", "00111", "00011", "00011"], sizes: [50, 51, 53, 56])
  expect trimmed(ranking, repainted, 1, 10) is none
}
