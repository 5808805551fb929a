import ./sketches { sketch }

fn obstacle_in(rows: [Str], build_up: BuildUp = 1) -> Obstacle? {
  obstacle(sketch(rows).clinics, build_up)
}

expect obstacle_in(["011", "001"]) is none
expect obstacle_in(["..1", "..0"]) is none
expect obstacle_in(["011", "011"]) == :tied_to_calendar
expect obstacle_in(["0011"]) == :tied_to_calendar
expect obstacle_in(["...", "..."]) == :nothing_measured
expect obstacle_in(["0.0", "000"]) == :no_new_care
expect obstacle_in(["1.1", "111"]) == :no_usual_care

test "a stagger doesn't help if the month that shows it isn't measured" {
  expect obstacle_in(["011", "0.1"]) == :tied_to_calendar
}

test "a comparison in the last possible month is found" {
  before = "0".repeat(max_months - 1)
  expect obstacle_in(["{before}0", "{before}1"]) is none
}

test "new care that began at different times is a comparison, until both have the full effect" {
  for build_up in 1..=12 {
    expect (obstacle_in(["111", "u11"], build_up: build_up) is none) == (build_up >= 2)
    expect (obstacle_in(["nnn1", "unn1"], build_up: build_up) is none) == (build_up >= 4)
    expect obstacle_in(["111", "n11"], build_up: build_up) == :no_usual_care
    expect obstacle_in(["0111", "0n11"], build_up: build_up) == :tied_to_calendar
  }
}
