import ./assumptions { Assumptions }
import ./examples { interrupted }
import ./sketches { sketch }
import ./studies { AnyStudy, largest }

test "the example's paragraph has its figures" {
  expect paragraph(plan.example())
    == [
      "The study measures 11 clinics over 12 months, in 132 clinic-months.",
      "It has 4,260 participants (2,125 under usual care and 2,135 under new care), each measured once.",
      "We assume an intracluster correlation of 0.05 within a month, which decays by a factor of 0.95 for each month apart.",
      "By generalized least squares with a separate effect for each month, and a normal approximation,",
      "a two-sided test at the 5% level has 86.5% power to detect a rise from 30% to 39%.",
    ].join(" ")
}

test "a paragraph describes a build-up, and has the power that goes with it" {
  text = paragraph(Plan { ..plan.example(), assumed: Assumptions { build_up: 3 } })
  expect text.ends_with(
    [
      "for each month apart.",
      "We assume that the effect grows in equal steps over 3 months of new care.",
      "The analysis models this, and the power is for the full effect.",
      "By generalized least squares with a separate effect for each month, and a normal approximation,",
      "a two-sided test at the 5% level has 61.4% power to detect a rise from 30% to 39%.",
    ].join(" ")
  )
}

test "a paragraph names the t test in place of the normal approximation" {
  text = paragraph(Plan { ..plan.example(), assumed: Assumptions { distribution: :student_t } })
  expect not text.contains("normal")
    and text.ends_with(
      [
        "By generalized least squares with a separate effect for each month, a two-sided t test",
        "with 9 degrees of freedom at the 5% level has 77.8% power to detect a rise from 30% to 39%.",
      ].join(" ")
    )
}

test "the table's months of new care go on through a gap, and start again after usual care" {
  rows = csv.rows(cells_csv(interrupted()), ',')
  expect rows[1..].map(row => row[5]).join(" ") == "1 2 3 0 1 2 0 0 0 0 0 0"
}

test "a paragraph counts only what's measured, and gives no power without an estimate" {
  text = paragraph(Plan { design: sketch(["01", "0.", ".."]), assumed: Assumptions {} })
  expect text.starts_with("The study measures 2 clinics over 2 months, in 3 clinic-months.")
  expect text.ends_with("its effect can't be estimated.") and not text.contains("power")
}

test "the table has a row for each cell" {
  text = cells_csv(Plan { design: sketch(["1n", "00"], sizes: [7, 9]), assumed: Assumptions {} })
  expect text.replace("\"", "").lines() == [
    "clinic,month,care,people,information_share,months_of_new_care",
    "Clinic 1,1,new,7,1.000000,1",
    "Clinic 1,2,unmeasured,0,,2",
    "Clinic 2,1,usual,9,1.000000,0",
    "Clinic 2,2,usual,9,0.000000,0",
  ]
}

fn expect_exact_reports(described: Plan) {
  clinics = described.design.clinics
  shares =
    estimate.of(clinics, described.assumed.alike, described.assumed.build_up)?.shares() else Map()
  rows = csv.rows(cells_csv(described), ',')
  expect rows.size == 1 + clinics.size * described.design.month_count

  var usual = 0, new = 0
  for at, clinic in clinics {
    var in_a_row = 0
    for month, cell in clinic.months {
      row = rows[1 + at * clinic.months.size + month]
      in_a_row = if cell.care == :new { in_a_row + 1 } else { 0 }
      expect row[5..] == ["{in_a_row}"]
      care = if cell.is_measured { cell.care.name } else { "unmeasured" }
      expect row[..3] == [clinic.name, "{month + 1}", care]
      expect row[3] == if cell.is_measured { "{clinic.size}" } else { "0" }
      match shares.get(Measurement { clinic: clinic.id, month }) {
        some(share) => expect row[4].to_float() is some(written) and written.is_near(share, 1e-6)
        none => expect row[4] == ""
      }

      people = row[3].to_int() else panic("it's a whole number")
      if row[2] == "usual" { usual += people } else { new += people }
    }
  }

  counts = totals.count(clinics)
  expect (usual, new, usual + new) == (counts.usual, counts.new, counts.people)
  expect paragraph(described).contains(
    "It has {(usual + new).with_noun("participant", "participants")} ({usual.with_commas()} under usual care and {new.with_commas()} under new care)"
  )
}

test "the table and the paragraph have exact totals, at any size" (study: AnyStudy) {
  set_time_limit(120s)
  expect_exact_reports(Plan {
    design: study.design(),
    assumed: Assumptions { alike: study.alike, build_up: study.build_up },
  })
}

test "the table and the paragraph have exact totals with the largest groups" {
  var design = largest.design()
  design.resize_all(10_000)
  expect_exact_reports(Plan { design, assumed: Assumptions {} })
}

test "no clinic's name can move its people to another column, or run as a formula" {
  var design = sketch(["0", "1"], sizes: [7, 9])
  design.rename(1, "St \"Mary\", 12,\nEast")
  design.rename(2, "=1+1")
  expect csv.rows(cells_csv(Plan { design, assumed: Assumptions {} }), ',')[1..] == [
    ["St \"Mary\", 12,\nEast", "1", "usual", "7", "1.000000", "0"],
    ["'=1+1", "1", "new", "9", "1.000000", "1"],
  ]
}

test "reordering keeps the paragraph, and only moves the table's rows" (study: AnyStudy, to: u8) {
  set_time_limit(120s)
  before = Plan {
    design: study.design(),
    assumed: Assumptions { alike: study.alike, build_up: study.build_up },
  }

  var after = copy before
  after.design.move(1, to % 40)
  expect paragraph(after) == paragraph(before)
  expect cells_csv(after).lines().sorted() == cells_csv(before).lines().sorted()
}

test "a paragraph gives a power exactly when there's an improvement to detect" (
  assumed: Assumptions,
  has_equal_rates: Bool,
) {
  new_rate = if has_equal_rates { assumed.usual_rate } else { assumed.new_rate }
  text =
    paragraph(Plan { design: sketch(["0", "1"]), assumed: Assumptions { ..assumed, new_rate } })
  expect text.contains("power to detect")
    == (assumed.outcome == :average or new_rate != assumed.usual_rate)
}
