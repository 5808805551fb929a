import ./assumptions { Assumptions }
import ./sketches { sketch }

test "the example's paragraph has its figures" {
  expect paragraph(plan.example())
    == [
      "The study measures 11 clinics over 12 months, in 132 clinic-months.",
      "It has 4,260 participants (2,125 under usual care and 2,135 under new care), each measured once.",
      "We assume an intracluster correlation of 0.05 within a month, which decays by a factor of 0.95 for each month apart.",
      "By generalized least squares with a separate effect for each month, and a normal approximation,",
      "a two-sided test at the 5% level has 86.5% power to detect a rise from 30% to 39%.",
    ].join(" ")
}

test "a paragraph counts only what's measured, and gives no power without an estimate" {
  text = paragraph(Plan { design: sketch(["01", "0.", ".."]), assumed: Assumptions {} })
  expect text.starts_with("The study measures 2 clinics over 2 months, in 3 clinic-months.")
  expect text.ends_with("its effect can't be estimated.") and not text.contains("power")
}

test "the table has a row for each cell" {
  text = cells_csv(Plan { design: sketch(["1.", "00"], sizes: [7, 9]), assumed: Assumptions {} })
  expect text.replace("\"", "").lines() == [
    "clinic,month,care,people,information_share",
    "Clinic 1,1,new,7,1.000000",
    "Clinic 1,2,unmeasured,0,",
    "Clinic 2,1,usual,9,1.000000",
    "Clinic 2,2,usual,9,0.000000",
  ]
}
