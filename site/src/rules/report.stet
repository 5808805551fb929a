// What leaves the page: a paragraph for a protocol, and a table of the cells.
import csv
import ./design { Care, Clinic }
import ./estimate { Measurement }
import ./exposure { BuildUp, months_of_new_care }
import ./likeness { Likeness }
import ./plan { Plan }
import ./power
import ./totals
import ./wording

pub fn paragraph(described: Plan) -> Text {
  (clinics, assumed) = (described.design.clinics, described.assumed)
  counts = totals.count(clinics)
  measured = clinics.count(clinic => clinic.is_measured())
  var sentences: List<Text> = [
    "The study measures {measured.with_noun("clinic", "clinics")} over {described.design.month_count.with_noun("month", "months")}, in {counts.measurements.with_noun("clinic-month", "clinic-months")}.",
    "It has {counts.people.with_noun("participant", "participants")} ({counts.usual.with_commas()} under usual care and {counts.new.with_commas()} under new care), each measured once.",
    "We assume an intracluster correlation of {assumed.alike.icc}{between_months(assumed.alike)}.",
  ]
  if assumed.build_up > 1 { sentences.push(about_build_up(assumed.build_up)) }
  sentences.push(finding(described))
  sentences.join(" ")
}

fn about_build_up(build_up: BuildUp) -> Text {
  "We assume that the effect grows in equal steps over {build_up} months of new care. The analysis models this, and the power is for the full effect."
}

fn between_months(alike: Likeness) -> Text {
  match alike.fading {
    :constant => ", both within and between months"
    :one_step => " within a month, and {alike.carryover} times that between any two months"
    :gradual =>
      " within a month, which decays by a factor of {alike.carryover} for each month apart"
  }
}

fn finding(described: Plan) -> Text {
  assumed = described.assumed
  evidence = described.estimate()?.evidence
    else return "The treatment can't be separated from the calendar month, so its effect can't be estimated."
  if assumed.improvement() == 0.0 {
    return "Both rates are {assumed.usual_rate}%, so there's no improvement to detect."
  }

  chance = wording.chance(power.chance(assumed, evidence), assumed.target)
  caveat = wording.caveat(assumed, evidence.clinics_that_count)
  warning = caveat.map(words => " That figure is {words}.") else ""
  analysis = match assumed.distribution {
    :normal => "and a normal approximation, a two-sided test"
    :student_t => "a two-sided t test with {wording.freedom(evidence)}"
  }

  "By generalized least squares with a separate effect for each month, {analysis} at the {assumed.significance.percent}% level has {chance} power to detect {wording.improvement(assumed)}.{warning}"
}

// `care` is the one that's measured, and so is none for an unmeasured cell.
data CellRow { name: Text, cell: Measurement, care: Care?, people: Int, months_of_new_care: Int }

spec fn people_in(rows: [CellRow], care: Care?) -> Int {
  rows.sum(row => if row.care == care { row.people } else { 0 })
}

fn cell_rows(clinics: [Clinic]) -> List<CellRow> {
  // Adding up the people gives the page's totals.
  claim people_in(result, :usual) == totals.count(clinics).usual
  claim people_in(result, :new) == totals.count(clinics).new
  claim people_in(result, none) == 0

  var rows = List<CellRow>()
  for at, clinic in clinics {
    invariant people_in(rows, :usual) == totals.people_given(clinics[..at], :usual)
    invariant people_in(rows, :new) == totals.people_given(clinics[..at], :new)

    rows.extend(clinic_rows(clinic))
  }

  rows
}

fn clinic_rows(clinic: Clinic) -> List<CellRow> {
  claim result.size == clinic.months.size
  claim every month, row in result {
    row.care == (if clinic.measures(month) { some(clinic.months[month].care) } else { none })
      and row.people == if clinic.measures(month) { Int(clinic.size) } else { 0 }
      and row.months_of_new_care == months_of_new_care(clinic, month)
  }

  claim people_in(result, :usual) == totals.people_given([clinic], :usual)
  claim people_in(result, :new) == totals.people_given([clinic], :new)
  claim people_in(result, none) == 0

  List.filled_by(clinic.months.size, month => {
    cell = clinic.months[month]
    care: Care? = if cell.is_measured { cell.care } else { none }
    people = if cell.is_measured { Int(clinic.size) } else { 0 }
    CellRow {
      name: clinic.name,
      cell: Measurement { clinic: clinic.id, month },
      care,
      people,
      months_of_new_care: months_of_new_care(clinic, month),
    }
  })
}

// A row for each cell. The share is blank if the cell is unmeasured, or there's no estimate.
pub fn cells_csv(described: Plan) -> Text {
  shares = described.estimate()?.shares() else Map()
  var writer = csv.Writer.for_people(',', [:words])
  writer.write_row(["clinic", "month", "care", "people", "information_share", "months_of_new_care"])
  for row in cell_rows(described.design.clinics) {
    share = shares.get(row.cell)?.to_fixed(6) else ""
    care = row.care?.name else "unmeasured"
    writer.write_row([
      row.name,
      "{row.cell.month + 1}",
      care,
      "{row.people}",
      share,
      "{row.months_of_new_care}",
    ])
  }

  writer.take_text()
}
