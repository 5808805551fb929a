// A line under the grid that says what one cell is worth, or what to do.
import ../findings
import ../painter
import ../rules/design { Clinic }
import ../rules/estimate { Measurement }
import ../rules/exposure
import ../rules/power
import ../rules/wording
import ../rules/worth
import ../workspace

pub view Readout() {
  <p class="readout">
    if painter.inspected is some(cell)
        and workspace.design.clinics.get(cell.line) is some(clinic)
        and clinic.months.get(cell.column) is some(painted) {
      <strong>"{clinic.name}, month {cell.column + 1}: "</strong>
      care = care_in(clinic, cell.column)
      if not painted.is_measured {
        "unmeasured {care}. It adds no people and no data."
      } else {
        "{clinic.size.with_noun("person", "people")} with {care}. "
        {without_them(Measurement { clinic: clinic.id, month: cell.column })}
      }
    } else {
      "Click or drag to paint. The stronger a cell's color, the more the estimate depends on it."
    }
  </p>
}

fn care_in(clinic: Clinic, month: Size) -> Text {
  care = clinic.months[month].care.label.lower_ascii()
  (months, build_up) = (exposure.months_of_new_care(clinic, month), workspace.assumed.build_up)
  if wording.building_up(months, build_up) is some(stage) { return "{care}, in {stage}" }
  if months > 0 and build_up > 1 { "{care}, at full effect" } else { care }
}

fn without_them(measurement: Measurement) -> Text {
  evidence = findings.evidence else return ""
  share = findings.shares.get(measurement) else return ""
  if worth.is_essential(workspace.design.clinics, workspace.assumed.build_up, measurement) {
    return "Without them there would be no estimate."
  }

  left = worth.evidence_without(workspace.design.clinics, evidence, measurement, share)
  chance = power.chance(workspace.assumed, left)
  "Without them, {wording.share(share)}% of the information is lost and the power is {wording.chance(chance, workspace.assumed.target)}."
}
