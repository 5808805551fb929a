// The grid, with a row for each clinic and a column for each month.
import ../findings
import ../rules/design { Clinic }
import ../rules/separation
import ../rules/totals
import ../rules/wording
import ../workspace
import ./cells { Cells }

pub view Grid() {
  <div class="scroller">
    <div class="sheet" style.--months={workspace.design.month_count}>
      <MonthHeadings/>
      for row, clinic in workspace.design.clinics key clinic.id {
        <ClinicRow clinic={clinic} row={row}/>
      }
    </div>
  </div>
  <Legend/>
}

view MonthHeadings() {
  <div class="line headings">
    <span>"Clinic"</span>
    <span class="count">"People a month"</span>
    <div class="months">
      for month in 0..workspace.design.month_count {
        <span
          class="month"
          class.compared={separation.has_comparison(workspace.design.clinics, month)}
        >
          "{month + 1}"
        </span>
      }
    </div>
    <span class="count total">"People in all"</span>
  </div>
}

view ClinicRow(clinic: Clinic, row: Size) {
  <div class="line clinic">
    <span>{clinic.name}</span>
    <span class="count">"{clinic.size}"</span>
    <Cells clinic={clinic} row={row}/>
    <span class="count total">{totals.people_at(clinic).with_commas()}</span>
  </div>
}

view Legend() {
  <div class="legend">
    if findings.largest_share is some(largest) {
      <p class="scale">
        "Information lost without the cell: 0%"
        <span class="ramps" aria-hidden="true">
          <span class="usual"></span><span class="new"></span>
        </span>
        "{wording.share(largest)}%"
      </p>
    }
    <p>
      <span class="month compared" aria-hidden="true">"#"</span>
      "A month that has both kinds of care"
    </p>
  </div>
}
