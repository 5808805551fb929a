// The grid, with a row for each clinic and a column for each month.
import icons { Icon }
import extra/sortable { Sortable }
import ../findings
import ../painter
import ../rules/design { Care, Clinic, max_group_size }
import ../rules/separation
import ../rules/totals
import ../rules/wording
import ../workspace { redesign }
import ./cells { BuildingSample, Cells, UnmeasuredSample }
import ./fields { CountField, TextField, UpTo }

pub view Grid() {
  <div class="scroller" on.pointerleave={if not event.touch { painter.inspect(none) }}>
    <div class="sheet" style.--months={workspace.design.month_count}>
      <MonthHeadings/>
      <Sortable
        class="clinics"
        label="Clinics in order"
        items={workspace.design.clinics}
        id={clinic => clinic.id}
        name={clinic => clinic.name}
        by_handle_only
        on.move={redesign(it => it.move(value.id, value.to.index))}
      >
        view row(clinic) { <ClinicRow clinic={clinic}/> }
      </Sortable>
    </div>
  </div>
  <Legend/>
}

view MonthHeadings() {
  <div class="line headings">
    <span>"Clinic"</span>
    <span class="count">"People a month"</span>
    <div class="months">
      for month in 0..workspace.design.month_count {
        <span
          class="month"
          class.compared={separation.has_comparison(
            workspace.design.clinics, month, workspace.assumed.build_up,
          )}
        >
          "{month + 1}"
        </span>
      }
    </div>
    <span class="count total">"Total people"</span>
  </div>
}

view ClinicRow(clinic: Clinic) {
  fn rename(typed: Str) {
    if not typed.is_blank() { redesign(it => it.rename(clinic.id, typed.trim())) }
  }

  <div class="line clinic">
    <TextField
      class="name"
      aria-label="Name of {clinic.name}"
      maxlength="60"
      entered={clinic.name}
      on.enter={rename(value)}
    />
    <CountField
      class="count"
      aria-label="People a month at {clinic.name}"
      entered={UpTo<max_group_size>(clinic.size)}
      on.enter={redesign(it => it.resize(clinic.id, value))}
    />
    if workspace.design.row_of(clinic.id) is some(row) { <Cells clinic={clinic} row={row}/> }
    <span class="count total">{totals.people_at(clinic).with_commas()}</span>
    <button
      class="ghost icon small remove"
      aria-label="Remove {clinic.name}"
      disabled={workspace.design.clinics.size == 1}
      on.click={redesign(it => it.remove(clinic.id))}
    >
      <Icon name={icons.trash_2}/>
    </button>
  </div>
}

view Legend() {
  live builds_up = workspace.assumed.build_up > 1

  <div class="legend">
    if findings.largest_share is some(largest) {
      <p class="scale">
        "Information lost without the cell: 0%"
        <span class="ramps" aria-hidden="true">
          <span class="usual"></span><span class="new"></span>
        </span>
        "{wording.share(largest)}%"
      </p>
    }
    <p>
      <span class="month compared" aria-hidden="true">"#"</span>
      if @builds_up {
        "A month that measures different fractions of the effect"
      } else {
        "A month that has both kinds of care"
      }
    </p>
  </div>
  <div class="legend">
    for care in Care.all {
      <p><UnmeasuredSample care={care}/>"Unmeasured {care.label.lower_ascii()}"</p>
    }
    if @builds_up {
      <p><BuildingSample/>"Still building up, to the fraction that the bar shows"</p>
    }
  </div>
}
