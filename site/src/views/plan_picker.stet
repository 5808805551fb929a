// A dialog that lists the plans that were replaced, and brings back the one she picks.
import widgets/dialog
import ../keeping
import ../rules/assumptions { Assumptions }
import ../rules/evidence { Evidence }
import ../rules/plan { Plan }
import ../rules/totals
import ../rules/wording
import ../workspace
import ./dialog_heading { DialogHeading }
import ./power_label { PowerLabel }
import ./thumbnail { Thumbnail }

pub view PlanPicker(on.close) {
  fn pick(picked: Plan) {
    workspace.replace_with(picked)
    on.close()
  }

  <dialog.Dialog class="earlier" aria-label="Your earlier plans" on.close={on.close()}>
    <DialogHeading
      title="Your earlier plans"
      about="The newest is first, and a sixth pushes out the oldest. Pick one to go back to it."
      on.close={on.close()}
    />
    <ol>
      for at, kept in keeping.plans key at {
        <li><Entry kept={kept} on.pick={pick(kept)}/></li>
      }
    </ol>
  </dialog.Dialog>
}

view Entry(kept: Plan, on.pick) {
  live clinics = kept.design.clinics
  live evidence = kept.estimate()?.evidence

  <button class="plain entry" on.click={on.pick()}>
    <Thumbnail drawn={kept.design}/>
    <span class="about">
      <strong class="extent">
        "{@clinics.size.with_noun("clinic", "clinics")}, "
        "{kept.design.month_count.with_noun("month", "months")}, "
        {totals.count(@clinics).people.with_noun("participant", "participants")}
        if kept.assumed.build_up > 1 { ", {kept.assumed.build_up} months to full effect" }
        if kept.assumed.distribution == :student_t { ", t test" }
      </strong>
      <span class="result">
        <PowerLabel assumed={kept.assumed} evidence={@evidence}/>
        if @evidence is some(evidence) { <AboutPower assumed={kept.assumed} evidence={evidence}/> }
      </span>
      <small class="names">{@clinics.map(clinic => clinic.name).join(", ")}</small>
    </span>
  </button>
}

view AboutPower(assumed: Assumptions, evidence: Evidence) {
  if assumed.improvement() == 0.0 {
    ", but the rates are equal"
  } else {
    " for {wording.improvement(assumed)}"
  }

  if wording.caveat(assumed, evidence.clinics_that_count) is some(caveat) { ", {caveat}" }
}
