// A dialog that lists the plans that were replaced, and brings back the one she picks.
import icons { Icon }
import widgets/dialog
import ../keeping
import ../rules/evidence { Evidence }
import ../rules/plan { Plan }
import ../rules/power
import ../rules/totals
import ../rules/wording
import ../workspace
import ./thumbnail { Thumbnail }

pub view PlanPicker(on.close) {
  fn pick(picked: Plan) {
    workspace.replace_with(picked)
    on.close()
  }

  <dialog.Dialog class="earlier" aria-label="Your earlier plans" on.close={on.close()}>
    <header>
      <hgroup>
        <h2>"Your earlier plans"</h2>
        <p>"The newest is first, and a sixth pushes out the oldest. Pick one to go back to it."</p>
      </hgroup>
      <button class="ghost icon" aria-label="Close" on.click={on.close()}>
        <Icon name={icons.x}/>
      </button>
    </header>
    <ol>
      for at, kept in keeping.plans key at {
        <li><Entry kept={kept} on.pick={pick(kept)}/></li>
      }
    </ol>
  </dialog.Dialog>
}

view Entry(kept: Plan, on.pick) {
  live clinics = kept.design.clinics
  live found = kept.estimate()

  <button class="plain entry" on.click={on.pick()}>
    <Thumbnail drawn={kept.design}/>
    <span class="about">
      <strong class="extent">
        "{@clinics.size.with_noun("clinic", "clinics")}, "
        "{kept.design.month_count.with_noun("month", "months")}, "
        {totals.count(@clinics).people.with_noun("participant", "participants")}
        if kept.assumed.build_up > 1 { ", {kept.assumed.build_up} months to full effect" }
        if kept.assumed.distribution == :student_t { ", t test" }
      </strong>
      <span class="result">
        if @found is some(found) {
          <Power kept={kept} evidence={found.evidence}/>
        } else {
          <b class="short">"No estimate"</b>
        }
      </span>
      <small class="names">{@clinics.map(clinic => clinic.name).join(", ")}</small>
    </span>
  </button>
}

view Power(kept: Plan, evidence: Evidence) {
  live assumed = kept.assumed
  live chance = power.chance(@assumed, evidence)

  <b class.short={not @assumed.target.is_met_by(@chance)}>
    "{wording.chance(@chance, @assumed.target)} power"
  </b>
  if @assumed.improvement() == 0.0 {
    ", but the rates are equal"
  } else {
    " for {wording.improvement(@assumed)}"
  }

  if wording.caveat(@assumed, evidence.clinics_that_count) is some(caveat) { ", {caveat}" }
}
