// The answer: the chance of detecting the improvement, or why there isn't one, and the totals.
import icons { Icon }
import ../findings
import ../rules/evidence { Evidence }
import ../rules/power
import ../rules/wording
import ../workspace

pub view Verdict() {
  <section class="panel verdict" aria-label="Result">
    <div class="headline" role="status">
      if findings.evidence is some(evidence) and findings.chance is some(chance) {
        <Chance evidence={evidence} chance={chance}/>
      }
      if findings.obstacle is some(obstacle) {
        <Icon name={icons.calendar_x} class="no-estimate"/>
        <div>
          <p class="claim">
            <strong>
              "No estimate: the treatment can't be separated from the calendar month."
            </strong>
          </p>
          <p class="advice">{wording.advice(obstacle, workspace.assumed.build_up)}</p>
        </div>
      }
    </div>
    <Figures/>
    // The line is always there, or a press that hands in a build-up would move what it's on.
    <p class="build-up">
      if workspace.assumed.build_up > 1 {
        {wording.if_ignored(workspace.assumed, findings.if_ignored)}
      } else {
        "The effect is taken as whole at once. If it takes time, raise the months to full effect under Assumptions."
      }
    </p>
  </section>
}

view Chance(evidence: Evidence, chance: F64) {
  live target = workspace.assumed.target
  live is_enough = @target.is_met_by(chance)

  <p class="chance" class.short={not @is_enough}>{wording.chance(chance, @target)}</p>
  <div class="reading" class.short={not @is_enough}>
    <p class="claim">
      if workspace.assumed.improvement() == 0.0 {
        "chance of a false alarm in each direction, as the rates are equal"
      } else {
        "chance of detecting " <strong>{wording.improvement(workspace.assumed)}</strong>
      }
    </p>
    <div class="meter" aria-hidden="true">
      <div class="filled" style.width="{(chance * 100.0).round_to(1)}%"></div>
      <div class="goal" style.left="{@target.percent}%"></div>
    </div>
    <p class="advice">
      "{if @is_enough { "Meets" } else { "Falls short of" }} the target of {@target.percent}% power"
      if workspace.assumed.distribution == :student_t {
        " " <span class="test">"(t test, {wording.freedom(evidence)})"</span>
      }
      if wording.caveat(workspace.assumed, evidence.clinics_that_count) is some(caveat) {
        ". The figure is {caveat}. Try the t test."
      }
    </p>
  </div>
}

view Figures() {
  live counts = findings.counts

  <dl class="figures">
    <Figure name="Participants" value={@counts.people.with_commas()}>
      "{@counts.usual.with_commas()} usual, {@counts.new.with_commas()} new"
    </Figure>
    <Figure name="Measurements" value={@counts.measurements.with_commas()}>
      "of {(workspace.design.clinics.size * workspace.design.month_count).with_commas()} clinic-months"
    </Figure>
    if findings.evidence is some(evidence) {
      assumed = workspace.assumed
      error = power.standard_error(assumed, evidence)
      margin = error * power.critical_value(assumed, evidence)
      <Figure name="Standard error" value={wording.amount(error, assumed)}>
        "{100 - assumed.significance.percent}% interval ±{wording.figure(margin)}"
      </Figure>
      <Figure name="Smallest detectable" value={wording.smallest_detectable(assumed, evidence)}>
        "with {assumed.target.percent}% power"
      </Figure>
    } else {
      <Figure name="Standard error" value="—">"no estimate"</Figure>
      <Figure name="Smallest detectable" value="—">"no estimate"</Figure>
    }
  </dl>
}

view Figure(name: Str, value: Str, children: view()) {
  <div>
    <dt>{name}</dt>
    <dd class="value">{value}</dd>
    <dd class="detail">children()</dd>
  </div>
}
