// The panel that suggests measurements to drop, and shows what dropping them would cost.
import ../findings
import ../rules/axis { Axis }
import ../rules/ranking { Ranking }
import ../rules/suggesting
import ../rules/wording
import ../suggestions
import ../workspace
import ./chart { Point, PowerChart }
import ./slider { Slider }

pub view Drops() {
  <div class="drops" aria-busy={not suggestions.is_current} tabindex="-1">
    if findings.obstacle is not none {
      <p>"There's nothing to suggest until the design has an estimate."</p>
    } else if suggestions.ranking is some(ranking) {
      if ranking.drops.is_empty() {
        <p>"Every measurement is needed for there to be an estimate at all."</p>
      } else {
        <Advice ranking={ranking}/>
        <Tradeoff ranking={ranking}/>
      }
    } else {
      <p>"Ranking the measurements…"</p>
    }
  </div>
}

view Advice(ranking: Ranking) {
  live count = suggestions.suggested_count
  live cells = @count.with_noun("measurement", "measurements")
  live target = workspace.assumed.target.percent
  live has_target = ranking.meets_target(workspace.assumed, 0)
  live stopped_for = suggesting.clinics_stopped_for(ranking, workspace.assumed)

  <p class="advice">
    if @count > 0 {
      if @has_target {
        <strong>"{@cells} can go"</strong>
        ", the least informative first, and the power is still at least {@target}%."
      } else {
        "The power is already below {@target}%, but "
        <strong>"{@cells} can go"</strong>
        " for under 1% of the information."
      }

      if @stopped_for is some(clinics) { " The suggestion stops there to keep {clinics} clinics." }
    } else if @stopped_for is some(clinics) {
      "No drops are suggested, to keep {clinics} clinics. "
      "Even the first drop would leave fewer that count."
    } else if @has_target {
      "Dropping even the least informative measurement would take the power below {@target}%."
    } else {
      "The power is already below {@target}%, and each measurement holds over 1% of the information."
    }
  </p>
}

view Tradeoff(ranking: Ranking) {
  live count = suggestions.count
  live left = ranking.evidence_after(@count)
  live target = workspace.assumed.target
  live curve = List.filled_by(ranking.drops.size + 1, dropped => Point {
    x: F64(dropped),
    chance: ranking.chance_after(workspace.assumed, dropped),
  })

  // By the second click of a double click, the button may be offering a new set of cells.
  fn drop(event: PointerEvent) {
    if event.click_count < 2 { suggestions.apply() }
  }

  <PowerChart
    title="Power as measurements are dropped"
    width={300.0}
    across={Axis.reaching(max(F64(ranking.drops.size), 5.0))}
    across_label="Measurements dropped"
    curve={@curve}
    current={@curve[@count]}
    target={@target}
  />
  <div class="amount">
    <label for="drop-count">"How many to drop"</label>
    if @count != suggestions.suggested_count {
      <button class="link" on.click={suggestions.choose(none)}>
        "Back to {suggestions.suggested_count}"
      </button>
    }
    <Slider
      id="drop-count"
      class="slider"
      min="0"
      max={ranking.drops.size}
      position={F64(@count)}
      on.slide={suggestions.choose(value.to_int_clamped(0, ranking.drops.size))}
    />
  </div>
  <dl class="outcome">
    <dt>"Power"</dt>
    <dd>
      "{wording.chance(@curve[0].chance, @target)} → "
      <strong class.short={not ranking.meets_target(workspace.assumed, @count)}>
        {wording.chance(@curve[@count].chance, @target)}
      </strong>
    </dd>
    <dt>"Participants saved"</dt>
    <dd><strong>{ranking.people_saved(@count).with_commas()}</strong></dd>
    <dt>"Clinics still measured"</dt>
    <dd><strong>"{ranking.clinics_left(@count)} of {ranking.clinics_left(0)}"</strong></dd>
    <dt>"Information kept"</dt>
    <dd>
      <strong>"{(100.0 * @left.information / ranking.evidence.information).to_fixed(1)}%"</strong>
    </dd>
  </dl>
  <button class="primary" disabled={not suggestions.can_apply} on.click={drop(event)}>
    if @count == 0 { "Nothing is crossed out" } else { "Drop the {@count} crossed out" }
  </button>
  if wording.caveat(workspace.assumed, @left.clinics_that_count) is some(caveat) {
    <p class="caution short">"The power that's left is {caveat}."</p>
  }
  <p class="caution">
    "A thinner design leans harder on your assumptions about how alike people are."
  </p>
}
