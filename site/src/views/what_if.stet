// Four charts of how the power would change if one guess were wrong.
import ../findings
import ../rules/axis { Axis }
import ../rules/evidence { Evidence }
import ../rules/power
import ../rules/sensitivity { Sweep }
import ../rules/wording
import ../sweeping
import ../workspace
import ./chart { Point, PowerChart }

const chart_width = 360.0

pub view WhatIf() {
  <section class="what-if" aria-label="What if">
    if findings.evidence is some(evidence) and findings.chance is some(chance) {
      <ByImprovement evidence={evidence} chance={chance}/>
      if sweeping.swept is some(swept) {
        <SweepChart
          title="If people are more or less alike"
          across_label="Correlation in one month (ICC)"
          evidence={evidence}
          swept={swept.by_icc}
          current={Point { x: workspace.assumed.alike.icc, chance }}
        />
        <SweepChart
          title="If the groups are larger or smaller"
          across_label="Participants in all"
          evidence={evidence}
          swept={swept.by_people}
          current={Point { x: F64(findings.counts.people), chance }}
        />
        <SweepChart
          title="If the effect builds up faster or slower"
          across_label="Months to full effect"
          evidence={evidence}
          swept={swept.by_build_up}
          current={Point { x: F64(workspace.assumed.build_up), chance }}
          is_by_month
        />
      }
    } else {
      <p class="panel waiting">"Charts of power appear here once the design has an estimate."</p>
    }
  </section>
}

view ByImprovement(evidence: Evidence, chance: F64) {
  live assumed = workspace.assumed
  live smallest = power.smallest_detectable(@assumed, evidence) else @assumed.room()
  live across = Axis.reaching(min(1.6 * max(@assumed.improvement(), @smallest), @assumed.room()))
  live curve = List.filled_by(61, at => {
    x = min(@across.end(), @assumed.room()) * F64(at) / 60.0
    Point { x, chance: power.chance_at(@assumed, evidence, x) }
  })

  <div class="panel by-improvement">
    <h2>"If the improvement is larger or smaller"</h2>
    <PowerChart
      title="Power by the size of the improvement"
      width={chart_width}
      across={@across}
      across_label={
        if @assumed.outcome == :rate {
          "Change in percentage points"
        } else {
          "Difference in means"
        }
      }
      curve={@curve}
      current={Point { x: @assumed.improvement(), chance }}
      target={@assumed.target}
    />
  </div>
}

view SweepChart(
  title: Str,
  across_label: Str,
  evidence: Evidence,
  swept: Sweep,
  current: Point,
  is_by_month: Bool = false,
) {
  // No guess changes which clinics count. Reading only that spares the curve from most edits.
  live clinics_that_count = evidence.clinics_that_count
  live curve = swept.samples.map(sample => {
    guessed = Evidence { information: sample.information, clinics_that_count: @clinics_that_count }
    Point { x: sample.x, chance: power.chance(workspace.assumed, guessed) }
  })

  <div class="panel" aria-busy={not sweeping.is_current}>
    <h2>{title}</h2>
    <PowerChart
      title="Power by {across_label}"
      width={chart_width}
      across={swept.across}
      across_label={across_label}
      curve={@curve}
      current={Point { ..current, x: min(current.x, swept.across.end()) }}
      target={workspace.assumed.target}
      marks_points={is_by_month}
    />
    if is_by_month { <PowersByMonth curve={@curve} current={current}/> }
  </div>
}

// On a phone, twelve figures don't fit across the chart, so they're listed under it.
view PowersByMonth(curve: List<Point>, current: Point) {
  <dl class="powers">
    for at, point in curve key at {
      <div aria-current={point.x == current.x}>
        <dt>{point.x.to_int_clamped().with_noun("month", "months")}</dt>
        <dd class="power">{wording.chance(point.chance, workspace.assumed.target)}</dd>
      </div>
    }
  </dl>
}
