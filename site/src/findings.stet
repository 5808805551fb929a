// What the rules make of the plan that's on the screen.
import ./rules/design { Clinic }
import ./rules/estimate
import ./rules/exposure { BuildUp }
import ./rules/ignoring
import ./rules/likeness { Likeness }
import ./rules/power
import ./rules/separation
import ./rules/totals
import ./workspace

// All that a fit of the model depends on. Reordering the clinics, or changing any other assumption,
// leaves this as it was, and so fits nothing again.
pub data Question { clinics: List<Clinic>, alike: Likeness, build_up: BuildUp }

pub live question = Question {
  clinics: estimate.standard_order(workspace.design.clinics),
  alike: workspace.assumed.alike,
  build_up: workspace.assumed.build_up,
}

pub live counts = totals.count(workspace.design.clinics)
pub live obstacle = separation.obstacle(workspace.design.clinics, @question.build_up)
live found = estimate.of(@question.clinics, @question.alike, @question.build_up)

pub live evidence = @found?.evidence
pub live chance = @evidence.map(evidence => power.chance(workspace.assumed, evidence))
pub live if_ignored = ignoring.of(@question.clinics, @question.alike, @question.build_up)

pub live shares = @found?.shares() else Map()
pub live largest_share = @shares.values().max()
