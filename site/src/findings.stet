// What the rules make of the plan that's on the screen.
import ./rules/estimate { Measurement }
import ./rules/power
import ./rules/separation
import ./rules/totals
import ./workspace

// This stands alone so that a change to any other assumption doesn't fit the model again.
live alike = workspace.assumed.alike

pub live counts = totals.count(workspace.design.clinics)
pub live obstacle = separation.obstacle(workspace.design.clinics)
live found = estimate.of(workspace.design.clinics, @alike)

pub live information = @found?.information
pub live chance = @information.map(amount => power.chance(workspace.assumed, amount))

pub live shares = Map.of(@found?.contributions else [], cell => (cell.measurement, cell.share))
pub live largest_share = @shares.values().max()
