// The measurements that are suggested for dropping. Ranking them fits the model once for each cell,
// so that's done in the background.
import ./background { Job, in_background }
import ./findings { Question }
import ./rules/estimate { Measurement }
import ./rules/ranking { Ranking, rank }
import ./rules/suggesting
import ./rules/trimming
import ./workspace

live latest = in_background(
  Job { work: rank_for },
  on.answer: if value?.drops != @ranking?.drops { @chosen = none },
)

pub live ranking: Ranking? = @latest.answer
pub live is_current = @latest.is_current

// The number of drops that she has asked for, in place of the suggested number. It lasts until a
// ranking comes whose drops are different.
var chosen: Size? = none

// Whether the drops are being looked at, and so are marked on the grid.
pub var is_open = false

pub live suggested_count: Size =
  @ranking.map(found => suggesting.suggested_count(found, workspace.assumed)) else 0

pub live count: Size = @chosen else @suggested_count

// During a stroke, the ranking is of what the grid shows, which isn't yet the plan.
pub live can_apply = @is_current and @count > 0 and workspace.pending is none

// There are none while the ranking is out of date.
live drops = if @is_current and @ranking is some(ranking) {
  ranking.drops[..@count].list()
} else {
  []
}

pub live marked: Set<Measurement> = if @is_open {
  Set.of(@drops.map(drop => drop.measurement))
} else {
  Set()
}

fn rank_for(asked: Question) -> Ranking? { rank(asked.clinics, asked.alike, asked.build_up) }

pub fn set_open(is_open: Bool) { @is_open = is_open }

// None goes back to the suggested number.
pub fn choose(count: Size?) { @chosen = count }

pub fn apply() {
  if not @can_apply { return }
  found = @ranking else return
  trimmed = trimming.trimmed(found, workspace.current.design, workspace.assumed.build_up, @count)
    else return
  workspace.redesign(it => it = trimmed)
}
