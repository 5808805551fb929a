// One clinic's months. A cell's hue is its care, and its depth is its share of the information.
import extra/data_table/cells { Cell }
import ../findings
import ../gliding
import ../painter
import ../rules/design { Care, Clinic }
import ../rules/estimate { Measurement }
import ../rules/exposure
import ../rules/wording
import ../suggestions
import ../workspace

pub view Cells(clinic: Clinic, row: Size) {
  <div class="cells" on.touchstart={if gliding.is_stopped_by(event.handle) { painter.cancel() }}>
    for month in 0..clinic.months.size { <CellButton clinic={clinic} row={row} month={month}/> }
  </div>
}

view CellButton(clinic: Clinic, row: Size, month: Size) {
  live place = Cell { line: row, column: month }
  live cell = clinic.months[month]
  live measurement = Measurement { clinic: clinic.id, month }
  live is_marked = suggestions.marked.has(@measurement)
  live share = findings.shares.get(@measurement)
  live depth = depth_of(@share, findings.largest_share)
  live build_up = workspace.assumed.build_up
  live stage = wording.building_up(exposure.months_of_new_care(clinic, month), @build_up)
  live notes = [
    if @cell.is_measured { "" } else { ", unmeasured" },
    @stage.map(stage => ", {stage} to full effect") else "",
    if @is_marked { ", crossed out" } else { "" },
  ].join("")

  <button
    id={painter.id_of(@place)}
    class="plain cell {@cell.care.name}"
    class.deep={@depth > 0.68}
    class.marked={@is_marked}
    class.unmeasured={not @cell.is_measured}
    style.--depth={@depth.round_to(2)}
    aria-label="{clinic.name}, month {month + 1}: {@cell.care.label}{@notes}"
    tabindex={if painter.cursor == @place { 0 } else { -1 }}
    on.pointerenter={painter.inspect(@place)}
    on.pointerdown={painter.press(@place, event)}
    on.pointermove={painter.drag(@place, event)}
    on.pointerup={await painter.release(event)}
    on.pointercancel={painter.cancel()}
    on.keydown={painter.move_by_key(@place, event)}
    on.click={if event.click_count == 0 { painter.paint_by_key(@place) }}
    on.focus={painter.focus(@place)}
    on.blur={painter.blur(@place)}
  >
    if @share is some(part) { <span>{wording.share(part)}</span> }
    if @stage is not none {
      <Progress fraction={exposure.fraction_of_effect(clinic, month, @build_up)}/>
    }
  </button>
}

// A bar that's filled as far as the effect has built up.
view Progress(fraction: F64) {
  <i class="progress" style.--fraction={fraction.round_to(2)}></i>
}

// A cell that's building up, as the legend shows it.
pub view BuildingSample() {
  <span class="sample new" aria-hidden="true"><Progress fraction={0.5}/></span>
}

// An unmeasured cell, as the legend shows it.
pub view UnmeasuredSample(care: Care) {
  <span class="sample unmeasured {care.name}" aria-hidden="true"></span>
}

// The most informative cell is the deepest. With no estimate, all cells get the same light shade.
fn depth_of(share: F64?, largest: F64?) -> F64 {
  if share is some(part) and largest is some(most) and most > 0.0 { part / most } else { 0.15 }
}
