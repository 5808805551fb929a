// One clinic's months. A cell's hue is its care, and its depth is its share of the information.
import ../findings
import ../rules/design { Care, Clinic }
import ../rules/estimate { Measurement }
import ../rules/wording

pub view Cells(clinic: Clinic) {
  <div class="cells">
    for month in 0..clinic.months.size { <CellButton clinic={clinic} month={month}/> }
  </div>
}

view CellButton(clinic: Clinic, month: Size) {
  live care = clinic.months[month]
  live share = findings.shares.get(Measurement { clinic: clinic.id, month })
  live depth = depth_of(@share, findings.largest_share)

  <button
    class="plain cell"
    class.deep={@depth > 0.68}
    data-care={@care.name}
    style.--depth={@depth.round_to(2)}
    aria-label="{clinic.name}, month {month + 1}: {@care.label}"
  >
    if @share is some(part) { <span>{wording.share(part)}</span> }
  </button>
}

// The most informative cell is the deepest. With no estimate, all cells get the same light shade.
fn depth_of(share: F64?, largest: F64?) -> F64 {
  if share is some(part) and largest is some(most) and most > 0.0 { part / most } else { 0.15 }
}
