// A small picture of a design's cells.
import ../rules/design { Design }

pub view Thumbnail(drawn: Design) {
  <svg
    viewBox="0 0 {drawn.month_count} {drawn.clinics.size}"
    preserveAspectRatio="none"
    aria-hidden="true"
  >
    for row, clinic in drawn.clinics key row {
      for month, cell in clinic.months key month {
        <rect
          x={month}
          y={row}
          width="0.9"
          height="0.86"
          data-care={cell.care.name}
          class.unmeasured={not cell.is_measured}
        />
      }
    }
  </svg>
}
