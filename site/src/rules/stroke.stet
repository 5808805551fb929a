// What one stroke of a brush does to a design.
import extra/data_table/cells { Block, Cell }
import ./design { ClinicMonth, Design }
import ./exposure { keeps_every_count }

pub table Brush | label: Str {
  usual         | "Usual care"
  new           | "New care"
  unmeasured    | "Unmeasured"
  rollout       | "Rollout"
}

// The rollout brush repaints each row that the stroke crosses, switching from usual to new care
// where it crosses. The others fill the block between the stroke's ends.
pub data Stroke { brush: Brush, from: Cell, to: Cell }

pub fn Stroke.applied_to(self, before: Design) -> Design {
  spec block = Block.between(@from, @to)
  claim result.has_clinics_of(before)
  claim every row, clinic in result.clinics {
    min(@from.line, @to.line) <= row <= max(@from.line, @to.line)
      or clinic.months == before.clinics[row].months
  }

  claim every row, clinic in result.clinics {
    every month, cell in clinic.months {
      was = before.clinics[row].months[month]
      is_inside = block.has(Cell { line: row, column: month })
      match @brush {
        :rollout => cell.is_measured or row < block.top or row > block.bottom
        _ if not is_inside => cell == was
        :usual => cell.is_measured and cell.care == :usual
        :new => cell.is_measured and cell.care == :new
        :unmeasured => not cell.is_measured and cell.care == was.care
      }
    }
  }

  before.repainted((row, month) => @painted(row, month, before.clinics[row].months[month]))
}

fn Stroke.painted(self, row: Size, month: Size, before: ClinicMonth) -> ClinicMonth {
  block = Block.between(@from, @to)
  is_reached = if @brush == :rollout {
    block.top <= row <= block.bottom
  } else {
    block.has(Cell { line: row, column: month })
  }

  if not is_reached { return before }
  match @brush {
    :usual => ClinicMonth { care: :usual }
    :new => ClinicMonth { care: :new }
    :unmeasured => before.unmeasured()
    :rollout => ClinicMonth { care: if month < @crossing(row) { :usual } else { :new } }
  }
}

// The month nearest to where the line between the stroke's ends crosses this row.
fn Stroke.crossing(self, row: Int) -> Int {
  rows = Int(@to.line) - @from.line
  if rows == 0 { return @to.column }
  months = Int(@to.column) - @from.column
  @from.column + (2 * months * (row - @from.line) + rows).floor_div(2 * rows)
}

// The harm would be for a gap in the measurements to set a clinic's effect back, or bring it on.
pub proof fn the_unmeasured_brush_keeps_every_count(before: Design, from: Cell, to: Cell) {
  claim keeps_every_count(before, Stroke { brush: :unmeasured, from, to }.applied_to(before))
}
