// What one stroke of a brush does to a design.
import extra/data_table/cells { Block, Cell }
import ./design { Care, Design }

pub table Brush | label: Str   | care: Care? {
  usual         | "Usual care" | :usual
  new           | "New care"   | :new
  unmeasured    | "Unmeasured" | :unmeasured
  rollout       | "Rollout"    | none
}

// A brush that has a care fills the block between the stroke's ends. The rollout brush repaints
// each row that the stroke crosses, switching from usual to new care where it crosses.
pub data Stroke { brush: Brush, from: Cell, to: Cell }

pub fn Stroke.applied_to(self, before: Design) -> Design {
  spec block = Block.between(@from, @to)
  claim result.has_clinics_of(before)
  claim every row, clinic in result.clinics {
    min(@from.line, @to.line) <= row <= max(@from.line, @to.line)
      or clinic.months == before.clinics[row].months
  }

  claim every row, clinic in result.clinics {
    every month, care in clinic.months {
      if @brush.care is some(painted) {
        care
          == if block.has(Cell { line: row, column: month }) {
            painted
          } else {
            before.clinics[row].months[month]
          }
      }
    }
  }

  before.repainted((row, month) => @care_at(row, month) else before.clinics[row].months[month])
}

// Returns none for a cell that the stroke leaves alone.
fn Stroke.care_at(self, row: Size, month: Size) -> Care? {
  block = Block.between(@from, @to)
  if @brush.care is some(care) {
    return if block.has(Cell { line: row, column: month }) { care } else { none }
  }

  if row < block.top or row > block.bottom { return none }
  if month < @crossing(row) { :usual } else { :new }
}

// The month nearest to where the line between the stroke's ends crosses this row.
fn Stroke.crossing(self, row: Int) -> Int {
  rows = Int(@to.line) - @from.line
  if rows == 0 { return @to.column }
  months = Int(@to.column) - @from.column
  @from.column + (2 * months * (row - @from.line) + rows).floor_div(2 * rows)
}
