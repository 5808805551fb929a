// The standard ways to lay out a study, for any number of clinics and months.
import ./design { Care, ClinicMonth, Design }

pub table Layout | label: Str               | description: Str {
  wedge          | "Stepped wedge"          | "Clinics switch in turn, and all are measured throughout."
  bedding_in     | "Wedge with bedding-in"  | "Each clinic's first month of new care isn't measured."
  staircase      | "Staircase"              | "Only the two months on each side of a switch are measured."
  waves          | "Three waves"            | "Clinics switch in three groups."
  baseline       | "Parallel with baseline" | "Half the clinics switch, a quarter of the way through."
  parallel       | "Parallel"               | "Half the clinics give new care from the start."
}

pub fn Layout.applied_to(self, before: Design) -> Design {
  claim result.has_clinics_of(before)

  before.repainted((row, month) => @cell_at(row, month, before.clinics.size, before.month_count))
}

fn Layout.cell_at(self, row: Int, month: Int, rows: Int, months: Int) -> ClinicMonth {
  // Switches are spread evenly over the months that follow the first.
  step = 1 + (2 * row + 1) * (months - 1) / (2 * rows)
  is_treated = row < rows.ceil_div(2)
  care: Care = match self {
    :wedge | :bedding_in | :staircase => switching(month, step)
    :waves => switching(month, ((3 * row / rows + 1) * months).ceil_div(4))
    :baseline => if is_treated { switching(month, months.ceil_div(4)) } else { :usual }
    :parallel => if is_treated { :new } else { :usual }
  }

  is_measured = match self {
    :bedding_in => month != step
    :staircase => step - 2 <= month < step + 2
    else => true
  }

  ClinicMonth { care, is_measured }
}

fn switching(month: Int, first_new_month: Int) -> Care {
  if month < first_new_month { :usual } else { :new }
}
