// A design says which care each clinic gives in each month, and how many people it measures.

// These limits keep the grid readable, and the estimate quick enough to follow a brush.
pub const max_clinics = 40
pub const max_months = 36
pub const max_group_size = 10_000

pub type MonthCount = Int where 1 <= it <= max_months
pub type GroupSize = Int where 1 <= it <= max_group_size

pub table Care | label: Str {
  usual        | "Usual care"
  new          | "New care"
  unmeasured   | "Unmeasured"
}

// `size` is the number of people who are measured in each of the clinic's measured months.
pub data Clinic { months: List<Care>, size: GroupSize, name: Text, id: Int }

pub fn Clinic.gives(self, care: Care, month: Int) -> Bool {
  claim result == (0 <= month < @months.size and @months[month] == care)

  @months.get(month) == care
}

pub fn Clinic.is_measured(self) -> Bool { @months.any(care => care != :unmeasured) }

pub type Design { pub readonly month_count: MonthCount, pub readonly clinics: List<Clinic> }
  claim is_grid(@month_count, @clinics)

// Every clinic has a cell for every month, and an id of its own.
fn is_grid(month_count: Int, clinics: [Clinic]) -> Bool {
  1 <= clinics.size <= max_clinics
    and clinics.all(clinic => clinic.months.size == month_count)
    and have_own_ids(clinics)
}

pub fn have_own_ids(clinics: [Clinic]) -> Bool {
  every later in 0..clinics.size {
    every earlier in 0..later { clinics[earlier].id != clinics[later].id }
  }
}

pub fn Design.of(take clinics: List<Clinic>) -> Design? {
  claim if result is some(design) { design.clinics == clinics }

  month_count = try MonthCount.of((try clinics.first()).months.size)
  if not is_grid(month_count, clinics) { return none }
  Design { month_count, clinics }
}

// The same clinics, with each cell set to what `paint` gives for its row and month.
pub fn Design.repainted(self, paint: fn(Size, Size) -> Care) -> Design {
  clinics = List.filled_by(@clinics.size, row => Clinic {
    ..@clinics[row],
    months: List.filled_by(@month_count, month => paint(row, month)),
  })

  Design { month_count: @month_count, clinics }
}
