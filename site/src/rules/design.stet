// A design says which care each clinic gives in each month, and how many people it measures.
import json { Json }

// These limits keep the grid readable, and the estimate quick enough to follow a brush.
pub const max_clinics = 40
pub const max_months = 36
pub const max_group_size = 10_000

pub type ClinicCount = Int where 1 <= it <= max_clinics
pub type MonthCount = Int where 1 <= it <= max_months
pub type GroupSize = Int where 1 <= it <= max_group_size

pub table Care | label: Str {
  usual        | "Usual care"
  new          | "New care"
}

// One cell of the grid. Its care goes on whether or not anybody measures it.
pub data ClinicMonth { care: Care, is_measured: Bool = true }

pub fn ClinicMonth.unmeasured(self) -> ClinicMonth {
  ClinicMonth { care: @care, is_measured: false }
}

// `size` is the number of people who are measured in each of the clinic's measured months.
pub data Clinic { months: List<ClinicMonth>, size: GroupSize, name: Text, id: Int }

pub spec fn Clinic.measures(self, month: Int) -> Bool {
  0 <= month < @months.size and @months[month].is_measured
}

pub fn Clinic.is_measured_in(self, month: Int) -> Bool {
  claim result == @measures(month)

  @months.get(month) is some(cell) and cell.is_measured
}

pub fn Clinic.is_measured(self) -> Bool {
  claim result == any month in 0..@months.size { @measures(month) }

  @months.any(cell => cell.is_measured)
}

pub type Design { pub readonly month_count: MonthCount, pub readonly clinics: List<Clinic> }
  claim is_grid(@month_count, @clinics)

// Every clinic has a cell for every month, and an id of its own.
fn is_grid(month_count: Int, clinics: [Clinic]) -> Bool {
  1 <= clinics.size <= max_clinics
    and clinics.all(clinic => clinic.months.size == month_count)
    and have_own_ids(clinics)
}

pub fn have_own_ids(clinics: [Clinic]) -> Bool {
  every later in 0..clinics.size {
    every earlier in 0..later { clinics[earlier].id != clinics[later].id }
  }
}

pub fn Design.of(take clinics: List<Clinic>) -> Design? {
  claim if result is some(design) { design.clinics == clinics }

  // Refusing a sound grid would lose a saved plan.
  claim if clinics.first() is some(first) and 1 <= first.months.size <= max_months {
    (result is not none) == is_grid(first.months.size, clinics)
  }

  month_count = try MonthCount.of((try clinics.first()).months.size)
  if not is_grid(month_count, clinics) { return none }
  Design { month_count, clinics }
}

// The two differ at most in how their cells are painted.
pub spec fn Design.has_clinics_of(self, other: Design) -> Bool {
  @month_count == other.month_count
    and @clinics.size == other.clinics.size
    and every row, clinic in @clinics {
      clinic.id == other.clinics[row].id
        and clinic.name == other.clinics[row].name
        and clinic.size == other.clinics[row].size
    }
}

// The same clinics, with each cell set to what `paint` gives for its row and month.
pub fn Design.repainted(self, paint: fn(Size, Size) -> ClinicMonth) -> Design {
  claim result.has_clinics_of(self)

  clinics = List.filled_by(@clinics.size, row => Clinic {
    ..@clinics[row],
    months: List.filled_by(@month_count, month => paint(row, month)),
  })

  Design { month_count: @month_count, clinics }
}

// Months that are added go on as each clinic's last month does.
pub fn Design.set_month_count(edit self, count: MonthCount) {
  claim @month_count == count and @clinics.size == old @clinics.size
  claim every row, before in old @clinics {
    identical(@clinics[row], Clinic { ..before, months: @clinics[row].months })
      and every month in 0..min(count, before.months.size) {
        @clinics[row].months[month] == before.months[month]
      }
  }

  claim every row, before in old @clinics {
    every month in before.months.size..count {
      @clinics[row].months[month] == before.months[before.months.size - 1]
    }
  }

  last = @month_count - 1
  @clinics = @clinics.map(clinic => Clinic {
    ..clinic,
    months: List.filled_by(count, month => clinic.months[min(month, last)]),
  })

  @month_count = count
}

// Clinics are added or removed at the bottom. A new one starts as a copy of the one above it.
pub fn Design.set_clinic_count(edit self, count: ClinicCount) {
  claim @clinics.size == count and @month_count == old @month_count
  claim every row in 0..min(count, old @clinics.size) { @clinics[row] == (old @clinics)[row] }

  if count < @clinics.size { @clinics.truncate(count) }
  while @clinics.size < count {
    var id = @clinics.size + 1
    while @clinics.any(clinic => clinic.id == id) { id += 1 }
    @clinics.push(Clinic { ..@clinics[@clinics.size - 1], name: "Clinic {id}", id })
  }
}

// Which clinic is in each row, and how many months there are.
pub fn Design.shape(self) -> (List<Int>, MonthCount) {
  (@clinics.map(clinic => clinic.id), @month_count)
}

pub fn Design.row_of(self, id: Int) -> Size? { @clinics.find_where(clinic => clinic.id == id) }

// The last clinic stays.
pub fn Design.remove(edit self, id: Int) {
  claim every clinic in old @clinics { clinic.id == id or @clinics.has(clinic) }

  row = @row_of(id) else return
  if @clinics.size > 1 { @clinics.remove(row) }
}

pub fn Design.rename(edit self, id: Int, name: Str) {
  claim @clinics.size == old @clinics.size and every row, before in old @clinics {
    @clinics[row] == if before.id == id { Clinic { ..before, name } } else { before }
  }

  row = @row_of(id) else return
  @clinics[row].name = name
}

pub fn Design.resize(edit self, id: Int, size: GroupSize) {
  claim @clinics.size == old @clinics.size and every row, before in old @clinics {
    @clinics[row] == if before.id == id { Clinic { ..before, size } } else { before }
  }

  row = @row_of(id) else return
  @clinics[row].size = size
}

pub fn Design.resize_all(edit self, size: GroupSize) {
  claim @clinics.size == old @clinics.size
    and every row, before in old @clinics { @clinics[row] == Clinic { ..before, size } }

  @clinics = @clinics.map(clinic => Clinic { ..clinic, size })
}

// The size that every clinic has, if they all have the same one.
pub fn Design.common_size(self) -> GroupSize? {
  size = @clinics[0].size
  if @clinics.all(clinic => clinic.size == size) { size } else { none }
}

pub fn Design.move(edit self, id: Int, to: Size) {
  claim is_permutation(@clinics, old @clinics)

  from = @row_of(id) else return
  moved = @clinics.remove(from)
  @clinics.insert(min(to, @clinics.size), moved)
}

// A clinic as it's saved, with its months as text such as "00n11", which keeps a link short.
pub data SavedClinic is Json { id: Int, name: Text, size: GroupSize, months: Text }

fn mark_of(cell: ClinicMonth) -> u8 {
  claim every care_before: Care { cell_of(result, care_before) == cell }

  match cell.care {
    :usual => if cell.is_measured { '0' } else { 'u' }
    :new => if cell.is_measured { '1' } else { 'n' }
  }
}

fn cell_of(mark: u8, care_before: Care) -> ClinicMonth? {
  match mark {
    '0' => ClinicMonth { care: :usual }
    '1' => ClinicMonth { care: :new }
    'u' => ClinicMonth { care: :usual, is_measured: false }
    'n' => ClinicMonth { care: :new, is_measured: false }

    // This was written before unmeasured cells had a care.
    '.' => ClinicMonth { care: care_before, is_measured: false }
    else => none
  }
}

pub Design is StandIn {
  fn stand_in(self) -> List<SavedClinic> {
    @clinics.map(clinic => SavedClinic {
      id: clinic.id,
      name: clinic.name,
      size: clinic.size,
      months: clinic.months.map(mark_of).utf8_lossy(),
    })
  }

  fn from_stand_in(take saved: List<SavedClinic>) -> Design? {
    var clinics = List<Clinic>()
    for row in saved {
      var months = List<ClinicMonth>()
      for mark in row.months.bytes {
        months.push(try cell_of(mark, months.last()?.care else :usual))
      }

      clinics.push(Clinic { months, size: row.size, name: row.name, id: row.id })
    }

    Design.of(clinics)
  }
}
