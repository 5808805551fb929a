// Tests draw a design as rows of text, with 0 for usual care and 1 for new care. An unmeasured cell
// is u or n by its care, or . where that doesn't matter.
import ./design { Clinic, ClinicMonth, Design, GroupSize }

pub fn sketch(rows: [Str], sizes: [GroupSize] = []) -> Design {
  clinics = List.filled_by(rows.size, row => Clinic {
    months: rows[row].bytes.map(cell_of),
    size: sizes.get(row) else 10,
    name: "Clinic {row + 1}",
    id: row + 1,
  })

  Design.of(clinics) else panic("the sketch isn't a grid")
}

fn cell_of(mark: u8) -> ClinicMonth {
  ClinicMonth {
    care: if mark is '1' | 'n' { :new } else { :usual },
    is_measured: mark is '0' | '1',
  }
}

fn mark_of(cell: ClinicMonth) -> Str {
  match cell.care {
    :usual => if cell.is_measured { "0" } else { "u" }
    :new => if cell.is_measured { "1" } else { "n" }
  }
}

pub fn marks_of(drawn: Design) -> List<Text> {
  drawn.clinics.map(clinic => clinic.months.map(mark_of).join(""))
}

// The rows with . for every unmeasured cell.
pub fn rows_of(drawn: Design) -> List<Text> { marks_of(drawn).map(marks => dotted(marks)) }

pub fn dotted(marks: Str) -> Text { marks.replace("u", ".").replace("n", ".") }
