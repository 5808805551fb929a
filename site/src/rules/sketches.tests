// Tests draw a design as rows of text, with 0 for usual care, 1 for new care and . for unmeasured.
import ./design { Care, Clinic, Design, GroupSize }

pub fn sketch(rows: [Str], sizes: [GroupSize] = []) -> Design {
  clinics = List.filled_by(rows.size, row => Clinic {
    months: rows[row].bytes.map(care_of),
    size: sizes.get(row) else 10,
    name: "Clinic {row + 1}",
    id: row + 1,
  })

  Design.of(clinics) else panic("the sketch isn't a grid")
}

table care_of(mark: u8) -> Care {
  '0'  => :usual
  '1'  => :new
  else => :unmeasured
}

table mark_of(care: Care) -> Str {
  :usual      => "0"
  :new        => "1"
  :unmeasured => "."
}

pub fn rows_of(drawn: Design) -> List<Text> {
  drawn.clinics.map(clinic => clinic.months.map(mark_of).join(""))
}
