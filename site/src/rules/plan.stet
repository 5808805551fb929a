// A plan is everything that the statistician has entered.
import ./assumptions { Assumptions }
import ./design { Care, Clinic, Design, GroupSize }

pub data Plan { design: Design, assumed: Assumptions }

const example_clinics: List<(Text, GroupSize)> = [
  ("Alder Road", 35), ("Birchwood", 25), ("Castle Hill", 40), ("Dockside", 30), ("Elm Park", 30),
  ("Fairview", 45), ("Glen Street", 20), ("Harbor", 35), ("Ivy Lane", 30), ("Juniper", 25),
  ("Kingsway", 40),
]

// The first visit shows a year-long study in which one more clinic adopts the new care each month.
pub fn example() -> Plan {
  clinics = List.filled_by(example_clinics.size, row => {
    (name, size) = example_clinics[row]
    months = List.filled_by(12, month => if month > row { Care.new } else { Care.usual })
    Clinic { months, size, name, id: row + 1 }
  })

  Plan { design: Design.of(clinics) else panic("the example is a grid"), assumed: Assumptions {} }
}
