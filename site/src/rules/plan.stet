// A plan is everything that the statistician has entered.
import codec
import json { Json }
import ./assumptions { Assumptions }
import ./design { Clinic, ClinicMonth, Design, GroupSize }
import ./estimate { Estimate }

pub data Plan is Json { design: Design, assumed: Assumptions }

pub fn Plan.estimate(self) -> Estimate? {
  estimate.of(@design.clinics, @assumed.alike, @assumed.build_up)
}

// The whole plan, as text that's safe in a link.
pub fn Plan.code(self) -> Text { codec.base64_url(json.encode(self)) }

// Returns none if the code is damaged, or if what it holds breaks any of a plan's rules.
pub fn from_code(code: Str) -> Plan? {
  json.try_decode<Plan>(try (try codec.from_base64(code)).utf8())
}

const example_clinics: List<(Text, GroupSize)> = [
  ("Alder Road", 35), ("Birchwood", 25), ("Castle Hill", 40), ("Dockside", 30), ("Elm Park", 30),
  ("Fairview", 45), ("Glen Street", 20), ("Harbor", 35), ("Ivy Lane", 30), ("Juniper", 25),
  ("Kingsway", 40),
]

// The first visit shows a year-long study in which one more clinic adopts the new care each month.
pub fn example() -> Plan {
  clinics = List.filled_by(example_clinics.size, row => {
    (name, size) = example_clinics[row]
    months =
      List.filled_by(12, month => ClinicMonth { care: if month > row { :new } else { :usual } })
    Clinic { months, size, name, id: row + 1 }
  })

  Plan { design: Design.of(clinics) else panic("the example is a grid"), assumed: Assumptions {} }
}
