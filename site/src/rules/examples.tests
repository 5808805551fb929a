// Small plans from the owner's cases, for the tests of the rules and of the page.
import ./assumptions { Assumptions }
import ./design { Design, GroupSize }
import ./exposure { BuildUp }
import ./likeness { Likeness }
import ./plan { Plan }
import ./sketches { sketch }

const independent = Assumptions { outcome: :average, alike: Likeness { icc: 0.0 } }

// Only new care is measured, but the second clinic began it a month later.
pub fn late_start(build_up: BuildUp) -> Plan {
  Plan {
    design: sketch(["111", "u11"], sizes: [100, 100]),
    assumed: Assumptions { ..independent, build_up },
  }
}

// The first clinic goes back to usual care for a month.
pub fn interrupted() -> Plan {
  Plan {
    design: sketch(["1n1011", "000000"], sizes: [100, 100]),
    assumed: Assumptions { ..independent, difference: 3.0, build_up: 3 },
  }
}

// The gap between the clinics is wider once both have new care, which misleads a plain analysis.
pub fn misleading() -> Plan {
  Plan {
    design: sketch(["11111", "00111"], sizes: [1000, 1000]),
    assumed: Assumptions { outcome: :average, alike: Likeness { icc: 0.1 }, build_up: 5 },
  }
}

// Clinics of one size, where the people are independent and the difference is 0.3 of their SD.
pub fn parallel(rows: [Str], size: GroupSize) -> Plan {
  Plan {
    design: sketch(rows, sizes: List.filled(rows.size, size)),
    assumed: Assumptions { ..independent, difference: 3.0 },
  }
}

pub fn wedge_of_six() -> Design {
  rows = ["0111111", "0011111", "0001111", "0000111", "0000011", "0000001"]
  sketch(rows, sizes: [35, 25, 40, 30, 30, 45])
}

// Nine clinics make a wedge, and a tenth is measured only in a month of its own.
pub fn with_lone_clinic() -> Plan {
  rows = List.filled_by(9, row => "{"0".repeat(row + 1)}{"1".repeat(9 - row)}.") + ["..........1"]
  design = sketch(rows.map(row => row[..]), sizes: List.filled(10, 30))
  Plan { design, assumed: Assumptions {} }
}
