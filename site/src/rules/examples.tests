// Small plans from the owner's cases, for the tests of the rules and of the page.
import ./assumptions { Assumptions }
import ./design { GroupSize }
import ./exposure { BuildUp }
import ./likeness { Likeness }
import ./plan { Plan }
import ./sketches { sketch }

const independent = Assumptions { outcome: :average, alike: Likeness { icc: 0.0 } }

// Only new care is measured, but the second clinic began it a month later.
pub fn late_start(build_up: BuildUp) -> Plan {
  Plan {
    design: sketch(["111", "u11"], sizes: [100, 100]),
    assumed: Assumptions { ..independent, build_up },
  }
}

// The first clinic goes back to usual care for a month.
pub fn interrupted() -> Plan {
  Plan {
    design: sketch(["1n1011", "000000"], sizes: [100, 100]),
    assumed: Assumptions { ..independent, difference: 3.0, build_up: 3 },
  }
}

// The gap between the clinics is wider once both have new care, which misleads a plain analysis.
pub fn misleading() -> Plan {
  Plan {
    design: sketch(["11111", "00111"], sizes: [1000, 1000]),
    assumed: Assumptions { outcome: :average, alike: Likeness { icc: 0.1 }, build_up: 5 },
  }
}

// Clinics of one size, where the people are independent and the difference is 0.3 of their SD.
pub fn parallel(rows: [Str], size: GroupSize) -> Plan {
  Plan {
    design: sketch(rows, sizes: List.filled(rows.size, size)),
    assumed: Assumptions { ..independent, difference: 3.0 },
  }
}
