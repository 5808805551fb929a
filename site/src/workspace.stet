// The plan that's being worked on.
import ./rules/plan

var current = plan.example()

pub live design = @current.design
pub live assumed = @current.assumed
