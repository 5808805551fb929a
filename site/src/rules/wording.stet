// How figures and findings are put into words.
import ./assumptions { Assumptions, Target }
import ./counting { enough_clinics }
import ./evidence { Evidence }
import ./exposure { BuildUp }
import ./ignoring { Finding }
import ./power
import ./separation { Obstacle }

// A chance is never rounded up to a certainty, or to a target that it misses.
pub fn chance(power: F64, target: Target) -> Text {
  if power > 0.999 { return ">99.9%" }
  "{percent_to_show(power, target).to_fixed(1)}%"
}

fn percent_to_show(power: F64, target: Target) -> F64 {
  spec goal = F64(target.percent)

  // A miss stays too far below the target to round to it.
  claim if power < goal / 100.0 { result < goal - 0.09 }

  // Any other chance is left as it is.
  claim if 0.0 <= power <= 1.0 and (power >= goal / 100.0 or power * 100.0 <= goal - 0.1) {
    result == power * 100.0
  }

  ceiling = if target.is_met_by(power) { 100.0 } else { F64(target.percent) - 0.1 }
  min(power * 100.0, ceiling)
}

// The words that have to go with a power for this many clinics. One clinic has no power.
pub fn caveat(assumed: Assumptions, clinic_count: Int) -> Text? {
  claim (result is not none) == (assumed.distribution == :normal and 2 <= clinic_count <= 9)

  if assumed.distribution == :normal and 1 < clinic_count < enough_clinics {
    "optimistic with only {clinic_count} clinics"
  } else {
    none
  }
}

pub fn freedom(evidence: Evidence) -> Text {
  "{power.freedom(evidence).with_noun("degree", "degrees")} of freedom"
}

// A cell's share as a percentage, short enough to fit in the cell.
pub fn share(part: F64) -> Text {
  if part >= 0.0995 { (part * 100.0).to_fixed(0) } else { (part * 100.0).to_fixed(1) }
}

// A number to three significant digits, whatever the outcome's scale.
pub fn figure(number: F64) -> Text {
  if number == 0.0 { return "0" }
  number.to_fixed(places_for(number))
}

fn places_for(number: F64) -> Int { (2.0 - number.abs().log10().floor()).to_int_clamped(0, 12) }

// An amount in the outcome's units.
pub fn amount(number: F64, assumed: Assumptions) -> Text {
  if assumed.outcome == :rate { "{figure(number)} points" } else { figure(number) }
}

// It's rounded up, since anything smaller would miss the target.
pub fn smallest_detectable(assumed: Assumptions, evidence: Evidence) -> Text {
  least = power.smallest_detectable(assumed, evidence) else return "None"
  scale = 10.0.powi(places_for(least))
  amount((least * scale).ceil() / scale, assumed)
}

pub fn improvement(assumed: Assumptions) -> Text {
  if assumed.outcome == :average {
    return "a difference of {assumed.difference} (SD {assumed.deviation})"
  }

  movement = if assumed.direction() < 0.0 { "a fall" } else { "a rise" }
  "{movement} from {assumed.usual_rate}% to {assumed.new_rate}%"
}

pub fn if_ignored(assumed: Assumptions, finding: Finding?) -> Text {
  subject = "An analysis that ignores the build-up"
  found = finding else return "{subject} has no estimate, as no month measures both kinds of care."
  average = found.part * assumed.improvement()
  direction = if average < 0.0 { " in the wrong direction" } else { "" }
  percent = chance(power.chance_with_part(assumed, found.evidence, found.part), assumed.target)
  "{subject} would find {amount(average.abs(), assumed)}{direction} on average, with {percent} power."
}

// Says how far a cell's effect has got, or returns none if it has no effect or all of it.
pub fn building_up(months_of_new_care: Int, build_up: BuildUp) -> Text? {
  if 0 < months_of_new_care < build_up { "month {months_of_new_care} of {build_up}" } else { none }
}

pub table advice(obstacle: Obstacle, build_up: BuildUp) -> Str {
  :nothing_measured | _ => "Nothing is measured. Paint usual care and new care in the same month."
  :no_usual_care    | 1 => "Nobody is measured under usual care. Paint some in a month that has new care."
  :no_usual_care    | _ => "No month measures different fractions of the effect. Paint usual care, or stagger the starts."
  :no_new_care      | _ => "Nobody is measured under new care. Paint some in a month that has usual care."
  :tied_to_calendar | 1 => "No month has both kinds of care. Have some clinics switch earlier than others."
  :tied_to_calendar | _ => "No month measures different fractions of the effect. Have some clinics switch earlier."
}

expect chance(0.87654, :eighty) == "87.7%"
expect chance(0.79996, :eighty) == "79.9%"
expect chance(0.8, :eighty) == "80.0%"
expect chance(0.99996, :eighty) == ">99.9%"
expect [0.0, 0.0234, 0.0996, 1.0].map(share) == ["0.0", "2.3", "10", "100"]
expect [0.0, 0.012345, 2.5, 1234.6].map(figure) == ["0", "0.0123", "2.50", "1235"]

expect [0, 1, 2, 3, 4].map(months => building_up(months, 3) else "")
  == ["", "month 1 of 3", "month 2 of 3", "", ""]
