// What the statistician expects of the outcome, and how she'll test it.
import json { Json }
import ./exposure { BuildUp }
import ./likeness { Likeness }

pub const min_percent = 0.1
pub const max_percent = 99.9
pub const min_amount = 0.001
pub const max_amount = 1e6

pub type Percent = F64 where min_percent <= it <= max_percent
pub type Amount = F64 where min_amount <= it <= max_amount

pub table Outcome | label: Str {
  rate            | "A yes-or-no rate"
  average         | "An average"
}

// What the estimate is compared with, once it's divided by its standard error.
pub table Distribution | label: Str {
  normal               | "Normal approximation"
  student_t            | "t test"
}

// `z` is the normal quantile that a two-sided test at this level has to pass.
pub table Significance | percent: Int | z: F64 {
  ten_percent          | 10           | 1.6448536269514722
  five_percent         | 5            | 1.959963984540054
  one_percent          | 1            | 2.5758293035489004
}

// `z` is the normal quantile of the power that's wanted.
pub table Target | percent: Int | z: F64 {
  eighty         | 80           | 0.8416212335729143
  eighty_five    | 85           | 1.0364333894937898
  ninety         | 90           | 1.2815515655446004
  ninety_five    | 95           | 1.6448536269514722
}

pub fn Target.power(self) -> F64 { F64(@percent) / 100.0 }

pub fn Target.is_met_by(self, chance: F64) -> Bool {
  claim result == (chance >= F64(@percent) / 100.0)

  chance >= @power()
}

// The numbers for both kinds of outcome are kept, so that trying the other kind loses nothing.
pub data Assumptions is Json {
  outcome: Outcome = :rate,
  usual_rate: Percent = 30.0,
  new_rate: Percent = 39.0,
  difference: Amount = 2.0,
  deviation: Amount = 10.0,
  build_up: BuildUp = 1,
  alike: Likeness = Likeness { icc: 0.05, fading: :gradual, carryover: 0.95 },
  distribution: Distribution = :normal,
  significance: Significance = :five_percent,
  target: Target = :eighty,
}

// The size of the full improvement, in the outcome's units, which for a rate are percentage points.
pub fn Assumptions.improvement(self) -> F64 {
  match @outcome {
    :rate => (@new_rate - @usual_rate).abs()
    :average => @difference
  }
}

// A rate can improve by falling, as one of infections does.
pub fn Assumptions.direction(self) -> F64 {
  if @new_rate < @usual_rate { -1.0 } else { 1.0 }
}

// The largest improvement there could be. A rate has to stop at 0% or 100%.
pub fn Assumptions.room(self) -> F64 {
  if @outcome == :average { return F64.infinity() }
  if @direction() < 0.0 { @usual_rate } else { 100.0 - @usual_rate }
}

// One person's standard deviation, if the improvement were this large. For a rate, it comes from
// the mean of the variances under the two kinds of care.
pub fn Assumptions.deviation_at(self, improvement: F64) -> F64 {
  if @outcome == :average { return @deviation }
  improved = @usual_rate + @direction() * improvement
  ((rate_variance(@usual_rate) + rate_variance(improved)) / 2.0).sqrt()
}

pub fn rate_variance(percent: F64) -> F64 { percent * (100.0 - percent) }
