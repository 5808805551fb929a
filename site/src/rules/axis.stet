// An axis that runs from 0 to a round number.

pub data Axis { step: F64, step_count: Int }

// The shortest axis that reaches `largest` in at most five steps of 1, 2 or 5 times a power of ten.
pub fn Axis.reaching(largest: F64) -> Axis {
  require largest > 0.0

  // The hair that's taken off keeps rounding from adding a step to an exact fit.
  reach = largest * (1.0 - 1e-9)
  unit = 10.0.pow((reach / 5.0).log10().floor())
  step = unit * ([1.0, 2.0, 5.0].first_where(multiple => 5.0 * multiple * unit >= reach) else 10.0)
  Axis { step, step_count: (reach / step).ceil().to_int_clamped(1, 5) }
}

pub fn Axis.end(self) -> F64 { @step * F64(@step_count) }

pub fn Axis.ticks(self) -> List<F64> {
  List.filled_by(@step_count + 1, at => (@step * F64(at)).round_to(9))
}

expect Axis.reaching(130.0).ticks() == [0.0, 50.0, 100.0, 150.0]
expect Axis.reaching(18.0).ticks() == [0.0, 5.0, 10.0, 15.0, 20.0]
expect Axis.reaching(0.3).ticks() == [0.0, 0.1, 0.2, 0.3]
expect Axis.reaching(5.0).ticks() == [0.0, 1.0, 2.0, 3.0, 4.0, 5.0]
