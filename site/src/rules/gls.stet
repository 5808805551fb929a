// Generalized least squares for the model
//
//     a clinic's average in a month = that month's effect + full effect × its fraction + error
//
// The *information* about the treatment effect is one over the variance of its estimate. With W for
// the inverse of the errors' covariance, Z for the month indicators and x for the fractions of the
// effect, it's x′Qx, where Q = W − WZ(Z′WZ)⁻¹Z′W. Clinics are independent, so W has a block for
// each, and no matrix here is larger than the number of months.
import ./design { Clinic }
import ./exposure { BuildUp, fraction_of_effect }
import ./likeness { Likeness }
import ./matrix { Factor, Matrix, dot }

// One clinic as the model sees it. It has an entry for each measured month and for no other, which
// is why an unmeasured cell can't add any data.
pub type Series {
  pub readonly clinic: Int,
  pub readonly months: List<Size>,
  treatment: List<F64>,
  precision: Matrix,
}

pub fn Series.of(clinic: Clinic, alike: Likeness, build_up: BuildUp) -> Series {
  claim every month in result.months { clinic.measures(month) }
  claim every month, cell in clinic.months { not cell.is_measured or result.months.has(month) }

  // No month is given twice, and each is given with its own fraction of the effect.
  claim every at in 1..result.months.size { result.months[at - 1] < result.months[at] }
  claim result.months.size == clinic.months.count(cell => cell.is_measured)
  claim result.clinic == clinic.id and result.treatment.size == result.months.size
  claim every at, month in result.months {
    identical(result.treatment[at], fraction_of_effect(clinic, month, build_up))
  }

  // With no build-up, that goes by the month's own care, and so by no unmeasured month's.
  claim if build_up == 1 {
    every at, month in result.months {
      result.treatment[at] == if clinic.months[month].care == :new { 1.0 } else { 0.0 }
    }
  }

  var months = List<Size>()
  for month, cell in clinic.months {
    if cell.is_measured { months.push(month) }
  }

  treatment = months.map(month => fraction_of_effect(clinic, month, build_up))
  covariance = Matrix.filled_by(
    months.size,
    (row, column) => alike.covariance(clinic.size, months[row], months[column]),
  )
  Series { clinic: clinic.id, months, treatment, precision: covariance.factor().inverse() }
}

// What fitting the month effects alone finds.
type Calendar {
  // How many clinics are measured in each month.
  clinic_counts: List<Int>,
  // The precision of the month effects, Z′WZ.
  precision: Factor,
  // The month effects that best imitate the treatment, (Z′WZ)⁻¹Z′Wx.
  imitation: List<F64>,
}

fn Calendar.fit(study: [Series]) -> Calendar {
  span = study.filter_map(series => series.months.last().map(month => month + 1)).max() else 0
  var clinic_counts = List.filled(span, 0)
  var precision = Matrix.filled_by(span, (_, _) => 0.0)
  var weighted_treatment = List.filled(span, 0.0)
  for series in study {
    for row, month in series.months {
      weights = series.precision.row(row)
      clinic_counts[month] += 1
      weighted_treatment[month] += dot(weights, series.treatment)
      for column, other in series.months { precision.add_at(month, other, weights[column]) }
    }
  }

  // A month that nobody measures has no effect to fit. A 1 in its empty row lets the matrix be
  // factored, and touches no other month.
  for month, count in clinic_counts {
    if count == 0 { precision.add_at(month, month, 1.0) }
  }

  factor = precision.factor()
  Calendar { clinic_counts, imitation: factor.solve(weighted_treatment), precision: factor }
}

// The part of a clinic's treatment that the calendar can't imitate.
fn Calendar.residuals(self, series: Series) -> List<F64> {
  List.filled_by(series.months.size, at => series.treatment[at] - @imitation[series.months[at]])
}

// The clinic's term of x′Qx. It's a sum of weighted squares, so nothing large cancels.
fn Calendar.information_in(self, series: Series) -> F64 {
  residuals = @residuals(series)
  dot(residuals, series.precision.times(residuals))
}

// Leaving out measurement k costs (Qx)ₖ² / Qₖₖ of information, so no cell needs a fit of its own.
fn Calendar.losses_in(self, series: Series) -> List<F64> {
  scores = series.precision.times(@residuals(series))
  var by_month = List.filled(@clinic_counts.size, 0.0)
  List.filled_by(series.months.size, at => {
    // A month's only measurement is used up on that month's effect, and the formula gives 0 / 0.
    if @clinic_counts[series.months[at]] == 1 { return 0.0 }
    weights = series.precision.row(at)
    for column, month in series.months { by_month[month] = weights[column] }
    scores[at] * scores[at] / (weights[at] - @precision.inverse_form(by_month))
  })
}

// `losses` has the information that would go with each of the series' measurements, if that one
// alone were left out.
pub data Fit { information: F64, losses: List<List<F64>> }

// This means something only if the treatment can be separated from the calendar.
pub fn fit(study: [Series]) -> Fit {
  calendar = Calendar.fit(study)
  var information = 0.0
  for series in study { information += calendar.information_in(series) }
  Fit { information, losses: study.map(series => calendar.losses_in(series)) }
}

// Returns x′Qy, for two treatments x and y of the same measurements. If x is fitted where the truth
// is y, the estimate averages x′Qy / x′Qx of the true effect.
pub fn overlap(first: [Series], second: [Series]) -> F64 {
  (first_calendar, second_calendar) = (Calendar.fit(first), Calendar.fit(second))
  var total = 0.0
  for row, series in first {
    weighted = series.precision.times(second_calendar.residuals(second[row]))
    total += dot(first_calendar.residuals(series), weighted)
  }

  total
}
