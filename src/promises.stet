// What `profile` claims of a report, in the caller's terms.
import ./derived { Derived }
import ./parameters { Parameter }
import ./report { End, Interval, Point, Report, have_parameters }

pub spec fn can_move(parameter: Parameter) -> Bool {
  not parameter.is_fixed and parameter.lower < parameter.upper
}

pub spec fn is_complete(report: Report, parameters: [Parameter], derived: [Derived]) -> Bool {
  report.parameters.size == parameters.size
    and report.intervals.size == parameters.size + derived.size
    and every interval in report.intervals {
      interval.curve.size > 0 and have_parameters(interval.curve, parameters.size)
    }
}

// Rule 4. Each curve passes through the best fit, at its interval's estimate.
pub spec fn is_centered(report: Report, interval: Interval) -> Bool {
  any point in interval.curve {
    identical(point.value, interval.estimate) and is_best_fit(report, point)
  }
}

// Rule 2. Only a bound can put an end anywhere but at the last point of its curve.
pub spec fn ends_with_curve(interval: Interval) -> Bool {
  interval.curve.size > 0
    and is_at(interval.lower, interval.curve[0])
    and is_at(interval.upper, interval.curve[interval.curve.size - 1])
}

spec fn is_at(end: End, point: Point) -> Bool {
  end.label is :bound or identical(end.reached, point.value)
}

// Rule 3, for a parameter.
pub spec fn has_true_bounds(interval: Interval, parameter: Parameter) -> Bool {
  (lower, upper) = (interval.lower, interval.upper)
  if not can_move(parameter) { return lower.label is :bound and upper.label is :bound }

  (lower.label is not :bound or (lower.reached == parameter.lower and lower.reached.is_finite()))
    and (upper.label is not :bound
      or (upper.reached == parameter.upper and upper.reached.is_finite()))
}

pub spec fn is_good(report: Report, point: Point) -> Bool {
  point.log_likelihood.is_finite()
    and report.log_likelihood - point.log_likelihood - report.required_drop < -report.tolerance
}

pub spec fn rules_out(interval: Interval, value: F64) -> Bool {
  (interval.lower.label is not :open(_) and value < interval.lower.reached)
    or (interval.upper.label is not :open(_) and value > interval.upper.reached)
}

// Rule 6. What can't move is left to rule 1.
pub spec fn admits(
  report: Report,
  parameters: [Parameter],
  derived: [Derived],
  values: [F64],
) -> Bool {
  if not (values.size == parameters.size
      and report.intervals.size == parameters.size + derived.size) {
    return false
  }

  every i, parameter in parameters {
    if can_move(parameter) { not rules_out(report.intervals[i], values[i]) }
  }
    and every k, quantity in derived {
      if parameters.any(parameter => can_move(parameter))
          and quantity.formula(values) returns value {
        not rules_out(report.intervals[parameters.size + k], value)
      }
    }
}

pub spec fn admits_good_fits(report: Report, parameters: [Parameter], derived: [Derived]) -> Bool {
  every interval in report.intervals {
    every point in interval.curve {
      if is_good(report, point) { admits(report, parameters, derived, point.parameters) }
    }
  }
}

// All of the above.
pub spec fn is_sound(report: Report, parameters: [Parameter], derived: [Derived]) -> Bool {
  is_complete(report, parameters, derived)
    and every interval in report.intervals {
      is_centered(report, interval) and ends_with_curve(interval)
    }
    and every i, parameter in parameters { has_true_bounds(report.intervals[i], parameter) }
    and admits_good_fits(report, parameters, derived)
}

pub spec fn is_best_fit(report: Report, point: Point) -> Bool {
  identical(point.parameters, report.parameters)
    and identical(point.log_likelihood, report.log_likelihood)
}

// Says that a score is neither better than the best fit's nor below the cutoff.
pub spec fn is_in_range(report: Report, score: F64) -> Bool {
  excess = report.log_likelihood - score - report.required_drop
  not (score > report.log_likelihood + report.tolerance)
    and (excess < -report.tolerance or excess <= report.tolerance)
}
