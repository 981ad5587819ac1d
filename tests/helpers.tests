import likelihood { Derived, End, Interval, Label, Parameter, Reason, Report }
import math

// Half of the chi-squared distribution's 95% point, and its root in standard errors.
pub const drop = 1.920729410347062
pub const z = 1.959963984540054

pub fn free(name: Str, start: F64) -> Parameter { Parameter { name, start } }
pub fn positive(name: Str, start: F64) -> Parameter { Parameter { name, start, lower: 0.0 } }

// The log-likelihood of a standard normal error, less a constant.
pub fn bell(error: F64) -> F64 { -error * error / 2.0 }

pub fn normal_score(data: [F64], mean: F64, spread: F64) -> F64 {
  math.sum_of(data, x => bell((x - mean) / spread) - spread.ln())
}

// The log-likelihood of readings that scatter normally about a curve.
pub fn curve_score(xs: [F64], ys: [F64], spread: F64, curve: fn(F64) -> F64) -> F64 {
  math.sum_of_pairs(xs, ys, (x, y) => bell((y - curve(x)) / spread) - spread.ln())
}

// A meta-analysis, whose studies each have a finding and its variance.
pub fn pooled_score(studies: [(F64, F64)], mean: F64, between: F64) -> F64 {
  math.sum_of(studies, ((y, within)) => {
    spread = (within + between).sqrt()
    bell((y - mean) / spread) - spread.ln()
  })
}

// An end that's open for any other reason only shows that its walk gave up.
pub fn is_unbounded(end: End) -> Bool { end.label == :open(:out_of_reach) }

// Returns true if an end is a crossing within 0.5% of the limit, or unbounded if that's infinite.
pub fn ends_at(end: End, limit: F64) -> Bool {
  if not limit.is_finite() { return is_unbounded(end) }
  end.label == :crossing and end.reached.is_near(limit, 0.005 * limit.abs())
}

// Returns true if an end has this label, and is within 0.2% of the limit, or 1e-6 of a limit of 0.
pub fn is_at(end: End, label: Label, limit: F64) -> Bool {
  end.label == label
    and end.reached.is_near(limit, if limit == 0.0 { 1e-6 } else { 0.002 * limit.abs() })
}

pub fn crosses_at(interval: Interval, lower: F64, upper: F64) -> Bool {
  is_at(interval.lower, :crossing, lower) and is_at(interval.upper, :crossing, upper)
}

pub const no_limit = F64.infinity()

pub fn runs(interval: Interval, lower: F64, upper: F64) -> Bool {
  ends_at(interval.lower, lower) and ends_at(interval.upper, upper)
}

pub fn labels(interval: Interval) -> (Label, Label) { (interval.lower.label, interval.upper.label) }

pub fn is_left(interval: Interval, reason: Reason) -> Bool {
  labels(interval) == (:open(reason), :open(reason))
}

// Returns true if both ends are crossings, and right to a ten-thousandth of the interval's width.
pub fn spans(interval: Interval, lower: F64, upper: F64) -> Bool {
  margin = 1e-4 * (upper - lower)
  labels(interval) == (:crossing, :crossing)
    and interval.lower.reached.is_near(lower, margin)
    and interval.upper.reached.is_near(upper, margin)
}

// Returns where a profile that's known in closed form falls to the cutoff, by bisection.
pub fn solve(peak: F64, beyond: F64, curve: fn(F64) -> F64) -> F64 {
  var inside = peak, outside = beyond
  for _ in 0..200 {
    middle = (inside + outside) / 2.0
    if curve(middle) > curve(peak) - drop { inside = middle } else { outside = middle }
  }

  inside
}

// Checks what has to be true of any report on this model.
pub fn expect_sound(
  report: Report,
  parameters: [Parameter],
  model: fn([F64]) -> F64,
  derived: [Derived] = [],
) {
  expect report.log_likelihood == model(report.parameters)
  expect report.log_likelihood >= model(parameters.map(parameter => parameter.start))
  expect report.intervals.map(interval => interval.name)
    == parameters.map(parameter => parameter.name) + derived.map(quantity => quantity.name)
  for index, interval in report.intervals {
    estimate = quantities_at(report.parameters, derived)[index]

    // Only a quantity that wasn't asked for may have no estimate.
    if estimate.is_nan() {
      expect interval.estimate.is_nan() and is_left(interval, :not_asked)
      expect interval.curve.map(point => point.parameters) == [report.parameters]
      continue
    }

    expect interval.estimate == estimate
    expect interval.lower.reached <= interval.estimate <= interval.upper.reached
    expect interval.curve.any(point => point.parameters == report.parameters)
    expect interval.curve.size == 1 or interval.lower.label != :open(:not_asked)
    for (end, side) in [(interval.lower, -1.0), (interval.upper, 1.0)] {
      is_infinite_side = side * interval.estimate == no_limit
      if end.label is :open(:not_asked | :out_of_calls) and interval.curve.size == 1 {
        expect end.reached == interval.estimate
      } else {
        expect if is_infinite_side { is_unbounded(end) } else { end.reached.is_finite() }
      }
    }

    for at, point in interval.curve {
      quantities = quantities_at(point.parameters, derived)
      expect at == 0 or interval.curve[at - 1].value < point.value
      expect quantities[index] == point.value
      expect is_allowed(parameters, point.parameters)
      expect point.log_likelihood == model(point.parameters)
      fall = report.log_likelihood - point.log_likelihood
      expect -report.tolerance <= fall <= report.required_drop + report.tolerance

      // No interval rules out a fit that one of the curves shows to be good.
      if fall < report.required_drop - report.tolerance {
        for i, value in quantities { expect not rules_out(report.intervals[i], value) }
      }
    }
  }
}

// Returns the value of each quantity that has an interval.
fn quantities_at(values: [F64], derived: [Derived]) -> List<F64> {
  values + derived.map(quantity => quantity.formula(values))
}

// A formula that gives NaN has no value to rule out.
fn rules_out(interval: Interval, value: F64) -> Bool {
  value < (interval.lower.limit() else value) or value > (interval.upper.limit() else value)
}

pub fn is_allowed(parameters: [Parameter], values: [F64]) -> Bool {
  for index, parameter in parameters {
    value = values[index]
    if not (value.is_finite() and parameter.lower <= value <= parameter.upper) { return false }
    if parameter.is_fixed and value.bits() != parameter.start.bits() { return false }
  }

  values.size == parameters.size
}
