// Makes one report of two runs of the same search.
//
// Neither run has seen what the other found, so each interval is checked against both before one is
// chosen. Mending a limit would take calls of the model, so one that fails is left unfinished.
import ./derived { Derived }
import ./parameters { Parameter, ranges_of }
import ./peak { Peak }
import ./problem { Problem }
import ./report { End, Interval, Point, Reason, Report }

pub fn join(earlier: Report, later: Report, parameters: [Parameter], derived: [Derived]) -> Report
    fails Problem {
  if not (earlier.required_drop == later.required_drop
      and is_for(earlier, parameters, derived)
      and is_for(later, parameters, derived)) {
    fail Problem.different_searches
  }

  // Rule 4. `base` has the best fit, which the later run may not have started from.
  var base = if later.log_likelihood < earlier.log_likelihood - later.tolerance {
    Report { ..earlier, tolerance: later.tolerance }
  } else {
    later
  }

  if not is_stale(earlier, base) { base.peaks += peaks_new_to(base, earlier.peaks) }
  good_fits = good_fits_of(earlier, base) + good_fits_of(later, base)
  intervals = List.filled_by(
    base.intervals.size,
    index => choose(
      carry_over(earlier, index, base, parameters, derived, good_fits),
      carry_over(later, index, base, parameters, derived, good_fits),
    ),
  )

  Report {
    ..base,
    is_improved: earlier.is_improved or later.is_improved,
    restarts: total(earlier.restarts, later.restarts),
    intervals,
    calls: total(earlier.calls, later.calls),
    is_cut_short: intervals.any(is_out_of_calls),
  }
}

// Returns true if a report has these quantities, in this order.
fn is_for(report: Report, parameters: [Parameter], derived: [Derived]) -> Bool {
  names = parameters.map(parameter => parameter.name) + derived.map(quantity => quantity.name)
  report.intervals.map(interval => interval.name) == names
    and report.parameters.size == parameters.size
    and report.intervals.all(
      interval => interval.curve.all(point => point.parameters.size == parameters.size)
    )
    and report.peaks.all(peak => peak.has_size(parameters.size))
}

fn total(a: Int, b: Int) -> Int { a.checked_add(b) else panic("no search counts that high") }

// Returns true if a report was measured from a worse fit than `base`, whose fit the join keeps.
// Then nothing in it counts, just as when a search starts again.
fn is_stale(report: Report, base: Report) -> Bool {
  report.log_likelihood < base.log_likelihood - base.tolerance
}

// Returns the good fits among a report's curves and peaks.
fn good_fits_of(report: Report, base: Report) -> List<Point> {
  if is_stale(report, base) { return [] }

  tops = report.peaks.map(peak => Point {
    value: 0.0,
    log_likelihood: peak.log_likelihood,
    parameters: peak.parameters,
    is_settled: true,
  })

  (report.intervals.flat_map(interval => interval.curve) + tops).filter(
    point => is_above_cutoff(point, base)
  )
}

fn is_above_cutoff(point: Point, base: Report) -> Bool {
  base.log_likelihood - point.log_likelihood - base.required_drop < -base.tolerance
}

fn peaks_new_to(report: Report, peaks: [Peak]) -> List<Peak> {
  peaks.filter(peak => not report.peaks.any(known => known.is_same_as(peak)))
}

// Returns what still stands of a report's interval, measured from the best fit of `base`.
fn carry_over(
  report: Report,
  index: Size,
  base: Report,
  parameters: [Parameter],
  derived: [Derived],
  good_fits: [Point],
) -> Interval {
  interval = report.intervals[index]
  center = Point {
    value: value_at(index, derived, base.parameters),
    log_likelihood: base.log_likelihood,
    parameters: base.parameters,
    is_settled: true,
  }

  if is_stale(report, base) or center.value.is_nan() { return unfinished(interval, center) }

  var kept = copy interval
  admit(edit kept, good_fits.map(fit => Point {
    ..fit,
    value: value_at(index, derived, fit.parameters),
    is_settled: false,
  }))

  for peak in peaks_new_to(report, base.peaks) {
    values = peak.likely_values(ranges_of(parameters), fit => value_at(index, derived, fit))
    allow_for_peak(edit kept, values, report)
  }

  kept.estimate = center.value
  add_point(edit kept, center)
  kept
}

fn value_at(index: Size, derived: [Derived], values: [F64]) -> F64 {
  if index < values.size { values[index] } else { derived[index - values.size].formula(values) }
}

fn unfinished(interval: Interval, center: Point) -> Interval {
  reason: Reason = if interval.lower.label == :open(:not_asked) {
    :not_asked
  } else {
    :out_of_calls
  }

  end = End { label: :open(reason), reached: center.value }
  Interval { name: interval.name, estimate: center.value, lower: end, upper: end, curve: [center] }
}

// Two walks place the same jump or bound to well within this fraction of an interval's width.
const resolution = 1e-6

// Rule 6. Withdraws each limit that a good fit is past, unless that only places it more finely.
fn admit(edit interval: Interval, good_fits: [Point]) {
  (lower, upper) = (interval.lower.limit(), interval.upper.limit())
  margin = resolution * width_of(interval)
  for fit in good_fits {
    is_finer = (lower is some(limit) and limit - margin <= fit.value < limit)
      or (upper is some(limit) and limit < fit.value <= limit + margin)
    if is_finer { add_point(edit interval, fit) }
  }

  if interval.lower.limit() is some(limit) and good_fits.any(fit => fit.value < limit) {
    withdraw(edit interval.lower, interval.curve.first())
  }

  if interval.upper.limit() is some(limit) and good_fits.any(fit => fit.value > limit) {
    withdraw(edit interval.upper, interval.curve.last())
  }
}

// Rule 8. Withdraws each crossing that a lesser peak, where it takes these values, seems to fit
// past.
fn allow_for_peak(edit interval: Interval, values: [F64], report: Report) {
  // A peak on the ridge that a walk followed leads to the same crossing, give or take a little.
  margin = 1e-3 * width_of(interval)
  (first, last) = (interval.curve.first(), interval.curve.last())
  if is_smooth_crossing(interval.lower, first, report)
      and values.any(value => value < interval.lower.reached - margin) {
    withdraw(edit interval.lower, first)
  }

  if is_smooth_crossing(interval.upper, last, report)
      and values.any(value => value > interval.upper.reached + margin) {
    withdraw(edit interval.upper, last)
  }
}

// A peak's curvature takes no account of a penalty, so it says nothing of a crossing at a jump.
fn is_smooth_crossing(end: End, tip: Point?, report: Report) -> Bool {
  end.label == :crossing and tip is some(point) and not is_above_cutoff(point, report)
}

// Returns the distance between the limits, with the estimate in place of an open end. Beside an
// infinite estimate, the size of the one limit stands for that.
fn width_of(interval: Interval) -> F64 {
  lower = interval.lower.limit() else interval.estimate
  upper = interval.upper.limit() else interval.estimate
  if (upper - lower).is_finite() { upper - lower } else { min(lower.abs(), upper.abs()) }
}

// Only a bound may lie past the last point of its curve, so an open end goes back to that.
fn withdraw(edit end: End, tip: Point?) {
  end.label = :open(:out_of_calls)
  if tip is some(point) { end.reached = point.value }
}

// Puts a point on the curve, in place of any at the same value. An end that it's past moves to it.
fn add_point(edit interval: Interval, point: Point) {
  below = interval.curve.filter(other => other.value < point.value)
  above = interval.curve.filter(other => other.value > point.value)
  interval.curve = below + [point] + above
  if point.value < interval.lower.reached { interval.lower.reached = point.value }
  if point.value > interval.upper.reached { interval.upper.reached = point.value }
}

fn choose(earlier: Interval, later: Interval) -> Interval {
  if finished_ends(earlier) > finished_ends(later) { return earlier }

  var chosen = copy later
  if finished_ends(later) == 0 and is_out_of_calls(earlier) {
    chosen.lower.label = :open(:out_of_calls)
    chosen.upper.label = :open(:out_of_calls)
  }

  chosen
}

fn finished_ends(interval: Interval) -> Int {
  Int(is_finished(interval.lower)) + Int(is_finished(interval.upper))
}

fn is_finished(end: End) -> Bool { end.label is not :open(:not_asked | :out_of_calls) }

fn is_out_of_calls(interval: Interval) -> Bool {
  interval.lower.label == :open(:out_of_calls) or interval.upper.label == :open(:out_of_calls)
}
