// Makes one report of two runs of the same search.
//
// Neither run has seen what the other found, so each interval is checked against both before one is
// chosen. Mending a limit would take calls of the model, so one that fails is left unfinished.
part joined

import ./derived { Derived }
import ./parameters { Parameter, ranges_of }
import ./peak { Peak }
import ./problem { Problem }
import ./promises { admits, admits_good_fits, is_centered, is_good, rules_out }
import ./report { End, Interval, Point, Reason, Report, have_parameters }
import ./vectors { have_size }

pub fn join(earlier: Report, later: Report, parameters: [Parameter], derived: [Derived]) -> Report
    fails Problem {
  claim fails
    == not (earlier.required_drop == later.required_drop
      and is_for(earlier, parameters, derived)
      and is_for(later, parameters, derived))
  claim if succeeds {
    result.calls == earlier.calls + later.calls
      and result.restarts == earlier.restarts + later.restarts
      and result.is_improved == (earlier.is_improved or later.is_improved)
      and result.is_cut_short == any interval in result.intervals {
        interval.lower.label is :open(:out_of_calls) or interval.upper.label is :open(:out_of_calls)
      }
  }

  // Rule 4.
  claim if succeeds {
    best = if later.log_likelihood < earlier.log_likelihood - later.tolerance {
      earlier
    } else {
      later
    }

    identical(result.parameters, best.parameters)
      and identical(result.log_likelihood, best.log_likelihood)
      and identical(result.tolerance, later.tolerance)
      and result.required_drop == later.required_drop
  }

  claim if succeeds {
    every interval in result.intervals { is_centered(result, interval) }
  }

  // Rule 6.
  claim if succeeds { admits_good_fits(result, parameters, derived) }

  // Rules 4 and 16.
  claim if succeeds {
    result.intervals.size == earlier.intervals.size == later.intervals.size
      and every i, interval in result.intervals {
        comes_from(interval, earlier, i, result) or comes_from(interval, later, i, result)
      }
  }

  if not (earlier.required_drop == later.required_drop
      and is_for(earlier, parameters, derived)
      and is_for(later, parameters, derived)) {
    fail Problem.different_searches
  }

  // Rule 4. `base` has the best fit, which the later run may not have started from.
  var base = if later.log_likelihood < earlier.log_likelihood - later.tolerance {
    Report { ..earlier, tolerance: later.tolerance }
  } else {
    later
  }

  if not is_stale(earlier, base) { base.peaks += peaks_new_to(base, earlier.peaks) }
  good_fits = good_fits_of(earlier, base) + good_fits_of(later, base)
  intervals = List.filled_by(
    base.intervals.size,
    index => choose(
      carry_over(earlier, index, base, parameters, derived, good_fits),
      carry_over(later, index, base, parameters, derived, good_fits),
    ),
  )

  spec before = base
  joined = Report {
    ..base,
    is_improved: earlier.is_improved or later.is_improved,
    restarts: total(earlier.restarts, later.restarts),
    intervals,
    calls: total(earlier.calls, later.calls),
    is_cut_short: intervals.any(is_out_of_calls),
  }

  proof all_stand(joined, before, parameters, derived, good_fits)
  joined
}

// Returns true if a report has these quantities, in this order.
fn is_for(report: Report, parameters: [Parameter], derived: [Derived]) -> Bool {
  claim if result { has_sizes(report, parameters, derived) }

  names = parameters.map(parameter => parameter.name) + derived.map(quantity => quantity.name)
  report.intervals.map(interval => interval.name) == names
    and report.parameters.size == parameters.size
    and report.intervals.all(
      interval => interval.curve.all(point => point.parameters.size == parameters.size)
    )
    and report.peaks.all(peak => peak.has_size(parameters.size))
}

fn total(a: Int, b: Int) -> Int { a.checked_add(b) else panic("no search counts that high") }

// Returns true if a report was measured from a worse fit than `base`, whose fit the join keeps.
// Then nothing in it counts, just as when a search starts again.
fn is_stale(report: Report, base: Report) -> Bool {
  report.log_likelihood < base.log_likelihood - base.tolerance
}

// Returns the good fits among a report's curves and peaks.
fn good_fits_of(report: Report, base: Report) -> List<Point> {
  proved require are_peaks_in(report.peaks, report.parameters.size)
  proved require every interval in report.intervals {
    have_parameters(interval.curve, report.parameters.size)
  }

  claim have_parameters(result, report.parameters.size)
  claim if not is_stale(report, base) {
    every interval in report.intervals { shows_only(interval.curve, result, base) }
  }

  if is_stale(report, base) { return [] }

  tops = report.peaks.map(peak => Point {
    value: 0.0,
    log_likelihood: peak.log_likelihood,
    parameters: peak.parameters,
    is_settled: true,
  })

  (report.intervals.flat_map(interval => interval.curve) + tops).filter(
    point => is_above_cutoff(point, base)
  )
}

fn is_above_cutoff(point: Point, base: Report) -> Bool {
  base.log_likelihood - point.log_likelihood - base.required_drop < -base.tolerance
}

fn peaks_new_to(report: Report, peaks: [Peak]) -> List<Peak> {
  proved require are_peaks_in(report.peaks, report.parameters.size)
    and are_peaks_in(peaks, report.parameters.size)
  claim are_peaks_in(result, report.parameters.size)

  peaks.filter(peak => not report.peaks.any(known => known.is_same_as(peak)))
}

// Returns what still stands of a report's interval, measured from the best fit of `base`.
fn carry_over(
  report: Report,
  index: Size,
  base: Report,
  parameters: [Parameter],
  derived: [Derived],
  good_fits: [Point],
) -> Interval {
  proved require has_sizes(report, parameters, derived) and index < report.intervals.size
  proved require base.parameters.size == parameters.size
    and are_peaks_in(base.peaks, parameters.size)
  proved require have_parameters(good_fits, parameters.size)
  proved require is_stale(report, base)
    or shows_only(report.intervals[index].curve, good_fits, base)
  claim stands(result, index, base, derived, good_fits) and comes_from(result, report, index, base)

  interval = report.intervals[index]
  center = Point {
    value: value_at(index, derived, base.parameters),
    log_likelihood: base.log_likelihood,
    parameters: base.parameters,
    is_settled: true,
  }

  if is_stale(report, base) or center.value.is_nan() { return unfinished(interval, center) }

  fits = with_values(good_fits, index, derived)
  peak_values = peaks_new_to(report, base.peaks).flat_map(peak => {
    peak.likely_values(ranges_of(parameters), fit => value_at(index, derived, fit))
  })

  var kept = copy interval
  admit(edit kept, fits)
  allow_for_peaks(edit kept, peak_values, report)
  kept.estimate = center.value
  add_point(edit kept, center)

  prove every fit in fits { is_among(fit.parameters, good_fits) }
  kept
}

// Returns the fits as points for the curve of the quantity at `index`.
fn with_values(fits: [Point], index: Size, derived: [Derived]) -> List<Point> {
  proved require every fit in fits { index < fit.parameters.size + derived.size }
  claim result.size == fits.size and every i, fit in fits {
    identical(result[i].parameters, fit.parameters)
      and value_at(index, derived, fit.parameters) returns _
      and identical(result[i].value, value_at(index, derived, fit.parameters))
  }

  fits.map(fit => Point {
    ..fit,
    value: value_at(index, derived, fit.parameters),
    is_settled: false,
  })
}

fn value_at(index: Size, derived: [Derived], values: [F64]) -> F64 {
  proved require index < values.size + derived.size

  if index < values.size { values[index] } else { derived[index - values.size].formula(values) }
}

fn unfinished(interval: Interval, center: Point) -> Interval {
  reason: Reason = if interval.lower.label == :open(:not_asked) {
    :not_asked
  } else {
    :out_of_calls
  }

  end = End { label: :open(reason), reached: center.value }
  Interval { name: interval.name, estimate: center.value, lower: end, upper: end, curve: [center] }
}

// Two walks place the same jump or bound to well within this fraction of an interval's width.
const resolution = 1e-6

// Rule 6. Withdraws each limit that a good fit is past, unless that only places it more finely.
fn admit(edit interval: Interval, good_fits: [Point]) {
  claim every fit in good_fits { not rules_out(interval, fit.value) }
  claim keeps_labels(interval, old interval) and is_no_narrower(interval, old interval)
  claim every point in interval.curve {
    any other in old interval.curve + good_fits { identical(point, other) }
  }

  (lower, upper) = (interval.lower.limit(), interval.upper.limit())
  margin = resolution * width_of(interval)
  for fit in good_fits {
    is_finer = (lower is some(limit) and limit - margin <= fit.value < limit)
      or (upper is some(limit) and limit < fit.value <= limit + margin)
    if is_finer { add_point(edit interval, fit) }
  }

  if interval.lower.limit() is some(limit) and good_fits.any(fit => fit.value < limit) {
    withdraw(edit interval.lower, interval.curve.first())
  }

  if interval.upper.limit() is some(limit) and good_fits.any(fit => fit.value > limit) {
    withdraw(edit interval.upper, interval.curve.last())
  }
}

// Rule 8. Withdraws each crossing that's short of a value that seems to fit on a lesser peak.
fn allow_for_peaks(edit interval: Interval, values: [F64], report: Report) {
  claim keeps_labels(interval, old interval) and is_no_narrower(interval, old interval)
  claim identical(interval.curve, old interval.curve)

  // A peak on the ridge that a walk followed leads to the same crossing, give or take a little.
  margin = 1e-3 * width_of(interval)
  if is_smooth_crossing(interval.lower, interval.curve.first(), report)
      and values.any(value => value < interval.lower.reached - margin) {
    withdraw(edit interval.lower, interval.curve.first())
  }

  if is_smooth_crossing(interval.upper, interval.curve.last(), report)
      and values.any(value => value > interval.upper.reached + margin) {
    withdraw(edit interval.upper, interval.curve.last())
  }
}

// A peak's curvature takes no account of a penalty, so it says nothing of a crossing at a jump.
fn is_smooth_crossing(end: End, tip: Point?, report: Report) -> Bool {
  end.label == :crossing and tip is some(point) and not is_above_cutoff(point, report)
}

// Returns the distance between the limits, with the estimate in place of an open end. Beside an
// infinite estimate, the size of the one limit stands for that.
fn width_of(interval: Interval) -> F64 {
  lower = interval.lower.limit() else interval.estimate
  upper = interval.upper.limit() else interval.estimate
  if (upper - lower).is_finite() { upper - lower } else { min(lower.abs(), upper.abs()) }
}

// Only a bound may lie past the last point of its curve, so an open end goes back to that.
fn withdraw(edit end: End, tip: Point?) {
  end.label = :open(:out_of_calls)
  if tip is some(point) { end.reached = point.value }
}

// Puts a point on the curve, in place of any at the same value. An end that it's past moves to it.
fn add_point(edit interval: Interval, point: Point) {
  claim keeps_labels(interval, old interval) and is_no_narrower(interval, old interval)
  claim not rules_out(interval, point.value)
    and any other in interval.curve { identical(other, point) }
  claim every kept in interval.curve {
    identical(kept, point) or any other in old interval.curve { identical(kept, other) }
  }

  below = interval.curve.filter(other => other.value < point.value)
  above = interval.curve.filter(other => other.value > point.value)
  interval.curve = below + [point] + above
  if point.value < interval.lower.reached { interval.lower.reached = point.value }
  if point.value > interval.upper.reached { interval.upper.reached = point.value }
}

fn choose(earlier: Interval, later: Interval) -> Interval {
  claim identical(result, earlier)
    or (keeps_labels(result, later) and identical(result, Interval {
      ..later,
      lower: End { ..later.lower, label: result.lower.label },
      upper: End { ..later.upper, label: result.upper.label },
    }))

  if finished_ends(earlier) > finished_ends(later) { return earlier }

  var chosen = copy later
  if finished_ends(later) == 0 and is_out_of_calls(earlier) {
    chosen.lower.label = :open(:out_of_calls)
    chosen.upper.label = :open(:out_of_calls)
  }

  chosen
}

fn finished_ends(interval: Interval) -> Int {
  Int(is_finished(interval.lower)) + Int(is_finished(interval.upper))
}

fn is_finished(end: End) -> Bool { end.label is not :open(:not_asked | :out_of_calls) }

fn is_out_of_calls(interval: Interval) -> Bool {
  interval.lower.label == :open(:out_of_calls) or interval.upper.label == :open(:out_of_calls)
}
