// Makes one report of two runs of the same search.
import ./derived { Derived }
import ./parameters { Parameter }
import ./problem { Problem }
import ./report { End, Interval, Point, Reason, Report }

pub fn join(
  earlier: Report,
  later: Report,
  parameters: [Parameter],
  derived: [Derived],
) -> Report fails Problem {
  if not (earlier.required_drop == later.required_drop
      and is_for(earlier, parameters, derived)
      and is_for(later, parameters, derived)) {
    fail Problem.different_searches
  }

  // Rule 4. The later run may not have started from the earlier one's best fit.
  best = if is_outdone(later, earlier, later.tolerance) { earlier } else { later }
  intervals = List.filled_by(best.intervals.size, i => {
    center = Point {
      value: best.intervals[i].estimate,
      log_likelihood: best.log_likelihood,
      parameters: best.parameters,
      is_settled: true,
    }

    choose(
      carry_over(earlier.intervals[i], center, is_outdone(earlier, best, later.tolerance)),
      carry_over(later.intervals[i], center, is_outdone(later, best, later.tolerance)),
    )
  })

  Report {
    ..later,
    parameters: best.parameters,
    log_likelihood: best.log_likelihood,
    is_improved: earlier.is_improved or later.is_improved,
    restarts: total(earlier.restarts, later.restarts),
    intervals,
    calls: total(earlier.calls, later.calls),
    is_cut_short: intervals.any(is_out_of_calls),
  }
}

// Returns true if a report has these quantities, in this order.
fn is_for(report: Report, parameters: [Parameter], derived: [Derived]) -> Bool {
  names = parameters.map(parameter => parameter.name) + derived.map(quantity => quantity.name)
  report.intervals.map(interval => interval.name) == names
    and report.parameters.size == parameters.size
}

fn total(a: Int, b: Int) -> Int { a.checked_add(b) else panic("no search counts that high") }

fn is_outdone(report: Report, other: Report, tolerance: F64) -> Bool {
  other.log_likelihood - report.log_likelihood > tolerance
}

// Returns what's left of an interval once it's measured from `center`, the joined report's best fit.
fn carry_over(interval: Interval, center: Point, is_stale: Bool) -> Interval {
  if is_stale or center.value.is_nan() {
    reason: Reason = if interval.lower.label == :open(:not_asked) { :not_asked } else { :out_of_calls }
    end = End { label: :open(reason), reached: center.value }
    return Interval { name: interval.name, estimate: center.value, lower: end, upper: end, curve: [center] }
  }

  var kept = copy interval
  kept.estimate = center.value
  add_point(edit kept, center)
  kept
}

// Puts a point on the curve, in place of any at the same value. An end that it's past moves to it.
fn add_point(edit interval: Interval, point: Point) {
  below = interval.curve.filter(other => other.value < point.value)
  above = interval.curve.filter(other => other.value > point.value)
  interval.curve = below + [point] + above
  if point.value < interval.lower.reached { interval.lower.reached = point.value }
  if point.value > interval.upper.reached { interval.upper.reached = point.value }
}

fn choose(earlier: Interval, later: Interval) -> Interval {
  if finished_ends(earlier) > finished_ends(later) { return earlier }

  var chosen = copy later
  if finished_ends(later) == 0 and is_out_of_calls(earlier) {
    chosen.lower.label = :open(:out_of_calls)
    chosen.upper.label = :open(:out_of_calls)
  }

  chosen
}

fn finished_ends(interval: Interval) -> Int {
  Int(is_finished(interval.lower)) + Int(is_finished(interval.upper))
}

fn is_finished(end: End) -> Bool { end.label is not :open(:not_asked | :out_of_calls) }

fn is_out_of_calls(interval: Interval) -> Bool {
  interval.lower.label == :open(:out_of_calls) or interval.upper.label == :open(:out_of_calls)
}
