// Makes one report of two runs of the same search.
import ./derived { Derived }
import ./parameters { Parameter }
import ./problem { Problem }
import ./report { End, Interval, Report }

pub fn join(
  earlier: Report,
  later: Report,
  parameters: [Parameter],
  derived: [Derived],
) -> Report fails Problem {
  if not (earlier.required_drop == later.required_drop
      and is_for(earlier, parameters, derived)
      and is_for(later, parameters, derived)) {
    fail Problem.different_searches
  }

  intervals =
    List.filled_by(later.intervals.size, i => choose(earlier.intervals[i], later.intervals[i]))
  Report {
    ..later,
    is_improved: earlier.is_improved or later.is_improved,
    restarts: total(earlier.restarts, later.restarts),
    intervals,
    calls: total(earlier.calls, later.calls),
    is_cut_short: intervals.any(is_out_of_calls),
  }
}

// Returns true if a report has these quantities, in this order.
fn is_for(report: Report, parameters: [Parameter], derived: [Derived]) -> Bool {
  names = parameters.map(parameter => parameter.name) + derived.map(quantity => quantity.name)
  report.intervals.map(interval => interval.name) == names
    and report.parameters.size == parameters.size
}

fn total(a: Int, b: Int) -> Int { a.checked_add(b) else panic("no search counts that high") }

fn choose(earlier: Interval, later: Interval) -> Interval {
  if finished_ends(earlier) > finished_ends(later) { return earlier }

  var chosen = copy later
  if finished_ends(later) == 0 and is_out_of_calls(earlier) {
    chosen.lower.label = :open(:out_of_calls)
    chosen.upper.label = :open(:out_of_calls)
  }

  chosen
}

fn finished_ends(interval: Interval) -> Int {
  Int(is_finished(interval.lower)) + Int(is_finished(interval.upper))
}

fn is_finished(end: End) -> Bool { end.label is not :open(:not_asked | :out_of_calls) }

fn is_out_of_calls(interval: Interval) -> Bool {
  interval.lower.label == :open(:out_of_calls) or interval.upper.label == :open(:out_of_calls)
}
