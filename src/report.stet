// What a search returns.
import ./peak { Peak }

// One point of a profile: the best fit that was found with a quantity held at a value.
pub data Point {
  value: F64,
  log_likelihood: F64,
  // All of the parameters, in the caller's order.
  parameters: List<F64>,
  // False if the fit ran out of iterations, so that the true profile may be higher here.
  is_settled: Bool,
}

pub spec fn have_parameters(points: [Point], count: Int) -> Bool {
  every point in points { point.parameters.size == count }
}

// What ended an interval.
pub type Label =
  // The score drops by the required amount here, or jumps past it to another finite score.
  | crossing
  // A parameter's bound, or its being fixed, stopped the walk before the score had dropped enough.
  | bound
  // The search ended without finding a limit.
  | open(Reason)

pub type Reason =
  // The score had leveled off above the cutoff, as far out as the search reaches or the model's
  // rounding allows. This is what it looks like when the data leaves a quantity unbounded.
  | out_of_reach
  | out_of_steps
  // The walk ran into parameters that have no finite score, which may only be an overflow.
  | no_score
  // The score dropped far enough, but the refit there ran out of iterations.
  | unsettled
  // A derived quantity couldn't be pulled any further, as a square can't below zero.
  | stalled
  // The option `only` left this quantity out.
  | not_asked
  // The option `max_calls` stopped the search before this end was finished, or a join found that
  // it needs more calls.
  | out_of_calls

// A parameter that moved to make up for the quantity that was being walked.
pub data Compensation {
  name: Text,
  // The furthest that it got from its estimate, with its sign.
  shift: F64,
  // That as a fraction of its own error bar, which in a linear model is the size of the
  // correlation. If it has no crossing, that's the error bar that it would have with the others
  // held still.
  strength: F64,
}

pub data End {
  label: Label,
  // Where the walk stopped. If the end is open this isn't a limit, but only how far the walk got.
  reached: F64,
  // The other parameters that moved on the way here, strongest first.
  compensations: List<Compensation> = [],
}

pub spec fn is_same_end(a: End, b: End) -> Bool {
  a.label == b.label and identical(a.reached, b.reached)
}

// Returns the interval's limit, or none if this end is open.
pub fn End.limit(self) -> F64? {
  if @label is :open(_) { none } else { @reached }
}

pub data Interval {
  name: Text,
  // The quantity's value at the best fit. A derived one's may be infinite.
  estimate: F64,
  lower: End,
  upper: End,
  // The traced profile from end to end, in order of value. It includes the best fit.
  curve: List<Point>,
}

pub data Report {
  // The best fit, which every interval is measured from.
  parameters: List<F64>,
  log_likelihood: F64,
  // True if that's a better fit than the caller's start.
  is_improved: Bool,
  // How many times a better fit was found after the first had settled, so that the search began
  // again.
  restarts: Int,
  // How far below the best fit the log-likelihood is at a crossing.
  required_drop: F64,
  // The option of that name, or the log-likelihood's rounding error if that's larger.
  tolerance: F64,
  // One for each parameter, and then one for each derived quantity, in the caller's order.
  intervals: List<Interval>,
  // How many times the log-likelihood was called, for any purpose.
  calls: Int = 0,
  // True if the search wanted more calls than `max_calls` allowed. In a joined report, it's true if
  // some end is `out_of_calls`.
  is_cut_short: Bool = false,
  // The lesser peaks that the limits were checked against. Only joining needs them.
  peaks: List<Peak> = [],
}

pub fn Report.interval(self, name: Str) -> read Interval? {
  @intervals.first_where(interval => interval.name == name)
}
