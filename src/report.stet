// What a search returns.

// One point of a profile: the best fit that was found with a quantity held at a value.
pub data Point {
  value: F64,
  log_likelihood: F64,
  // All of the parameters, in the caller's order.
  parameters: List<F64>,
  // False if the fit ran out of iterations, so that the true profile may be higher here.
  is_settled: Bool,
}

// What ended an interval.
pub type Label =
  // The score drops by the required amount here, or jumps past it to another finite score.
  | crossing
  // A parameter's bound, or its being fixed, stopped the walk before the score had dropped enough.
  | bound
  // The search ended without finding a limit.
  | open(Reason)

pub table Reason | explanation: Str {
  out_of_reach   | "the score had leveled off as far as the search reaches"
  out_of_steps   | "the walk ran out of steps"
  no_score       | "the walk ran into parameters that have no finite score"
  unsettled      | "the score dropped, but the refit there ran out of iterations"
  stalled        | "the derived quantity couldn't be pulled any further"
}

// A parameter that moved to make up for the quantity that was being walked.
pub data Compensation {
  name: Text,
  // The furthest that it got from its estimate, with its sign.
  shift: F64,
  // That as a fraction of its own error bar, which in a linear model is the size of the
  // correlation. If it has no crossing, that's the error bar that it would have with the others
  // held still.
  strength: F64,
}

pub data End {
  label: Label,
  // Where the walk stopped. If the end is open this isn't a limit, but only how far the walk got.
  reached: F64,
  // The other parameters that moved on the way here, strongest first.
  compensations: List<Compensation> = [],
}

// Returns the interval's limit, or none if this end is open.
pub fn End.limit(self) -> F64? {
  if @label is :open(_) { none } else { @reached }
}

pub data Interval {
  name: Text,
  // The quantity's value at the best fit.
  estimate: F64,
  lower: End,
  upper: End,
  // The traced profile from end to end, in order of value. It includes the best fit.
  curve: List<Point>,
}

pub data Report {
  // The best fit, which every interval is measured from.
  parameters: List<F64>,
  log_likelihood: F64,
  // True if that's a better fit than the caller's start.
  is_improved: Bool,
  // How many times a walk found a better fit, so that all the intervals were traced again.
  restarts: Int,
  // How far below the best fit the log-likelihood is at a crossing.
  required_drop: F64,
  // The option of that name, or the log-likelihood's rounding error if that's larger.
  tolerance: F64,
  // One for each parameter, and then one for each derived quantity, in the caller's order.
  intervals: List<Interval>,
}

pub fn Report.interval(self, name: Str) -> read Interval? {
  @intervals.first_where(interval => interval.name == name)
}
