// How far the score has to drop, and how hard to search.

pub data Options {
  threshold: Threshold = :confidence(0.95),
  // Log-likelihoods that differ by no more than this count as equal. Raise it for a noisy model.
  tolerance: F64 = 1e-4,
  // About how many points a curve has on each side of its estimate.
  points_per_side: Int = 5,
  // The weakest compensation that's reported.
  least_strength: F64 = 0.05,
  // A walk gives up this far from its estimate, unless the score is still falling there. It's a
  // multiple of the quantity's size, which is the larger of the estimate's magnitude, and about its
  // standard error with the other parameters held still.
  reach: F64 = 1e6,
  // The most steps in the walk to one end.
  max_steps: Int = 200,
  // The most iterations in one fit.
  max_iterations: Int = 500,
  // The most times that a better fit may make the search start again.
  max_restarts: Int = 50,
  // The parameters and derived quantities to find limits for, most important first. If it's empty,
  // they're all found, in their usual order.
  only: List<Text> = [],
  // The most calls of the log-likelihood in the whole search, whatever they're for.
  max_calls: Int? = none,
}

// Returns the name of an option that's out of range.
internal fn Options.first_invalid(self) -> Text? {
  drop = @threshold.required_drop() else return "threshold"
  if not (0.0 < @tolerance < drop) { return "tolerance" }
  if @points_per_side < 1 { return "points_per_side" }
  if not (@least_strength >= 0.0) { return "least_strength" }
  if not (@reach > 0.0) { return "reach" }
  if @max_steps < 1 { return "max_steps" }
  if @max_iterations < 1 { return "max_iterations" }
  if @max_restarts < 0 { return "max_restarts" }
  if @max_calls is some(most) and most < 1 { return "max_calls" }
  none
}

pub type Threshold =
  // A confidence level between 0 and 1, for one quantity at a time.
  | confidence(F64)
  // A drop in log-likelihood, such as 0.5 for one standard error.
  | drop(F64)

// Returns the drop in log-likelihood that ends an interval, or none if the threshold isn't valid.
pub fn Threshold.required_drop(self) -> F64? {
  match self {
    :confidence(level) if 0.0 < level < 1.0 => drop_for(level)
    :drop(drop) if 0.0 < drop < F64.infinity() => drop
    :confidence(_) | :drop(_) => none
  }
}

// By Wilks' theorem, twice the drop is chi-squared with one degree of freedom. So the chance of a
// drop above d is erfc(sqrt(d)), which this inverts by bisection.
fn drop_for(level: F64) -> F64 {
  var low = 0.0, high = 7.0  // erfc(7) is less than the gap between 1 and the float below it.
  for _ in 0..100 {
    middle = (low + high) / 2.0
    if middle.erfc() > 1.0 - level { low = middle } else { high = middle }
  }

  high * high
}
