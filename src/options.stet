// How far the score has to drop, and how hard to search.

pub type Threshold =
  // A confidence level between 0 and 1, for one quantity at a time.
  | confidence(F64)
  // A drop in log-likelihood, such as 0.5 for one standard error.
  | drop(F64)

// Returns the drop in log-likelihood that ends an interval, or none if the threshold isn't valid.
pub fn Threshold.required_drop(self) -> F64? {
  match self {
    :confidence(level) if 0.0 < level < 1.0 => drop_for(level)
    :drop(drop) if 0.0 < drop < F64.infinity() => drop
    :confidence(_) | :drop(_) => none
  }
}

// By Wilks' theorem, twice the drop is chi-squared with one degree of freedom. So the chance of a
// drop above d is erfc(sqrt(d)), which this inverts by bisection.
fn drop_for(level: F64) -> F64 {
  var low = 0.0, high = 7.0  // erfc(7) is less than the gap between 1 and the float below it.
  for _ in 0..100 {
    middle = (low + high) / 2.0
    if middle.erfc() > 1.0 - level { low = middle } else { high = middle }
  }

  high * high
}
