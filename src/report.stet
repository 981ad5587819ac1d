// What a search returns.

// One point of a profile: the best fit that was found with a quantity held at a value.
pub data Point {
  value: F64,
  log_likelihood: F64,
  // All of the parameters, in the caller's order.
  parameters: List<F64>,
  // False if the fit ran out of iterations, so that the true profile may be higher here.
  is_settled: Bool,
}
