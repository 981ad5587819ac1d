test "a confidence level gives half of the chi-squared quantile" {
  (level, quantile) = each(
    (0.6826894921370859, 1.0),
    (0.95, 3.841458820694124),
    (0.99, 6.634896601021213),
    (0.999, 10.827566170662733),
  )
  expect Threshold.confidence(level).required_drop() is some(drop)
    and drop.is_near(quantile / 2.0, 1e-10)
}

expect Threshold.drop(0.5).required_drop() == 0.5
expect Threshold.confidence(each(0.0, 1.0, 95.0, F64.nan())).required_drop() is none
expect Threshold.drop(each(0.0, -1.0, F64.infinity(), F64.nan())).required_drop() is none

test "an option that's out of range is named" {
  expect Options {}.first_invalid() is none
  expect Options { threshold: :confidence(95.0) }.first_invalid() == "threshold"
  expect Options { tolerance: each(0.0, 2.0, F64.nan()) }.first_invalid() == "tolerance"
  expect Options { points_per_side: 0 }.first_invalid() == "points_per_side"
  expect Options { least_strength: each(-1.0, F64.nan()) }.first_invalid() == "least_strength"
  expect Options { reach: each(0.0, F64.nan()) }.first_invalid() == "reach"
  expect Options { max_steps: 0 }.first_invalid() == "max_steps"
  expect Options { max_iterations: 0 }.first_invalid() == "max_iterations"
  expect Options { max_restarts: -1 }.first_invalid() == "max_restarts"
  expect Options { max_calls: each(0, -1) }.first_invalid() == "max_calls"
}
