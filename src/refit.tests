import ./options { Options }

fn first_held_at(value: F64, objective: fn([F64]) -> F64) -> Point {
  ranges = List.filled(2, Range { low: -F64.infinity(), high: F64.infinity() })
  summit = Summit.find(ranges, Trial { values: [0.0, 0.0], score: 0.0 }, Options {}, objective)
  request = Request {
    value,
    side: 1.0,
    span: value,
    slack: 0.0,
    guesses: [summit.best.values],
    directions: directions_without(summit, 0),
  }

  hold_parameter(summit, 0, request, objective).point
}

fn ridge(x: [F64]) -> F64 { -x[0] * x[0] - (x[1] - 3.0 * x[0]).powi(2) }

test "the held parameter stays put while the other follows it" {
  point = first_held_at(2.0, ridge)
  expect point.parameters[0] == 2.0 and point.parameters[1].is_near(6.0, 1e-6)
  expect point.is_settled and point.log_likelihood.is_near(-4.0, 1e-9)
}

test "another parameter makes room when the guess has no score" {
  point = first_held_at(2.0, x => if x[1] < x[0] - 1.0 { -F64.infinity() } else { ridge(x) })
  expect point.log_likelihood.is_near(-4.0, 1e-9)
}

test "a value that nothing can make room for has no score" {
  point = first_held_at(2.0, x => if x[0] > 1.0 { F64.nan() } else { ridge(x) })
  expect point.log_likelihood == -F64.infinity()
}
