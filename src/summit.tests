fn find_from(start: F64, objective: fn([F64]) -> F64) -> Summit {
  ranges = [Range { low: -F64.infinity(), high: F64.infinity() }]
  Summit.find(
    ranges,
    Trial { values: [start], score: objective([start]) },
    Options { threshold: :drop(2.0) },
    objective,
  )
}

test "a good start is kept, and a poor one is improved" {
  expect find_from(0.001, x => -x[0] * x[0]).best.values == [0.001]
  expect find_from(50.0, x => -x[0] * x[0]).best.values[0].is_near(0.0, 1e-6)
}

test "a score is placed by its drop" {
  summit = find_from(0.0, x => 10.0 - x[0] * x[0])
  expect [9.0, 8.00005, 7.99995, 7.999].map(score => summit.zone(score))
    == [:inside, :on_cutoff, :on_cutoff, :outside]
  expect summit.zone(each(F64.nan(), -F64.infinity())) == :outside
  expect summit.depth(8.0) == summit.cutoff_depth()
}

expect find_from(0.0, x => x[0]) fails Problem.no_maximum(_)
expect find_from(0.0, x => 1e18 - x[0] * x[0]) fails Problem.score_too_large(_)
