import ./parameters { Range }
import ./region { Trial }

// Walks the first parameter up from a summit at the origin, for a drop of 2.
fn walk_up(
  size: Size,
  upper: F64,
  objective: fn([F64]) -> F64,
  options: Options = Options { threshold: :drop(2.0) },
) -> End {
  var ranges = List.filled(size, Range { low: -F64.infinity(), high: F64.infinity() })
  ranges[0].high = upper
  values = List.filled(size, 0.0)
  summit = Summit.find(ranges, Trial { values, score: objective(values) }, options, objective)
  var walk = Walk.new(summit, Quantity.of_parameter(summit, 0), 1.0, options)
  walk.run(summit, objective)
}

const endless = F64.infinity()

fn End.is_at(self, label: Label, value: F64) -> Bool {
  @label == label and @reached.is_near(value, 1e-4)
}

fn bell(x: F64) -> F64 { -x * x / 2.0 }

test "a crossing is where the score has dropped enough, with the other parameter refitted" {
  expect walk_up(1, endless, x => bell(x[0])).is_at(:crossing, 2.0)
  expect walk_up(2, endless, x => bell(x[0]) + bell(9.0 * (x[1] - x[0].powi(3))))
    .is_at(:crossing, 2.0)
  expect walk_up(1, endless, x => -x[0].powi(20) * 2.0).is_at(:crossing, 1.0)
}

test "a bound ends a walk only if it comes first" {
  expect walk_up(1, 1.9, x => bell(x[0])) == End { label: :bound, reached: 1.9 }
  expect walk_up(1, 0.0, x => x[0]) == End { label: :bound, reached: 0.0 }
  expect walk_up(1, 2.1, x => bell(x[0])).is_at(:crossing, 2.0)
}

test "a bound that has no score itself is still a bound" {
  expect walk_up(1, 1.0, x => if x[0] == 1.0 { F64.nan() } else { bell(x[0]) })
    == End { label: :bound, reached: 1.0 }
}

test "a score that levels off just above the cutoff leaves the end open" {
  end = walk_up(1, endless, x => 1.99 * bell(x[0]).expm1())
  expect end.label == :open(:out_of_reach) and end.reached > 1e5 and end.limit() is none
  expect walk_up(1, endless, x => 2.01 * bell(x[0]).expm1()).label == :crossing
}

test "a jump past the cutoff is a crossing only if it's to a finite score" {
  expect walk_up(1, endless, x => if x[0] > 0.7 { -50.0 } else { bell(x[0]) }).is_at(:crossing, 0.7)

  nothing = each(F64.nan(), -F64.infinity())
  edge = each(0.0, 0.7)
  expect walk_up(1, endless, x => if x[0] > edge { nothing } else { bell(x[0]) })
    .is_at(:open(:no_score), edge)
}

test "a walk that runs out of steps says so" {
  expect walk_up(1, endless, x => bell(x[0]), Options { max_steps: 2 }).label
    == :open(:out_of_steps)
}

test "a refit that runs out of iterations isn't evidence of a crossing" {
  expect walk_up(3, endless, bent_valley, Options { max_iterations: 5 }).label == :open(:unsettled)
  expect walk_up(3, endless, bent_valley).is_at(:crossing, F64.sqrt(8.0))
}

// Refitting this means following a narrow, curved valley, which takes many iterations.
fn bent_valley(x: [F64]) -> F64 {
  bell(x[1]) + bell((x[2] - x[1] * x[1]) / 1e-3) + bell(x[0] - x[1])
}

test "a walk can't go on leaping once it's out of steps" {
  options = Options { max_steps: 3 }
  ranges = [Range { low: -endless, high: endless }]
  summit = Summit.find(ranges, Trial { values: [0.0], score: 0.0 }, options, _ => 0.0)
  var walk = Walk.new(summit, Quantity.of_parameter(summit, 0), 1.0, options)
  has_leapt = [1.0, 2.0, 3.0, 4.0, 5.0].map(value => {
    walk.leap(summit, [Point { ..summit.point(value), parameters: [value] }], _ => 0.0)
  })

  expect has_leapt == [true, true, true, true, false]
}
