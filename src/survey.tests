import ./parameters { Range }
import ./region { Trial }

fn bell(x: [F64]) -> F64 { -x[0] * x[0] / 2.0 }

test "a limit that a good fit is past is withdrawn, if its walk has no steps left to get there" {
  options = Options { threshold: :drop(2.0) }
  ranges = [Range { low: -F64.infinity(), high: F64.infinity() }]
  summit = Summit.find(ranges, Trial { values: [0.0], score: 0.0 }, options, bell)
  var walk = Walk.new(summit, Quantity.of_parameter(summit, 0), 1.0, Options { max_steps: 0 })
  expect walk.leap(summit, [Point { ..summit.point(0.0), parameters: [1.0] }], bell)

  var leg = Leg { walk, end: End { label: :crossing, reached: 1.0 } }
  expect not leg.reopen(summit, [Point { ..summit.point(0.0), parameters: [0.5] }], bell)
  expect leg.reopen(summit, [Point { ..summit.point(0.0), parameters: [1.5] }], bell)
  expect leg.end == End { label: :open(:out_of_steps), reached: 1.0 }
}
