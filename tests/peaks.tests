// Models with lesser peaks, which count for every interval once any curve passes over them.
import likelihood { Derived, Interval, Parameter, Report, profile }
import random
import ./helpers { bell, curve_score, drop, expect_sound, free, positive, runs, z }
import ./plain { fit_line, good_lines }

const places: List<F64> = List.filled_by(14, i => F64(i))

fn broken_score(ys: [F64], p: [F64]) -> F64 {
  curve_score(places, ys, p[3], x => p[0] + p[1] * max(x - p[2], 0.0))
}

fn doubled(p: [F64]) -> F64 { 2.0 * p[0] }

fn profile_broken(ys: [F64], derived: [Derived]) -> Report {
  knot = Parameter { name: "knot", start: 6.5, lower: 1.0, upper: 12.0 }
  parameters = [free("level", 1.0), free("slope", 0.8), knot, positive("s", 0.4)]
  report = profile(parameters, p => broken_score(ys, p), derived)
  expect_sound(report, parameters, p => broken_score(ys, p), derived)
  report
}

test "a peak on the knot's curve widens the level's interval" {
  ys = [0.9, 0.8, 1.1, 1.2, 0.6, 0.7, 1.8, 1.5, 1.9, 3.5, 3.5, 5.1, 6.0, 5.9]
  report = profile_broken(ys, [])
  [level, slope, knot, _] = report.intervals else panic("there are four")
  expect report.log_likelihood.is_near(6.537, 0.005)
  expect runs(level, 0.5781, 1.316) and runs(slope, 0.6087, 0.9895) and runs(knot, 4.768, 7.340)

  twice = profile_broken(ys, [Derived { name: "doubled", formula: doubled }]).intervals[4]
  expect runs(twice, 1.156, 2.633)
}

fn has_limits(interval: Interval, limits: (F64, F64)) -> Bool {
  margin = 0.002 * (limits.1 - limits.0)
  interval.lower.limit() is some(lower)
    and lower.is_near(limits.0, margin)
    and interval.upper.limit() is some(upper)
    and upper.is_near(limits.1, margin)
}

test "a random broken line has the plain profile's limits, over all the knots on its curve" {
  var rng = random.new(each(0..100))
  spread = each(0.4, 0.9)
  ys = places.map(x => 1.0 + 0.8 * max(x - 6.5, 0.0) + spread * rng.normal())
  [level, slope, knot, _, twice] = profile_broken(ys, [
    Derived { name: "doubled", formula: doubled },
  ]).intervals else panic("there are five")

  (first, last) = (knot.lower.reached, knot.upper.reached)
  knots = List.filled_by(2001, i => first + (last - first) * F64(i) / 2000.0)
  plain = good_lines(knots.map(at => fit_line(at, places.map(x => max(x - at, 0.0)), ys)), none)
  expect has_limits(level, plain.limits(1.0, 0.0)) and has_limits(twice, plain.limits(2.0, 0.0))
  expect has_limits(slope, plain.limits(0.0, 1.0))
}

test "a narrow peak counts wherever it lies between a curve's points, even on a bent ridge" {
  var rng = random.new(each(0..60))
  thickness = each(1.0, 0.01)
  at = 0.7 + 1.1 * rng.float()
  height = bell(at) * (0.1 + 0.8 * rng.float())
  (narrow, wide) = (0.08 + 0.2 * rng.float(), 1.0 + 2.0 * rng.float())
  report = profile(
    [free("a", 0.0), free("b", 0.0), free("c", 0.0)],
    p => {
      lesser = height + bell(p[0] / wide) + bell((p[1] - at) / narrow)
      max(bell(p[0]) + bell(p[1]), lesser) + bell((p[2] - p[1] * p[1]) / thickness)
    },
    [Derived { name: "doubled", formula: doubled }],
  )

  half = max(z, wide * (2.0 * (drop + height)).sqrt())
  expect runs(report.intervals[0], -half, half)
    and runs(report.intervals[3], -2.0 * half, 2.0 * half)
}
