// Models with lesser peaks, which count for every interval once any curve passes over them.
import likelihood { Derived, Parameter, Report, profile }
import ./helpers { curve_score, expect_sound, free, positive, runs }

const places: List<F64> = List.filled_by(14, i => F64(i))

fn broken_score(ys: [F64], p: [F64]) -> F64 {
  curve_score(places, ys, p[3], x => p[0] + p[1] * max(x - p[2], 0.0))
}

fn doubled(p: [F64]) -> F64 { 2.0 * p[0] }

fn profile_broken(ys: [F64], derived: [Derived]) -> Report {
  knot = Parameter { name: "knot", start: 6.5, lower: 1.0, upper: 12.0 }
  parameters = [free("level", 1.0), free("slope", 0.8), knot, positive("s", 0.4)]
  report = profile(parameters, p => broken_score(ys, p), derived)
  expect_sound(report, parameters, p => broken_score(ys, p))
  report
}

test "a peak on the knot's curve widens the level's interval" {
  ys = [0.9, 0.8, 1.1, 1.2, 0.6, 0.7, 1.8, 1.5, 1.9, 3.5, 3.5, 5.1, 6.0, 5.9]
  report = profile_broken(ys, [])
  [level, slope, knot, _] = report.intervals else panic("there are four")
  expect report.log_likelihood.is_near(6.537, 0.005)
  expect runs(level, 0.5781, 1.316) and runs(slope, 0.6087, 0.9895) and runs(knot, 4.768, 7.340)

  twice = profile_broken(ys, [Derived { name: "doubled", formula: doubled }]).intervals[4]
  expect runs(twice, 1.156, 2.633)
}
