// Intervals for parameters, against models whose profiles are known in closed form.
import likelihood { Options, Parameter, Problem, profile }
import math
import ./helpers {
  bell, expect_sound, free, is_allowed, labels, normal_score, positive, solve, spans, z,
}

const sample: List<F64> = [4.0, 7.0, 5.0, 8.0]

test "a normal sample's spread has a lopsided interval, in any units" {
  unit = each(1e-9, 1.0, 1e9)
  data = sample.map(x => x * unit)
  spread = F64.sqrt(2.5)
  parameters = [
    free("mean", 6.0 * unit),
    Parameter { name: "spread", start: spread * unit, lower: each(0.0, -F64.infinity()) },
  ]
  report = profile(parameters, p => normal_score(data, p[0], p[1]))
  expect_sound(report, parameters, p => normal_score(data, p[0], p[1]))

  half = solve(0.0, 99.0, shift => -2.0 * (2.5 + shift * shift).ln())
  expect spans(report.intervals[0], (6.0 - half) * unit, (6.0 + half) * unit)
  lower = solve(spread, 0.01, s => normal_score(sample, 6.0, s))
  upper = solve(spread, 99.0, s => normal_score(sample, 6.0, s))
  expect spans(report.intervals[1], lower * unit, upper * unit)
  expect 9 <= report.intervals[1].curve.size <= 21
}

test "a line's intercept is profiled even when it's far from the data" {
  years: List<F64> = [2001.0, 2002.0, 2003.0]
  report = profile(
    [free("intercept", 0.0), free("slope", 0.0)],
    p => math.sum_of(years, year => bell(p[0] + p[1] * year)),
  )
  error = (1.0 / 3.0 + 2002.0 * 2002.0 / 2.0).sqrt()
  expect spans(report.intervals[0], -z * error, z * error)
  expect spans(report.intervals[1], -z / F64.sqrt(2.0), z / F64.sqrt(2.0))
}

test "no events in ten trials leaves a rate's lower end at its bound" {
  report = profile(
    [Parameter { name: "rate", start: 0.0, lower: 0.0, upper: 1.0 }],
    p => 10.0 * (1.0 - p[0]).ln(),
  )
  rate = report.interval("rate") else panic("no interval")
  expect labels(rate) == (:bound, :crossing) and rate.lower.limit() == 0.0
  expect rate.upper.reached.is_near(1.0 - (-z * z / 20.0).exp(), 1e-5)
  expect report.interval("other") is none
}

test "a bound on one parameter narrows the interval of another" {
  report = profile([free("a", 0.0), positive("b", 0.0)], p => bell(p[0] - p[1]) + bell(p[1]))
  expect spans(report.intervals[0], -z, z * F64.sqrt(2.0))
}

test "the threshold and the curve's detail can be chosen" {
  report = profile([free("a", 3.0)], p => bell(p[0] - 3.0), options: Options {
    threshold: :drop(0.5),
    points_per_side: 20,
  })

  expect spans(report.intervals[0], 2.0, 4.0) and 39 <= report.intervals[0].curve.size <= 43
}

test "a fixed parameter never moves, even though moving it would fit better" {
  parameters = [free("a", 1.0), Parameter { name: "b", start: 1.0, is_fixed: true }]
  report = profile(parameters, p => {
    expect is_allowed(parameters, p)
    bell(p[0] - p[1]) + bell(p[1] - 9.0)
  })

  expect spans(report.intervals[0], 1.0 - z, 1.0 + z)
  fixed = report.intervals[1]
  expect labels(fixed) == (:bound, :bound)
    and fixed.lower.reached == 1.0
    and fixed.upper.reached == 1.0
}

expect profile([], _ => 1.0).intervals.is_empty()
expect profile([positive("a", -1.0)], _ => 0.0) fails Problem.bad_start("a")
expect profile([free("a", 0.0), free("a", 0.0)], _ => 0.0) fails Problem.repeated_name("a")
expect profile([free("a", 0.0)], p => p[0].ln()) fails Problem.no_score_at_start
expect profile([], _ => 0.0, options: Options { reach: 0.0 }) fails Problem.bad_option("reach")

type SolverBroke {}

test "the model's own failure ends the search" {
  expect profile([free("a", 0.0)], p => if p[0] > 1.5 {
    fail SolverBroke {}
  } else {
    bell(p[0])
  }) fails SolverBroke {}
}

test "every point of a curve is on the true profile, however the ridge bends" {
  width = each(1.0, 1e-2, 1e-4)
  report = profile([free("a", 0.0), free("b", 0.0), free("c", 0.0)], p => {
    bell(p[0]) + bell((p[1] - p[0] * p[0]) / width) + bell(p[2] - p[0])
  })

  for point in report.intervals[2].curve {
    expect point.is_settled and point.log_likelihood.is_near(bell(point.value) / 2.0, 1e-4)
  }
}

test "twenty parameters don't take a full matrix of derivatives at every point" {
  var calls = 0
  report = profile(List.filled_by(20, i => free("p{i}", 0.0)), p => {
    calls += 1
    bell(p[0]) + math.sum_of_pairs(p[1..], p[..19], (x, before) => bell((x - 0.9 * before).sinh()))
  })

  expect spans(report.intervals[0], -z, z) and calls < 200_000
}

test "a noisy model is profiled to within its tolerance" {
  noise = each(1e-6, 1e-4, 1e-3)
  report = profile(
    [free("a", 0.0), free("b", 0.0), free("c", 0.0)],
    p => {
      bell(p[0]) + bell(p[1] - p[0]) + bell(p[2]) + noise * (1e9 * math.sum(p) + 3e8 * p[0]).sin()
    },
    options: Options { tolerance: 10.0 * noise },
  )

  for index, variance in [1.0, 2.0, 1.0] {
    for end in [report.intervals[index].lower, report.intervals[index].upper] {
      expect end.label == :crossing
        and (bell(end.reached) / variance).is_near(bell(z), 20.0 * noise)
    }
  }
}

// Counts the calls for a chain of 30 parameters, whose far links hardly move during a walk.
fn calls_for_chain(center: F64) -> Int {
  var calls = 0
  _ = profile(List.filled_by(30, i => free("p{i}", center)), p => {
    calls += 1
    math.sum_of(p, x => bell(x - center + 0.1 * (x - center).powi(3)))
      + math.sum_of_pairs(p[1..], p[..p.size - 1], (x, y) => 2.0 * bell(x - y))
  })

  calls
}

test "estimates of zero cost no more than any others" {
  expect F64(calls_for_chain(0.0)) < 1.1 * F64(calls_for_chain(3.0))
}
