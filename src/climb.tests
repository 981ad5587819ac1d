import math
import random
import ./parameters { Range }
import ./vectors { moved }

const unbounded = Range { low: -F64.infinity(), high: F64.infinity() }
const positive = Range { low: 0.0, high: F64.infinity() }

fn climb_from(ranges: [Range], values: [F64], objective: fn([F64]) -> F64) -> Fit {
  start = Trial { values, score: objective(values) }
  region = Region.around(ranges, start, objective)
  climb(
    region,
    start,
    region.axes(0.01),
    Effort { tolerance: 1e-4, max_iterations: 200 },
    objective,
  )
}

test "it follows Rosenbrock's curved valley, in any units" {
  unit = each(1e-8, 1.0, 1e8)
  fit = climb_from(
    [unbounded, unbounded],
    [-1.2 * unit, 1.0],
    x => -100.0 * (x[1] - (x[0] / unit).powi(2)).powi(2) - (1.0 - x[0] / unit).powi(2),
  )
  expect fit.is_settled and fit.best.score > -1e-6
}

test "it doesn't stop on the crest of a ridge that's a million times longer than it's wide" {
  fit = climb_from(
    [unbounded, unbounded],
    [1.0, -1.0],
    x => -(1e6 * (x[0] + x[1])).powi(2) - (x[0] - 3.0).powi(2),
  )
  expect fit.is_settled and fit.best.score > -1e-6
}

test "it leaves a saddle that no single parameter can leave" {
  fit = climb_from(
    [unbounded, unbounded],
    [0.0, 0.0],
    x => -(x[0] * x[1] - 1.0).powi(2) - 0.1 * (x[0] - x[1]).powi(2),
  )
  expect fit.is_settled and fit.best.score > -1e-6
}

test "it lands exactly on a bound, and leaves one that it starts on" {
  fit = climb_from(
    [positive, positive],
    [5.0, 0.0],
    x => -(x[0] + 1.0).powi(2) - (x[1] + x[0] - 2.0).powi(2),
  )
  expect fit.is_settled and fit.best.values[0] == 0.0 and fit.best.values[1].is_near(2.0, 1e-6)
}

test "a score that rises for ever isn't settled" {
  expect not climb_from([positive], [1.0], x => x[0].ln()).is_settled
  expect not climb_from([positive], [1.0], x => -x[0].ln()).is_settled
  expect not climb_from([unbounded], [1.0], x => x[0]).is_settled
}

// A concave score is at its maximum exactly when no one parameter can improve it.
test "it finds the maximum of a random quadratic in a box" {
  var rng = random.new(each(0..60))
  size = rng.between(1, 6)
  rows = List.filled_by(size + 1, _ => List.filled_by(size, _ => rng.normal()))
  peak = List.filled_by(size, _ => 2.0 * rng.normal())
  start = List.filled_by(size, _ => rng.normal().clamp(-1.0, 1.0))
  fit = climb_from(
    List.filled(size, Range { low: -1.0, high: 1.0 }),
    start,
    x => quadratic(rows, peak, x),
  )

  expect fit.is_settled
  for i in 0..size {
    var values = copy fit.best.values
    for distance in [-0.1, -1e-3, 1e-3, 0.1] {
      values[i] = (fit.best.values[i] + distance).clamp(-1.0, 1.0)
      expect quadratic(rows, peak, values) <= fit.best.score + 1e-7
    }
  }
}

fn quadratic(rows: [Vector], peak: [F64], x: [F64]) -> F64 {
  -math.sum_of(rows, row => math.dot(row, moved(x, peak, -1.0)).powi(2))
}

// The best line by absolute errors passes through two of the points, so trying each pair finds it.
test "it fits a line by absolute errors, where the score is all kinks" {
  var rng = random.new(each(0..30))
  points = List.filled_by(9, i => (F64(i) + 5.0, 2.0 * F64(i) + rng.normal()))
  var best = -F64.infinity()
  for i, (x, y) in points {
    for (other_x, other_y) in points[..i] {
      slope = (y - other_y) / (x - other_x)
      best = max(best, line_score(points, [y - slope * x, slope]))
    }
  }

  fit = climb_from([unbounded, unbounded], [0.0, 0.0], line => line_score(points, line))
  expect fit.is_settled and fit.best.score.is_near(best, 1e-5)
}

fn line_score(points: [(F64, F64)], line: [F64]) -> F64 {
  -math.sum_of(points, ((x, y)) => (y - line[0] - line[1] * x).abs())
}

test "it slides along a wall past which there's no score" {
  fit = climb_from([unbounded, unbounded], [0.0, -3.0], x => {
    if x[0] + x[1] > 1.0 { F64.nan() } else { -(x[0] - 2.0).powi(2) - (x[1] - 2.0).powi(2) }
  })

  expect fit.is_settled and fit.best.score.is_near(-4.5, 1e-5)
}

test "it settles on a noisy score" {
  var rng = random.new(each(0..10))
  fit = climb_from([unbounded, unbounded], [4.0, 4.0], x => {
    -(x[0] - x[1]).powi(2) - 0.01 * x[1].powi(2) + 1e-6 * rng.normal()
  })

  expect fit.is_settled and fit.best.score > -1e-5
}
