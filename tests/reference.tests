// Random models, against slow and plain ways of profiling them that share no code with the package.
import likelihood { Derived, End, Parameter, profile }
import math
import random
import ./helpers { bell, drop, expect_sound, free, labels, positive }

fn weighted(p: [F64], weights: List<F64>) -> F64 { math.dot(p, weights) }

fn least_squares(rows: [List<F64>], targets: [F64], p: [F64]) -> F64 {
  math.sum_of_pairs(rows, targets, (row, target) => bell(math.dot(row, p) - target))
}

// Returns the best score in the box from -1 to 1, by fitting one parameter at a time.
fn best_in_box(rows: [List<F64>], targets: [F64], held: Int, value: F64) -> F64 {
  var p = List.filled_by(rows[0].size, i => if i == held { value } else { 0.0 })
  for _ in 0..300 {
    for i in 0..p.size {
      if i == held { continue }
      slope =
        math.sum_of_pairs(rows, targets, (row, target) => row[i] * (target - math.dot(row, p)))
      p[i] = (p[i] + slope / math.sum_of(rows, row => row[i] * row[i])).clamp(-1.0, 1.0)
    }
  }

  least_squares(rows, targets, p)
}

test "a regression in a box ends where the plain profile does" {
  var rng = random.new(each(0..100))
  size = rng.between(1, 4)
  rows = List.filled_by(size + 3, _ => List.filled_by(size, _ => rng.normal()))
  targets = List.filled_by(size + 3, _ => 2.0 * rng.normal())
  parameters =
    List.filled_by(size, i => Parameter { name: "p{i}", start: 0.0, lower: -1.0, upper: 1.0 })
  report = profile(parameters, p => least_squares(rows, targets, p))
  expect_sound(report, parameters, p => least_squares(rows, targets, p))

  best = best_in_box(rows, targets, -1, 0.0)
  for index, interval in report.intervals {
    for (end, bound) in [(interval.lower, -1.0), (interval.upper, 1.0)] {
      fall = best - best_in_box(rows, targets, index, end.reached)
      match end.label {
        :crossing => expect fall.is_near(drop, 3e-4)
        :bound => expect end.reached == bound and fall < drop
        :open(_) => expect false
      }
    }
  }
}

// Undoes a random bending and stretching, to give independent standard normal errors.
fn unbent(p: [F64], units: List<F64>, bends: List<F64>) -> List<F64> {
  var errors = List<F64>(), previous = 0.0
  for i, value in p {
    errors.push((value / units[i] - bends[i] * previous * previous).asinh())
    previous = errors[i]
  }

  errors
}

fn blend(p: [F64], units: List<F64>, bends: List<F64>, weights: List<F64>) -> F64 {
  math.dot(unbent(p, units, bends), weights).exp()
}

test "a derived quantity's interval doesn't depend on how the parameters are bent" {
  var rng = random.new(each(0..100))
  size = rng.between(1, 4)
  units = List.filled_by(size, _ => (5.0 * rng.normal()).exp())
  bends = List.filled_by(size, _ => rng.normal())
  weights = List.filled_by(size, _ => rng.normal())
  parameters = List.filled_by(size, i => free("p{i}", 0.0))
  derived = Derived { name: "blend", formula: blend(_, units, bends, weights) }
  report = profile(parameters, p => math.sum_of(unbent(p, units, bends), bell), [derived])

  interval = report.intervals[size]
  expect labels(interval) == (:crossing, :crossing)
    and interval.lower.reached < 1.0 < interval.upper.reached
  for end in [interval.lower, interval.upper] {
    expect bell(end.reached.ln() / math.dot(weights, weights).sqrt()).is_near(-drop, 2e-4)
  }
}

// A decay's best amplitude at a given rate is a linear regression.
fn best_at_rate(readings: [(F64, F64)], rate: F64) -> F64 {
  overlap = math.sum_of(readings, ((t, y)) => y * (-rate * (t - 1.0)).exp())
  amplitude = max(overlap / math.sum_of(readings, ((t, _)) => (-2.0 * rate * (t - 1.0)).exp()), 0.0)
  math.sum_of(readings, ((t, y)) => bell(y - amplitude * (-rate * (t - 1.0)).exp()))
}

test "a decay's rate is unbounded exactly when the first reading alone explains the data" {
  var rng = random.new(each(0..100))
  readings = List.filled_by(5, i => (F64(i + 1), 6.0 * (-F64(i)).exp() + rng.normal()))
  report = profile([positive("amplitude", 16.0), positive("rate", 1.0)], p => {
    math.sum_of(readings, ((t, y)) => bell(y - p[0] * (-p[1] * t).exp()))
  })

  rate = report.intervals[1]
  has_no_limit = report.log_likelihood - best_at_rate(readings, 100.0) < drop
  expect rate.upper.label == if has_no_limit { :open(:out_of_reach) } else { :crossing }
  for end in [rate.lower, rate.upper] {
    if end.label == :crossing {
      expect (report.log_likelihood - best_at_rate(readings, end.reached)).is_near(drop, 3e-4)
    }
  }
}
