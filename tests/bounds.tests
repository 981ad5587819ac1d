// Derived quantities that a parameter's bound stops.
import likelihood { Derived, End, Parameter, profile }
import math
import random
import ./helpers { bell, ends_at, free, is_unbounded, positive }

// A meta-analysis, whose studies each have a finding and its variance.
fn pooled_score(studies: [(F64, F64)], mean: F64, between: F64) -> F64 {
  math.sum_of(studies, ((y, within)) => {
    spread = (within + between).sqrt()
    bell((y - mean) / spread) - spread.ln()
  })
}

fn is_bound_at(end: End, value: F64) -> Bool {
  end.label == :bound and end.reached.is_near(value, 1e-6)
}

fn root(p: [F64]) -> F64 { p[1].sqrt() }

test "a standard deviation ends at a bound when its variance does" {
  studies = [(0.7, 0.2), (0.9, 0.05), (0.2, 0.02), (0.3, 0.2)]
  parameters = [free("mu", 0.3), positive("tau2", 0.05)]
  derived = [Derived { name: "tau", formula: root }]
  report = profile(parameters, p => pooled_score(studies, p[0], p[1]), derived)
  [_, tau2, tau] = report.intervals else panic("there are three")
  expect is_bound_at(tau2.lower, 0.0) and ends_at(tau2.upper, 0.6346)
  expect is_bound_at(tau.lower, 0.0) and ends_at(tau.upper, 0.7966)
}

// The variance is the second parameter's distance from its bound.
fn variance_to(p: [F64], bound: F64, power: F64) -> F64 { (p[1] - bound).abs().pow(power) }

test "any power of a variance ends at a bound just when the variance does" {
  var rng = random.new(each(0..100))
  studies = List.filled_by(rng.between(3, 7), _ => {
    within = [0.01, 0.02, 0.05, 0.1, 0.2][rng.below(5)]
    (0.4 + (within + 0.05).sqrt() * rng.normal(), within)
  })

  (between, bound) =
    each((positive("v", 0.05), 0.0), (Parameter { name: "v", start: 0.95, upper: 1.0 }, 1.0))
  derived = [0.25, 0.5, 1.0, 2.0, 4.0].map(power => Derived {
    name: "{power}",
    formula: variance_to(_, bound, power),
  })

  report = profile(
    [free("mu", 0.3), between],
    p => pooled_score(studies, p[0], (p[1] - bound).abs()),
    derived,
  )

  own = report.intervals[1]
  has_reached_bound = is_bound_at(own.lower, bound) or is_bound_at(own.upper, bound)
  for interval in report.intervals[2..] {
    expect if has_reached_bound {
      is_bound_at(interval.lower, 0.0)
    } else {
      interval.lower.label == :crossing
    }

    expect interval.upper.label == :crossing
  }
}

fn logarithm(p: [F64]) -> F64 { p[1].ln() }

test "a bound stops a root even if it has no score itself, but it never stops a logarithm" {
  best = 0.1 * F64(each(1..=18))
  has_score = each(true, false)
  derived = [Derived { name: "root", formula: root }, Derived { name: "log", formula: logarithm }]
  report = profile([free("mu", 0.0), positive("v", best)], p => {
    if has_score or p[1] > 0.0 { bell(p[0] - p[1]) + bell(p[1] - best) } else { F64.nan() }
  }, derived)

  [_, own, of_root, of_log] = report.intervals else panic("there are four")
  expect is_bound_at(own.lower, 0.0) and is_bound_at(of_root.lower, 0.0)
  expect is_unbounded(of_log.lower)
}

fn product(p: [F64]) -> F64 { p[0] * p[1] }
fn root_of_sum(p: [F64]) -> F64 { (p[0] + p[1]).sqrt() }
fn sum_of_roots(p: [F64]) -> F64 { p[0].sqrt() + p[1].sqrt() }

test "a quantity of two parameters ends at a bound in the corner where both do" {
  var rng = random.new(each(0..60))
  (a, b) = (1.8 * rng.float() - 0.5, 1.8 * rng.float() - 0.5)
  report = profile([positive("a", 1.0), positive("b", 1.0)], p => bell(p[0] - a) + bell(p[1] - b), [
    Derived { name: "product", formula: product },
    Derived { name: "root_of_sum", formula: root_of_sum },
    Derived { name: "sum_of_roots", formula: sum_of_roots },
  ])

  expect report.intervals[2..].all(interval => is_bound_at(interval.lower, 0.0))
}
