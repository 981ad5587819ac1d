// Derived quantities that a parameter's bound stops.
import likelihood { Derived, End, Interval, Parameter, profile }
import random
import ./helpers { bell, ends_at, expect_sound, free, is_unbounded, pooled_score, positive, z }

fn is_bound_at(end: End, value: F64) -> Bool {
  end.label == :bound and end.reached.is_near(value, 1e-6)
}

fn root(p: [F64]) -> F64 { p[1].sqrt() }

test "a standard deviation ends at a bound when its variance does" {
  studies = [(0.7, 0.2), (0.9, 0.05), (0.2, 0.02), (0.3, 0.2)]
  parameters = [free("mu", 0.3), positive("tau2", 0.05)]
  derived = [Derived { name: "tau", formula: root }]
  report = profile(parameters, p => pooled_score(studies, p[0], p[1]), derived)
  [_, tau2, tau] = report.intervals else panic("there are three")
  expect is_bound_at(tau2.lower, 0.0) and ends_at(tau2.upper, 0.6346)
  expect is_bound_at(tau.lower, 0.0) and ends_at(tau.upper, 0.7966)
}

// The variance is the second parameter's distance from its bound.
fn variance_to(p: [F64], bound: F64, power: F64) -> F64 { (p[1] - bound).abs().pow(power) }

test "any power of a variance ends at a bound just when the variance does" {
  var rng = random.new(each(0..100))
  studies = List.filled_by(rng.between(3, 7), _ => {
    within = [0.01, 0.02, 0.05, 0.1, 0.2][rng.below(5)]
    (0.4 + (within + 0.05).sqrt() * rng.normal(), within)
  })

  (between, bound) =
    each((positive("v", 0.05), 0.0), (Parameter { name: "v", start: 0.95, upper: 1.0 }, 1.0))
  derived = [0.25, 0.5, 1.0, 2.0, 4.0].map(power => Derived {
    name: "{power}",
    formula: variance_to(_, bound, power),
  })

  report = profile(
    [free("mu", 0.3), between],
    p => pooled_score(studies, p[0], (p[1] - bound).abs()),
    derived,
  )

  own = report.intervals[1]
  has_reached_bound = is_bound_at(own.lower, bound) or is_bound_at(own.upper, bound)
  for interval in report.intervals[2..] {
    expect if has_reached_bound {
      is_bound_at(interval.lower, 0.0)
    } else {
      interval.lower.label == :crossing
    }

    expect interval.upper.label == :crossing
  }
}

fn logarithm(p: [F64]) -> F64 { p[1].ln() }

test "a bound stops a root even if it has no score itself, but it never stops a logarithm" {
  best = 0.1 * F64(each(1..=18))
  has_score = each(true, false)
  derived = [Derived { name: "root", formula: root }, Derived { name: "log", formula: logarithm }]
  report = profile([free("mu", 0.0), positive("v", best)], p => {
    if has_score or p[1] > 0.0 { bell(p[0] - p[1]) + bell(p[1] - best) } else { F64.nan() }
  }, derived)

  [_, own, of_root, of_log] = report.intervals else panic("there are four")
  expect is_bound_at(own.lower, 0.0) and is_bound_at(of_root.lower, 0.0)
  expect is_unbounded(of_log.lower)
}

fn product(p: [F64]) -> F64 { p[0] * p[1] }
fn root_of_sum(p: [F64]) -> F64 { (p[0] + p[1]).sqrt() }
fn sum_of_roots(p: [F64]) -> F64 { p[0].sqrt() + p[1].sqrt() }

test "a quantity of two parameters ends at a bound in the corner where both do" {
  var rng = random.new(each(0..60))
  (a, b) = (1.8 * rng.float() - 0.5, 1.8 * rng.float() - 0.5)
  report = profile([positive("a", 1.0), positive("b", 1.0)], p => bell(p[0] - a) + bell(p[1] - b), [
    Derived { name: "product", formula: product },
    Derived { name: "root_of_sum", formula: root_of_sum },
    Derived { name: "sum_of_roots", formula: sum_of_roots },
  ])

  expect report.intervals[2..].all(interval => is_bound_at(interval.lower, 0.0))
}

// The best fit is at (a, b), where b can't be negative. `lean` is how the first follows the second.
fn leaning_score(p: [F64], a: F64, b: F64, lean: F64) -> F64 {
  bell(p[0] - a - lean * (p[1] - b)) + bell(p[1] - b)
}

// The good fits fill an ellipse that the bound may cut. This tries a fine grid of them.
fn plain_limits(a: F64, b: F64, lean: F64, formula: fn([F64]) -> F64) -> (F64, F64) {
  var lower = F64.infinity(), upper = -F64.infinity()
  least = max(b - z, 0.0)
  for i in 0..=1000 {
    second = least + (b + z - least) * F64(i) / 1000.0
    half = max(z * z - (second - b).powi(2), 0.0).sqrt()
    for j in -10..=10 {
      value = formula([a + lean * (second - b) + half * F64(j) / 10.0, second])
      (lower, upper) = (min(lower, value), max(upper, value))
    }
  }

  (lower, upper)
}

fn leaning_interval(a: F64, b: F64, lean: F64, take formula: fn([F64]) -> F64) -> Interval {
  parameters = [free("a", a), positive("b", b)]
  derived = [Derived { name: "it", formula }]
  report = profile(parameters, p => leaning_score(p, a, b, lean), derived)
  expect_sound(report, parameters, p => leaning_score(p, a, b, lean), derived)
  report.intervals[2]
}

fn draw_leaning(seed: Int) -> (F64, F64, F64) {
  var rng = random.new(seed)
  (2.0 * rng.normal(), max(0.7 + rng.normal(), 0.0), rng.normal())
}

test "one factor's bound doesn't stop a product whose other factor may change its sign" {
  (a, b, lean) = draw_leaning(each(0..150))
  interval = leaning_interval(a, b, lean, product)
  (lower, upper) = plain_limits(a, b, lean, product)
  for (end, limit) in [(interval.lower, lower), (interval.upper, upper)] {
    expect end.label == if limit == 0.0 { :bound } else { :crossing }
    expect end.reached.is_near(limit, 0.001 * (upper - lower))
  }
}

fn rounded_sum(p: [F64], unit: F64) -> F64 { ((p[0] + p[1]) / unit).floor() * unit }

test "a step in a formula isn't taken for a bound" {
  (a, b, lean) = draw_leaning(each(0..150))
  interval = leaning_interval(a, b, lean, rounded_sum(_, each(1.0, 0.05)))
  expect interval.lower.label != :bound and interval.upper.label != :bound
}

fn size_plus(p: [F64]) -> F64 { p[0].abs() + p[1] }

test "a formula's second branch counts, though no curve's end on it is past the first one's limit" {
  (a, b, lean) = draw_leaning(32)
  (_, upper) = plain_limits(a, b, lean, size_plus)
  expect ends_at(leaning_interval(a, b, lean, size_plus).upper, upper)
}

fn bent(p: [F64], kind: Int) -> F64 {
  (a, b) = (p[0], p[1])
  [
    a.abs() + b,
    a + b.sqrt(),
    a + b.pow(0.25),
    a * a + b * b,
    b / (b + a * a + 0.1),
    (2.0 * a).sin() + b,
  ][kind]
}

test "no good fit is past a derived limit, however the formula bends" {
  set_time_limit(120s)
  (a, b, lean) = draw_leaning(each(0..100))
  kind = each(0..6)
  interval = leaning_interval(a, b, lean, bent(_, kind))
  (lower, upper) = plain_limits(a, b, lean, x => bent(x, kind))
  margin = 0.002 * (upper - lower)
  expect interval.lower.limit() is some(least) and least <= lower + margin
  expect interval.upper.limit() is some(most) and most >= upper - margin
}
