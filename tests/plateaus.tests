// Models with a parameter that stops mattering as it grows, while their rounding error doesn't stop
// growing. A negative binomial turns into a Poisson in this way, and a Student's t into a normal.
import likelihood { Derived, Parameter, Report, profile }
import math
import random
import ./helpers { free, expect_sound, is_unbounded, no_limit, positive, runs }

// This is how a textbook writes it. Its first two terms are huge and nearly equal if the size is.
fn count_score(counts: [F64], mean: F64, size: F64) -> F64 {
  math.sum_of(counts, y => {
    (y + size).ln_gamma()
      - size.ln_gamma()
      + size * (size / (size + mean)).ln()
      + y * (mean / (size + mean)).ln()
  })
}

const tallies: List<F64> =
  [3, 2, 1, 4, 3, 3, 0, 0, 4, 5, 2, 2, 5, 2, 1, 3, 4, 6, 2, 2].map(count => F64(count))

fn same_size(p: [F64]) -> F64 { p[1] }

test "counts that are no more spread out than a Poisson's leave the size unbounded" {
  parameters = [positive("mean", 3.0), positive("size", 5.0)]
  derived = [Derived { name: "same_size", formula: same_size }]
  report = profile(parameters, p => count_score(tallies, p[0], p[1]), derived)
  expect_sound(report, parameters, p => count_score(tallies, p[0], p[1]), derived)

  [mean, size, same] = report.intervals else panic("there are three")
  expect report.log_likelihood.is_near(-0.3644, 0.001)
  expect runs(mean, 2.035, 3.518) and runs(size, 2.815, no_limit) and runs(same, 2.815, no_limit)
}

// The rest fit each model twice: as a textbook writes it, and in a form that cancels nothing.
fn expect_same_limits(report: Report, exact: Report) {
  expect report.log_likelihood.is_near(exact.log_likelihood, 0.005)
  for index, interval in report.intervals {
    other = exact.intervals[index]
    for (end, exact_end) in [(interval.lower, other.lower), (interval.upper, other.upper)] {
      if exact_end.limit() is some(limit) {
        expect end.label == exact_end.label
        expect end.reached.is_near(limit, 0.005 * max(limit.abs(), 0.1))
      } else {
        expect is_unbounded(end)
      }
    }
  }
}

// The ways in which people write a positive size as a parameter.
type Spelling = plain | logarithm | decades | negated

fn Spelling.parameter(self, size: F64) -> Parameter {
  match self {
    :plain => positive("size", size)
    :logarithm => free("size", size.ln())
    :decades => free("size", size.log10())
    :negated => free("size", -size.ln())
  }
}

fn Spelling.size(self, value: F64) -> F64 {
  match self {
    :plain => value
    :logarithm => value.exp()
    :decades => F64.pow(10.0, value)
    :negated => (-value).exp()
  }
}

// Returns the logarithm of (1 + 0/size) (1 + 1/size) ..., with `count` factors.
fn rising(size: F64, count: F64) -> F64 {
  math.sum(List.filled_by(count.to_int_clamped(0, 100), j => {
    if size > 1.0 { (F64(j) / size).log1p() } else { (size + F64(j)).ln() - size.ln() }
  }))
}

fn exact_count_score(counts: [F64], mean: F64, size: F64) -> F64 {
  math.sum_of(counts, y => rising(size, y) - (size + y) * (mean / size).log1p() + y * mean.ln())
}

fn successes(edit rng: random.Rng, trials: Size, chance: F64) -> F64 {
  F64(List.filled_by(trials, _ => rng.chance(chance)).count(is_success => is_success))
}

test "rounding changes no limit of a negative binomial, wherever its size starts" {
  var rng = random.new(each(0..8))
  spelling = each(Spelling.all)
  counts = List.filled_by(20, _ => successes(edit rng, 60, 0.03 + 0.04 * rng.float()))

  // Another program's fit may have stopped anywhere on the plateau, even deep in the rounding.
  parameters = [positive("mean", 3.0), spelling.parameter(each(5.0, 1e5, 1e9, 1e13))]
  expect_same_limits(
    profile(parameters, p => count_score(counts, p[0], spelling.size(p[1]))),
    profile(
      [positive("mean", 3.0), spelling.parameter(5.0)],
      p => exact_count_score(counts, p[0], spelling.size(p[1])),
    ),
  )
}

// A beta-binomial, of ten trials each time.
fn share_score(counts: [F64], a: F64, b: F64) -> F64 {
  math.sum_of(counts, y => {
    (y + a).ln_gamma()
      + (10.0 - y + b).ln_gamma()
      - (10.0 + a + b).ln_gamma()
      - a.ln_gamma()
      - b.ln_gamma()
      + (a + b).ln_gamma()
  })
}

fn exact_share_score(counts: [F64], a: F64, b: F64) -> F64 {
  math.sum_of(counts, y => {
    rising(a, y)
      + rising(b, 10.0 - y)
      - rising(a + b, 10.0)
      + y * (a / (a + b)).ln()
      + (10.0 - y) * (b / (a + b)).ln()
  })
}

fn draw_shares(seed: Int) -> List<F64> {
  var rng = random.new(seed)
  List.filled_by(12, _ => successes(edit rng, 10, 0.3 + 0.1 * rng.float()))
}

test "nor of a beta-binomial" {
  counts = draw_shares(each(0..12))
  spelling = each(Spelling.all)
  parameters = [
    Parameter { name: "share", start: 0.3, lower: 0.0, upper: 1.0 },
    spelling.parameter(10.0),
  ]

  expect_same_limits(
    profile(parameters, p => {
      size = spelling.size(p[1])
      share_score(counts, p[0] * size, (1.0 - p[0]) * size)
    }),
    profile(parameters, p => {
      size = spelling.size(p[1])
      exact_share_score(counts, p[0] * size, (1.0 - p[0]) * size)
    }),
  )
}

fn student_score(data: [F64], p: [F64], freedom: F64, is_exact: Bool) -> F64 {
  height = if is_exact and freedom > 1e3 {
    -0.25 / freedom
  } else {
    ((freedom + 1.0) / 2.0).ln_gamma() - (freedom / 2.0).ln_gamma() - (freedom / 2.0).ln() / 2.0
  }

  math.sum_of(data, y => {
    excess = ((y - p[0]) / p[1]).powi(2) / freedom
    tail = if is_exact { excess.log1p() } else { (1.0 + excess).ln() }
    height - p[1].ln() - (freedom + 1.0) / 2.0 * tail
  })
}

test "nor of a Student's t" {
  var rng = random.new(each(0..6))
  spelling = each(Spelling.all)
  data = List.filled_by(25, _ => rng.normal())
  parameters = [free("center", 0.0), positive("spread", 1.0), spelling.parameter(5.0)]
  expect_same_limits(
    profile(parameters, p => student_score(data, p, spelling.size(p[2]), false)),
    profile(parameters, p => student_score(data, p, spelling.size(p[2]), true)),
  )
}

test "a score that rounding has wiped out altogether isn't a better fit" {
  counts = draw_shares(0)
  report = profile([free("log_a", 1.0), free("log_b", 1.5)], p => {
    share_score(counts, p[0].exp(), p[1].exp())
  })

  expect report.log_likelihood.is_near(-76.38, 0.005)
  expect report.intervals.all(interval => is_unbounded(interval.upper))
}

test "rounding changes no limit where two sizes run off together" {
  counts = draw_shares(each(0..16))
  spelling = each(Spelling.all)
  parameters = [
    Parameter { ..spelling.parameter(3.0), name: "a" },
    Parameter { ..spelling.parameter(5.0), name: "b" },
  ]

  expect_same_limits(
    profile(parameters, p => share_score(counts, spelling.size(p[0]), spelling.size(p[1]))),
    profile(parameters, p => exact_share_score(counts, spelling.size(p[0]), spelling.size(p[1]))),
  )
}
