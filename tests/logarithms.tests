// Decays whose amplitude is written as a logarithm, which bends their ridge and makes it very thin.
import likelihood { Parameter, Report, profile }
import random
import ./helpers {
  crosses_at, curve_score, ends_at, expect_sound, free, is_at, is_unbounded, no_limit, positive,
  runs,
}
import ./plain { fit_line, good_lines }

const times: List<F64> = List.filled_by(10, i => F64(i))

fn profile_cheaply(parameters: [Parameter], model: fn([F64]) -> F64) -> Report {
  var calls = 0
  report = profile(parameters, p => {
    calls += 1
    expect calls < 3_000_000
    model(p)
  })

  expect_sound(report, parameters, model)
  report
}

type Shape = exponential | hyperbolic

// Returns the logarithm of how much of the amplitude is left.
fn Shape.log_left(self, k: F64, t: F64) -> F64 {
  match self {
    :exponential => -k * t
    :hyperbolic => -(1.0 + k * t).ln()
  }
}

fn profile_decay(ys: [F64], has_log_rate: Bool, shape: Shape = :exponential) -> Report {
  rate = if has_log_rate { free("lk", -3.0) } else { positive("k", 0.05) }
  profile_cheaply([free("la", 2.3), rate, free("c", 2.0), positive("s", 0.5)], p => {
    k = if has_log_rate { p[1].exp() } else { p[1] }
    curve_score(times, ys, p[3], t => p[2] + (p[0] + shape.log_left(k, t)).exp())
  })
}

test "a rate that may be zero ends at its bound, although the amplitude is a logarithm" {
  has_log_rate = each(false, true)
  report = profile_decay([12.0, 12.1, 10.6, 11.1, 10.1, 9.7, 10.4, 9.1, 8.7, 8.7], has_log_rate)
  [la, rate, c, s] = report.intervals else panic("there are four")
  if has_log_rate {
    expect is_unbounded(rate.lower) and is_at(rate.upper, :crossing, -1.341)
  } else {
    expect is_at(rate.lower, :bound, 0.0) and is_at(rate.upper, :crossing, 0.2615)
  }

  expect is_at(la.lower, :crossing, 1.226) and is_unbounded(la.upper)
  expect is_unbounded(c.lower) and is_at(c.upper, :crossing, 8.819)
  expect crosses_at(s, 0.2677, 0.6554)
}

test "so does one whose best fit is far out on the ridge" {
  report = profile_decay([12.0, 11.7, 10.8, 10.8, 10.7, 10.0, 10.2, 8.6, 8.7, 8.0], false)
  [la, k, c, s] = report.intervals else panic("there are four")
  expect is_at(k.lower, :bound, 0.0) and is_at(k.upper, :crossing, 0.08893)
  expect is_at(la.lower, :crossing, 1.911) and is_unbounded(la.upper)
  expect is_unbounded(c.lower) and is_at(c.upper, :crossing, 5.449)
  expect crosses_at(s, 0.2225, 0.5446)
}

// A decay this slow is as good as a straight line.
const slowest = 1e-6

// The plain profile has no logarithms. Each line's slope is the amplitude, and its intercept is the
// curve's first value.
fn expect_plain_ends(seed: Int, has_log_rate: Bool, shape: Shape) {
  var rng = random.new(seed)
  ys = times.map(t => 2.0 + 10.0 * (-0.05 * t).exp() + 0.4 * rng.normal())
  rates = List.filled_by(7500, i => slowest * (0.002 * F64(i)).exp())
  lines = rates.map(k => fit_line(k, times.map(t => shape.log_left(k, t).expm1()), ys))
  plain = good_lines(lines, none)
  (least_k, most_k) = plain.shapes()
  (least_a, most_a) = plain.limits(0.0, 1.0)
  (least_c, most_c) = plain.limits(1.0, -1.0)

  report = profile_decay(ys, has_log_rate, shape)
  [la, rate, c, _] = report.intervals else panic("there are four")
  expect report.log_likelihood.is_near(plain.best, 0.005)
  expect ends_at(la.lower, least_a.ln()) and c.upper.label == :crossing
  expect c.upper.reached.is_near(most_c, 0.005 * least_a)
  expect ends_at(rate.upper, if has_log_rate { most_k.ln() } else { most_k })
  if least_k > slowest {
    expect ends_at(rate.lower, if has_log_rate { least_k.ln() } else { least_k })
    expect ends_at(la.upper, most_a.ln()) and c.lower.label == :crossing
    expect c.lower.reached.is_near(least_c, 0.005 * most_a)
  } else {
    expect if has_log_rate { is_unbounded(rate.lower) } else { is_at(rate.lower, :bound, 0.0) }
    expect is_unbounded(la.upper) and is_unbounded(c.lower)
  }
}

test "a random decay gets the ends of its plain form, whichever parameters are logarithms" {
  set_time_limit(120s)
  expect_plain_ends(each(1..=16), each(false, true), each(Shape.all))
}

test "so does one whose walk strides to just short of the bound, and into the noise" {
  expect_plain_ends(31, false, :exponential)
}

test "a score that levels off a hair above the cutoff isn't cut short by a poor refit" {
  expect_plain_ends(1208, true, :exponential)
}
