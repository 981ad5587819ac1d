// Intervals for quantities that are worked out from the parameters.
import likelihood { Derived, Interval, Label, Parameter, Problem, profile }
import ./helpers { bell, ends_at, expect_sound, free, labels, no_limit, positive, runs, spans, z }

fn sum(p: [F64]) -> F64 { p[0] + p[1] }
fn product(p: [F64]) -> F64 { p[0] * p[1] }
fn ratio(p: [F64]) -> F64 { p[0] / p[1] }
fn radius(p: [F64]) -> F64 { p[0].hypot(p[1]) }
fn square(p: [F64]) -> F64 { p[0] * p[0] }
fn growth(p: [F64], rate: F64) -> F64 { (rate * p[0]).exp() }

fn interval_of(
  parameters: [Parameter],
  take formula: fn([F64]) -> F64,
  model: fn([F64]) -> F64,
) -> Interval {
  derived = [Derived { name: "it", formula }]
  report = profile(parameters, model, derived)
  expect_sound(report, parameters, model, derived)
  report.interval("it") else panic("no interval")
}

test "a sum's interval allows for correlation" {
  interval =
    interval_of([free("a", 0.0), free("b", 0.0)], sum, p => bell(p[0]) + bell(p[1] - 2.0 * p[0]))
  expect spans(interval, -z * F64.sqrt(10.0), z * F64.sqrt(10.0))
}

test "a ratio has Fieller's interval" {
  (a, b) = (3.0, each(2.5, 10.0))
  interval = interval_of([free("a", a), free("b", b)], ratio, p => bell(p[0] - a) + bell(p[1] - b))
  root = z * (a * a + b * b - z * z).sqrt()
  expect spans(interval, (a * b - root) / (b * b - z * z), (a * b + root) / (b * b - z * z))
}

test "a ratio whose divisor may be zero is open" {
  interval = interval_of(
    [free("a", 9.0), positive("b", 1.0)],
    ratio,
    p => bell(p[0] - 9.0) + bell(p[1] - 1.0),
  )
  expect labels(interval) == (:crossing, :open(:out_of_reach))
}

test "a curved quantity's interval is exact" {
  interval =
    interval_of([free("a", 3.0), free("b", 4.0)], radius, p => bell(p[0] - 3.0) + bell(p[1] - 4.0))
  expect spans(interval, 5.0 - z, 5.0 + z)
}

test "a product may be well known although its factors aren't" {
  interval = interval_of(
    [positive("a", 2.0), positive("b", 3.0)],
    product,
    p => bell((p[0] * p[1] - 6.0) * 10.0),
  )
  expect spans(interval, 6.0 - z / 10.0, 6.0 + z / 10.0)
}

test "transforming a parameter transforms its limits, however many powers of ten they span" {
  rate = each(0.001, 1.0, 5.0, -5.0, 15.0)
  interval = interval_of([free("a", 0.0)], growth(_, rate), p => bell(p[0]))
  expect labels(interval) == (:crossing, :crossing)
  expect (interval.lower.reached.ln() / rate.abs()).is_near(-z, 1e-4)
  expect (interval.upper.reached.ln() / rate.abs()).is_near(z, 1e-4)
}

test "a quantity that the parameters' bounds stop is at a bound" {
  interval = interval_of(
    [positive("a", 0.5), positive("b", 0.5)],
    sum,
    p => bell(p[0] - 0.5) + bell(p[1] - 0.5),
  )
  expect labels(interval) == (:bound, :crossing) and interval.lower.reached == 0.0
  expect labels(interval_of([positive("a", 0.5)], square, p => bell(p[0] - 0.5)))
    == (:bound, :crossing)
}

test "a quantity that has no further values isn't at a crossing or a bound" {
  start = each(0.0, 0.5)
  interval =
    interval_of([free("a", start), positive("b", 0.0)], square, p => bell(p[0] - start) - p[1])
  expect labels(interval) == (:open(:stalled), :crossing)
    and interval.lower.reached.is_near(0.0, 1e-4)
  expect interval.upper.reached.is_near((start + z).powi(2), 1e-3)
}

test "a quantity that runs into parameters with no score is open" {
  interval = interval_of([free("a", 0.0)], growth(_, 1.0), p => if p[0] > 1.0 {
    F64.nan()
  } else {
    bell(p[0])
  })

  expect labels(interval) == (:crossing, :open(:no_score))
}

test "a fixed parameter isn't moved to help a derived quantity" {
  fixed = Parameter { name: "b", start: 2.0, is_fixed: true }
  expect spans(interval_of([free("a", 0.0), fixed], sum, p => bell(p[0])), 2.0 - z, 2.0 + z)
  expect labels(interval_of([fixed], square, _ => 0.0)) == (:bound, :bound)
}

test "a derived quantity needs a value, and a name of its own" {
  parameters = [free("a", 0.0), free("b", 0.0)]
  expect profile(parameters, _ => 0.0, [
    Derived { name: "c", formula: ratio },
  ]) fails Problem.bad_derived("c")
  expect profile(parameters, _ => 0.0, [
    Derived { name: "a", formula: sum },
  ]) fails Problem.repeated_name("a")
}

test "a ratio whose divisor may have either sign is open at both ends" {
  interval =
    interval_of([free("a", 9.0), free("b", 1.0)], ratio, p => bell(p[0] - 9.0) + bell(p[1] - 1.0))
  expect labels(interval) == (:open(:out_of_reach), :open(:out_of_reach))
}

test "a square reaches as far as the further of its parameter's limits" {
  (a, b, lean) = (each(-0.3, -0.05, 0.0, 0.05, 0.3), 0.6, each(-1.1, 1.1))
  parameters = [free("a", a), positive("b", b)]
  report = profile(parameters, p => bell(p[0] - a - lean * (p[1] - b)) + bell(p[1] - b), [
    Derived { name: "square", formula: square },
  ])

  [own, _, squared] = report.intervals else panic("there are three")
  expect ends_at(squared.upper, max(own.lower.reached.powi(2), own.upper.reached.powi(2)))
}

// The second term is lost in rounding until its divisor is all but zero.
fn spike(p: [F64]) -> F64 { p[0] + 1e-200 / p[1] }

test "a quantity that's infinite at a good fit on another curve has no limit on that side" {
  interval =
    interval_of([free("a", 0.0), positive("b", 1.0)], spike, p => bell(p[0]) + bell(p[1] - 1.0))
  expect runs(interval, -z, no_limit)
}
