// Models that the data doesn't pin down, where a poor refit would make up a limit.
import likelihood { Label, Options, Parameter, profile }
import math
import ./helpers { bell, expect_sound, free, labels, positive, spans, z }

const endless = Label.open(:out_of_reach)

test "a parameter that the model ignores is open at both ends, or runs to its bounds" {
  report = profile(
    [
      free("used", 0.0),
      free("ignored", 3.0),
      Parameter { name: "boxed", start: 3.0, lower: 1.0, upper: 9.0 },
    ],
    p => bell(p[0]),
  )

  expect spans(report.intervals[0], -z, z)
  expect labels(report.intervals[1]) == (endless, endless)
  expect labels(report.intervals[2]) == (:bound, :bound)
  expect report.intervals[2].lower.limit() == 1.0 and report.intervals[2].upper.limit() == 9.0
}

test "two parameters that only appear as a sum are both open" {
  error = each(1.0, 1e-3, 1e-6)
  report = profile([free("a", 2.0), free("b", 4.0)], p => bell((p[0] + p[1] - 6.0) / error))
  for interval in report.intervals { expect labels(interval) == (endless, endless) }
}

test "two positive parameters that only appear as a product run from their bound to no limit" {
  error = each(1.0, 1e-2, 1e-4)
  parameters = [positive("a", 2.0), positive("b", 3.0)]
  report = profile(parameters, p => bell((p[0] * p[1] - 6.0) / error))
  expect_sound(report, parameters, p => bell((p[0] * p[1] - 6.0) / error))
  for interval in report.intervals {
    expect labels(interval) == (:bound, endless) and interval.lower.limit() == 0.0
  }
}

test "so do three" {
  error = each(1.0, 1e-2)
  report = profile(
    [positive("a", 2.0), positive("b", 3.0), positive("c", 1.0)],
    p => bell((p[0] * p[1] / p[2] - 6.0) / error),
  )
  for interval in report.intervals { expect labels(interval) == (:bound, endless) }
}

test "a reaction that never saturates bounds its top speed only from below" {
  rates: List<(F64, F64)> = [(1.0, 1.05), (2.0, 1.98), (3.0, 2.95), (4.0, 3.8)]
  report = profile([positive("top_speed", 50.0), positive("half_point", 50.0)], p => {
    math.sum_of(rates, ((dose, rate)) => bell((rate - p[0] * dose / (p[1] + dose)) / 0.1))
  })

  for interval in report.intervals { expect labels(interval) == (:crossing, endless) }
}

test "an overflow in a separated logistic model isn't taken for a limit" {
  outcomes: List<(F64, F64)> = [(-2.0, 0.0), (-1.0, 0.0), (1.0, 1.0), (2.0, 1.0)]
  report = profile([free("intercept", 0.0), free("slope", 1.0)], p => {
    math.sum_of(outcomes, ((x, y)) => y * (p[0] + p[1] * x) - (1.0 + (p[0] + p[1] * x).exp()).ln())
  })

  overflowed = Label.open(:no_score)
  expect labels(report.intervals[0]) == (overflowed, overflowed)
  expect labels(report.intervals[1]) == (:crossing, overflowed)
}

test "a limit that's many powers of ten from the estimate is still a crossing" {
  report = profile([positive("rate", 1.0)], p => bell(p[0].ln() / 15.0))
  rate = report.intervals[0]
  expect rate.lower.label == :crossing and rate.lower.reached.ln().is_near(-15.0 * z, 1e-2)
  expect rate.upper.label == :crossing and rate.upper.reached.ln().is_near(15.0 * z, 1e-2)
}

test "a refit that's stuck on a lesser peak doesn't end the interval" {
  // The peak that the walk follows moves off and sinks. Another appears where it began.
  report = profile([free("a", 0.0), free("b", 0.0)], p => {
    max(bell(p[0]) + bell(p[1] - 5.0 * p[0]), -0.5 + bell(p[0] / 2.0) + bell(p[1]))
  })

  half = 2.0 * (z * z - 1.0).sqrt()
  expect spans(report.intervals[0], -half, half)
}

test "a wall that's part of the model doesn't hide a crossing" {
  // Ten uniform observations lie between 1 and 3, so the best fit has both of its edges on them.
  report = profile([free("low", 1.0), free("high", 3.0)], p => {
    if p[0] <= 1.0 and p[1] >= 3.0 { -10.0 * (p[1] - p[0]).ln() } else { -F64.infinity() }
  })

  high = report.intervals[1]
  expect labels(high) == (:open(:no_score), :crossing) and high.lower.reached == 3.0
  expect high.upper.reached.is_near(1.0 + 2.0 * (z * z / 20.0).exp(), 1e-4)
}

test "an interval doesn't rule out a good fit that another parameter's walk found" {
  // The ridge bends back on itself. Walking a follows its short arm, and walking b its long one.
  parameters = [free("a", 0.0), free("b", 0.0)]
  report = profile(parameters, hook)
  expect_sound(report, parameters, hook)
  expect labels(report.intervals[0]) == (:crossing, :crossing)
  expect report.intervals[0].upper.reached > 2.0
}

fn hook(p: [F64]) -> F64 {
  bell(p[1] / 2.0) + bell((p[0] - p[1] * (p[1] * p[1] - 3.0) / 10.0) * 20.0)
}

test "unbounded parameters stay put while an unrelated one is walked" {
  error = each(1.0, 0.2, 1e-3)
  parameters = [
    positive("a", 2.0),
    positive("b", 3.0),
    free("c", 1.0),
    free("d", 1.0),
    free("ignored", 1.0),
  ]
  report = profile(parameters, p => bell((p[0] * p[1] - 6.0) / error) + bell(p[2] + p[3] - 2.0))
  for (walked, bystanders) in [(0, [2, 3, 4]), (2, [0, 1, 4]), (4, [0, 1, 2])] {
    curve = report.intervals[walked].curve
    expect curve.size < 70
    for i in bystanders {
      expect curve.all(point => point.parameters[i].is_near(parameters[i].start, error / 100.0))
    }
  }
}

test "rounding in two huge offsets isn't taken for a limit" {
  (start, error) = each((1.7e9, 1e-3), (2.0, 1e-11))
  report =
    profile([free("a", start), free("b", 0.1)], p => bell((p[0] + p[1] - (start + 0.1)) / error))
  for interval in report.intervals { expect labels(interval) == (endless, endless) }
}

// Two arms wind out from the best fit, so each parameter's walk gets past the other's limit.
fn spiral(p: [F64]) -> F64 {
  radius = p[0].hypot(p[1])
  bell(radius / 40.0) + bell(3.0 * radius * (p[1].atan2(p[0]) - radius).sin())
}

test "walks that keep overtaking each other stop when they run out of steps" {
  max_steps = each(1..40)
  parameters = [free("a", 0.0), free("b", 0.0)]
  report = profile(parameters, spiral, options: Options { max_steps })
  expect_sound(report, parameters, spiral)

  // Each side may have one point more, from a leap.
  expect report.intervals.all(interval => interval.curve.size <= 2 * (max_steps + 1) + 1)
}
