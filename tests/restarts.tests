// What happens when the start isn't the best fit.
import likelihood { Options, Problem, profile }
import ./helpers { bell, crosses_at, expect_sound, free, normal_score, positive, spans, z }

// The second parameter has a peak at 0, and one that's 10 higher at 3, across a shallow dip. The
// first is centered on the peak's position, and is tighter at the higher peak.
fn two_peaks(p: [F64]) -> F64 {
  max(bell(p[0]) + bell(p[1]), 10.0 + bell((p[0] - 0.5) * 2.0) + bell((p[1] - 3.0) * 3.0))
}

test "a better fit that a later walk finds changes the earlier intervals too" {
  parameters = [free("a", 0.0), free("b", 0.0)]
  var highest = -F64.infinity()
  report = profile(parameters, p => {
    highest = max(highest, two_peaks(p))
    two_peaks(p)
  })

  expect_sound(report, parameters, two_peaks)
  expect report.is_improved and report.restarts == 1
  expect highest <= report.log_likelihood + report.tolerance
  expect spans(report.intervals[0], 0.5 - z / 2.0, 0.5 + z / 2.0)
  expect spans(report.intervals[1], 3.0 - z / 3.0, 3.0 + z / 3.0)
}

fn narrow_peak(p: [F64]) -> F64 {
  narrow = (-((p[0] - 4.0).powi(2) + p[1] * p[1]) / 0.08).exp()
  ((bell(p[0]) + bell(p[1])).exp() + 30.0 * narrow).ln()
}

test "a higher peak that only the first fit's probes touch starts the search again" {
  parameters = [free("a", 0.0), free("b", 0.0)]
  report = profile(parameters, narrow_peak)
  expect_sound(report, parameters, narrow_peak)
  expect report.log_likelihood.is_near(3.401, 0.001) and report.restarts == 1
  expect report.parameters[0].is_near(4.0, 0.008) and report.parameters[1].is_near(0.0, 1e-4)
  expect crosses_at(report.intervals[0], 3.608, 4.392)
  expect crosses_at(report.intervals[1], -0.392, 0.392)
  expect report == profile(parameters, narrow_peak, options: Options { only: ["a", "b"] })
}

test "a report counts every call, including those before a better fit was found" {
  var calls = 0
  report = profile([free("a", 0.0), free("b", 0.0)], p => {
    calls += 1
    two_peaks(p)
  })

  expect report.restarts == 1 and report.calls == calls
}

test "a start that was never fitted is fitted first" {
  report = profile([free("a", 40.0), free("b", -7.0)], p => bell(p[0] - 1.0) + bell(p[1] - p[0]))
  expect report.is_improved and report.restarts == 0
  expect spans(report.intervals[0], 1.0 - z, 1.0 + z)
}

test "a start that's the best fit comes back unchanged" {
  report = profile([free("a", 1.001)], p => bell(p[0] - 1.0))
  expect report.parameters == [1.001] and not report.is_improved and report.restarts == 0
}

test "running out of restarts fails with the best fit so far, and gives no stale intervals" {
  options = Options { max_restarts: 0 }
  expect profile(
    [free("a", 0.0), free("b", 0.0)],
    two_peaks,
    options: options,
  ) fails Problem.no_maximum(values) and two_peaks(values) > 0.0
}

test "a likelihood with no maximum fails" {
  expect profile([free("a", 0.0)], p => p[0]) fails Problem.no_maximum(_)
  expect profile([free("a", 0.0)], p => if p[0] > 1.5 {
    F64.infinity()
  } else {
    bell(p[0])
  }) fails Problem.no_maximum(_)

  // One observation fits ever better as the spread shrinks.
  expect profile(
    [free("mean", 1.0), positive("spread", 1.0)],
    p => normal_score([2.0], p[0], p[1]),
  ) fails Problem.no_maximum(_)
}

// The top of the higher peak is noisy. The other peak is quiet, and lower than the start.
fn noisy_top(p: [F64], gap: F64) -> F64 {
  noise = if p[0].abs() < 0.05 { 0.05 * (1e9 * p[0]).sin() } else { 1e-7 * (1e9 * p[0]).sin() }
  max(bell(3.0 * p[0]), -0.1 + bell((p[0] - gap) * 2.0)) + noise
}

test "a start that isn't lost in rounding is never given up for a lower score" {
  (start, gap) = (each(0.06, 0.08, 0.1, -0.06), each(0.5, 0.8, 1.0, 1.5))
  report = profile([free("a", start)], p => noisy_top(p, gap))
  expect report.log_likelihood >= noisy_top([start], gap)
}

test "a noisy top that was given up as luck doesn't keep starting the search again" {
  (start, gap) = each(
    (-0.10090478574325086, 1.4398455751975079),
    (-0.06026495896596937, 0.9832516645413414),
    (-0.002258153709118055, 1.0200698849331886),
  )

  report = profile([free("a", start), free("b", 1.0)], p => noisy_top(p, gap) + bell(p[1]))
  expect report.log_likelihood.is_near(0.0, 0.02) and report.restarts < 10
}
