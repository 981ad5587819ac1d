// Decays whose amplitude is written as a logarithm, which bends their ridge and makes it very thin.
import likelihood { Parameter, Report, profile }
import ./helpers { crosses_at, curve_score, expect_sound, free, is_at, is_unbounded, positive }

const times: List<F64> = List.filled_by(10, i => F64(i))

fn profile_cheaply(parameters: [Parameter], model: fn([F64]) -> F64) -> Report {
  var calls = 0
  report = profile(parameters, p => {
    calls += 1
    expect calls < 3_000_000
    model(p)
  })

  expect_sound(report, parameters, model)
  report
}

fn profile_decay(ys: [F64], has_log_rate: Bool) -> Report {
  rate = if has_log_rate { free("lk", -3.0) } else { positive("k", 0.05) }
  profile_cheaply([free("la", 2.3), rate, free("c", 2.0), positive("s", 0.5)], p => {
    k = if has_log_rate { p[1].exp() } else { p[1] }
    curve_score(times, ys, p[3], t => p[2] + (p[0] - k * t).exp())
  })
}

test "a rate that may be zero ends at its bound, although the amplitude is a logarithm" {
  has_log_rate = each(false, true)
  report = profile_decay([12.0, 12.1, 10.6, 11.1, 10.1, 9.7, 10.4, 9.1, 8.7, 8.7], has_log_rate)
  [la, rate, c, s] = report.intervals else panic("there are four")
  if has_log_rate {
    expect is_unbounded(rate.lower) and is_at(rate.upper, :crossing, -1.341)
  } else {
    expect is_at(rate.lower, :bound, 0.0) and is_at(rate.upper, :crossing, 0.2615)
  }

  expect is_at(la.lower, :crossing, 1.226) and is_unbounded(la.upper)
  expect is_unbounded(c.lower) and is_at(c.upper, :crossing, 8.819)
  expect crosses_at(s, 0.2677, 0.6554)
}

test "so does one whose best fit is far out on the ridge" {
  report = profile_decay([12.0, 11.7, 10.8, 10.8, 10.7, 10.0, 10.2, 8.6, 8.7, 8.0], false)
  [la, k, c, s] = report.intervals else panic("there are four")
  expect is_at(k.lower, :bound, 0.0) and is_at(k.upper, :crossing, 0.08893)
  expect is_at(la.lower, :crossing, 1.911) and is_unbounded(la.upper)
  expect is_unbounded(c.lower) and is_at(c.upper, :crossing, 5.449)
  expect crosses_at(s, 0.2225, 0.5446)
}
