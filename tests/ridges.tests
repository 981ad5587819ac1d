// Models whose best fit may lie ever further out along a ridge, where rounding swamps their score.
import likelihood { Derived, End, Parameter, Report, profile }
import random
import ./helpers {
  curve_score, ends_at, expect_sound, free, is_unbounded, labels, no_limit, normal_score, positive,
  runs,
}
import ./plain { GoodLines, fit_line, good_lines }

const times: List<F64> = List.filled_by(10, i => F64(i))
const readings: List<F64> = [11.8, 10.2, 11.1, 10.8, 10.5, 9.8, 9.3, 9.2, 8.8, 7.9]

fn decay_score(ys: [F64], p: [F64]) -> F64 {
  curve_score(times, ys, p[3], t => p[2] + p[0] * (-p[1] * t).exp())
}

fn half_life(p: [F64]) -> F64 { F64.ln(2.0) / p[1] }

fn noise(start: F64, is_fixed: Bool = false) -> Parameter {
  Parameter { name: "s", start, lower: 0.0, is_fixed }
}

fn profile_decay(start: (F64, F64, F64), s: Parameter, model: fn([F64]) -> F64) -> Report {
  parameters = [free("a", start.0), positive("k", start.1), free("c", start.2), s]
  derived = [Derived { name: "half_life", formula: half_life }]
  report = profile(parameters, model, derived)
  expect_sound(report, parameters, model, derived)
  report
}

fn admits_zero(end: End) -> Bool {
  is_unbounded(end) or (end.label == :bound and end.reached == 0.0)
}

fn expect_limits_of_readings(report: Report) {
  [a, k, c, s, half] = report.intervals else panic("there are five")
  expect report.log_likelihood.is_near(4.163, 0.005)
  expect runs(a, 4.375, no_limit) and runs(c, -no_limit, 7.289)
  expect admits_zero(k.lower) and ends_at(k.upper, 0.1298)
  expect runs(s, 0.2728, 0.6679) and runs(half, 5.339, no_limit)
}

test "a decay that never flattens is only limited on one side" {
  start = each((10.0, 0.05, 2.0), (400.0, 0.001, -388.5))
  expect_limits_of_readings(profile_decay(start, noise(0.4), p => decay_score(readings, p)))
}

test "so is one whose noise is known" {
  report = profile_decay((10.0, 0.05, 2.0), noise(0.4, true), p => decay_score(readings, p))
  [a, k, c, _, half] = report.intervals else panic("there are five")
  expect report.log_likelihood.is_near(4.163, 0.005)
  expect runs(a, 4.863, no_limit) and runs(c, -no_limit, 6.802) and runs(half, 6.264, no_limit)
  expect admits_zero(k.lower) and ends_at(k.upper, 0.1107)
}

const doses: List<F64> = [1.0, 3.0, 10.0, 30.0, 100.0, 300.0, 1000.0, 3000.0, 10000.0]
const responses: List<F64> = [105.0, 102.0, 104.0, 99.0, 101.0, 94.0, 91.0, 79.0, 53.0]

fn response_score(p: [F64]) -> F64 {
  curve_score(
    doses,
    responses,
    p[4],
    dose => p[1] + (p[0] - p[1]) / (1.0 + (dose / p[2]).pow(p[3])),
  )
}

test "a response with no lower plateau has no lowest bottom" {
  // Each start meets different rounding errors on the way out.
  top = free("top", 100.0 + F64(each(0..8)))
  parameters = [top, free("bottom", 0.0), positive("ic50", 1e4), positive("h", 1.0), noise(2.0)]
  report = profile(parameters, response_score)
  expect_sound(report, parameters, response_score)

  [_, bottom, ic50, h, _] = report.intervals else panic("there are five")
  expect report.log_likelihood.is_near(-8.851, 0.005)
  expect runs(bottom, -no_limit, -1.784)
    and runs(ic50, 11829.0, no_limit)
    and runs(h, 0.4678, 0.8487)
}

test "a real limit on a large number is a crossing" {
  data = [0.01, -0.02, 0.005, 0.0].map(x => 1.7e9 + x)
  mean =
    profile([free("mean", 1.7e9), noise(0.01)], p => normal_score(data, p[0], p[1])).intervals[0]
  expect labels(mean) == (:crossing, :crossing)
  expect (mean.lower.reached - 1.7e9).is_near(-0.0157, 7e-5)
  expect (mean.upper.reached - 1.7e9).is_near(0.0132, 6e-5)
}

fn draw_readings(seed: Int) -> List<F64> {
  var rng = random.new(seed)
  times.map(t => 2.0 + 10.0 * (-0.05 * t).exp() + 0.4 * rng.normal())
}

// A decay this slow is as good as a straight line.
const slowest = 1e-6

// Each line's slope is the amplitude, and its intercept is the curve's first value.
fn plain_decay(ys: [F64], s: Parameter) -> GoodLines {
  rates = List.filled_by(7000, i => slowest * (0.002 * F64(i)).exp())
  lines = rates.map(k => fit_line(k, times.map(t => (-k * t).expm1()), ys))
  good_lines(lines, if s.is_fixed { s.start } else { none })
}

fn expect_plain_limits(report: Report, plain: GoodLines) {
  [a, k, _, _, half] = report.intervals else panic("there are five")
  (least_a, most_a) = plain.limits(0.0, 1.0)
  (least_k, most_k) = plain.shapes()
  expect report.log_likelihood.is_near(plain.best, 0.005)
  expect ends_at(a.lower, least_a) and ends_at(k.upper, most_k)
  expect ends_at(half.lower, F64.ln(2.0) / most_k)
  if least_k == slowest {
    expect is_unbounded(a.upper) and admits_zero(k.lower) and is_unbounded(half.upper)
  } else {
    expect ends_at(a.upper, most_a) and ends_at(k.lower, least_k)
    expect ends_at(half.upper, F64.ln(2.0) / least_k)
  }
}

test "a random decay has just the limits that the plain profile gives" {
  ys = draw_readings(each(1..=30))
  s = noise(0.4, each(false, true))
  report = profile_decay((10.0, 0.05, 2.0), s, p => decay_score(ys, p))
  expect_plain_limits(report, plain_decay(ys, s))
}

// Here no parameter's last digit matters. The rounding is all inside the model.
fn fall_score(ys: [F64], p: [F64]) -> F64 {
  curve_score(times, ys, p[3], t => p[2] - p[0] * (1.0 - (-p[1] * t).exp()))
}

test "so has one that's written as a fall from its first value" {
  ys = draw_readings(each(1..=70))
  report = profile_decay((10.0, 0.05, 12.0), noise(0.4), p => fall_score(ys, p))
  plain = plain_decay(ys, noise(0.4))
  expect_plain_limits(report, plain)

  // The highest first value may need a fit from the near end of the ridge.
  (least_first, most_first) = plain.limits(1.0, 0.0)
  expect runs(report.intervals[2], least_first, most_first)
}

test "so has one that divides by its rate, and whose ridge runs into a bound" {
  ys = draw_readings(each(1..=40))
  plain = plain_decay(ys, noise(0.4))
  report = profile_decay((0.5, 0.05, 12.0), noise(0.4), p => {
    curve_score(times, ys, p[3], t => p[2] - p[0] * (1.0 - (-p[1] * t).exp()) / p[1])
  })

  [_, k, first, _, _] = report.intervals else panic("there are five")
  (least_k, most_k) = plain.shapes()
  (least_first, most_first) = plain.limits(1.0, 0.0)
  expect report.log_likelihood.is_near(plain.best, 0.005)
  expect if least_k == slowest { admits_zero(k.lower) } else { ends_at(k.lower, least_k) }
  expect ends_at(k.upper, most_k) and runs(first, least_first, most_first)
}

test "the near end of a ridge is found from however far out the best fit is" {
  amplitude = each(1e6, 1e10, 1e15)
  report = profile_decay((amplitude, 0.361212 / amplitude, 11.56545), noise(0.4), p => {
    curve_score(times, readings, p[3], t => p[2] + p[0] * (-p[1] * t).expm1())
  })

  expect_plain_limits(report, plain_decay(readings, noise(0.4)))
}

test "precise readings, whose ridge is too thin to climb, still get a report" {
  var rng = random.new(each(0..6))
  ys = times.map(t => 12.0 - 0.4 * t + 0.05 * rng.normal())
  report = profile_decay((10.0, 0.05, 2.0), noise(0.05), p => decay_score(ys, p))
  expect_plain_limits(report, plain_decay(ys, noise(0.05)))
}

// Such a start's own score may be far too high, so the report's can be lower.
test "a start that's already lost in rounding is brought back along its ridge" {
  amplitude = each(1e11, 1e13, 2e15)
  parameters = [
    free("a", amplitude),
    positive("k", 0.3612 / amplitude),
    free("c", 11.565 - amplitude),
    noise(0.4),
  ]
  derived = [Derived { name: "half_life", formula: half_life }]
  expect_limits_of_readings(profile(parameters, p => decay_score(readings, p), derived))
}

test "rounding that's as bad at the best fit as anywhere doesn't hide a limit" {
  offset = each(1.7e9, 1.7e11)
  var rng = random.new(each(0..3))
  ys = times.map(t => offset + 0.1 * t + 0.01 * rng.normal())
  report = profile([free("first", offset), free("slope", 0.1), noise(0.01)], p => {
    curve_score(times, ys, p[2], t => p[0] + p[1] * t)
  })

  (least, most) = good_lines([fit_line(0.0, times, ys.map(y => y - offset))], none).limits(0.0, 1.0)
  slope = report.intervals[1]
  expect report.intervals.all(interval => labels(interval) == (:crossing, :crossing))
  expect slope.lower.reached.is_near(least, 5e-5) and slope.upper.reached.is_near(most, 5e-5)
}

test "a ridge is followed on logarithmic scales, where one stride can cross all of the noise" {
  set_time_limit(120s)
  has_baseline = each(false, true)
  parameters = [
    free("log_a", 2.3),
    free("log_k", -3.0),
    free("c", if has_baseline { 2.0 } else { 12.0 }),
    noise(0.4),
  ]
  report = profile(parameters, p => {
    plain = [p[0].exp(), p[1].exp(), p[2], p[3]]
    if has_baseline { decay_score(readings, plain) } else { fall_score(readings, plain) }
  })

  expect report.log_likelihood.is_near(4.163, 0.005)
  expect runs(report.intervals[0], F64.ln(4.375), no_limit)
  expect runs(report.intervals[1], -no_limit, F64.ln(0.1298))
}

fn calls_for(parameters: [Parameter], model: fn([F64]) -> F64, derived: [Derived] = []) -> Int {
  var calls = 0
  _ = profile(parameters, p => {
    calls += 1
    model(p)
  }, derived)

  calls
}

fn calls_for_decay(ys: [F64]) -> Int {
  calls_for(
    [free("a", 10.0), positive("k", 0.05), free("c", 2.0), noise(0.4)],
    p => decay_score(ys, p),
    [Derived { name: "half_life", formula: half_life }],
  )
}

// README.md gives these figures. Each limit is a little above what was measured.
test "a ridge takes about as many calls as it's said to" {
  expect calls_for_decay(readings) < 400_000

  parameters = [
    free("top", 100.0),
    free("bottom", 0.0),
    positive("ic50", 1e4),
    positive("h", 1.0),
    noise(2.0),
  ]
  expect calls_for(parameters, response_score) < 890_000
}

// One fit's count swings with its rounding errors, and a total is steadier.
test "so do random decays, of which most have a ridge" {
  expect List.filled_by(30, i => calls_for_decay(draw_readings(i + 1))).sum() < 5_600_000
}
