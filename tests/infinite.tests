// Derived quantities that are infinite at the best fit, as a ratio is whose divisor had no events.
import likelihood { Derived, Interval, Options, Parameter, Problem, Report, profile, summary }
import math
import random
import ./helpers {
  bell, crosses_at, drop, ends_at, expect_sound, free, is_at, is_unbounded, no_limit, positive,
  runs, solve, z,
}

fn times_log(count: F64, chance: F64) -> F64 {
  if count == 0.0 { 0.0 } else { count * chance.ln() }
}

fn arm_score(events: F64, size: F64, chance: F64) -> F64 {
  times_log(events, chance) + times_log(size - events, 1.0 - chance)
}

fn risk_ratio(p: [F64]) -> F64 { p[0] / p[1] }
fn log_inverse_ratio(p: [F64]) -> F64 { (p[1] / p[0]).ln() }
fn number_to_treat(p: [F64]) -> F64 { 1.0 / (p[0] - p[1]) }
fn mean_life(p: [F64]) -> F64 { 1.0 / p[0] }

fn sound_profile(parameters: [Parameter], model: fn([F64]) -> F64, derived: [Derived]) -> Report {
  report = profile(parameters, model, derived)
  expect_sound(report, parameters, model, derived)
  report
}

fn profile_arms(treated: F64, control: F64, size: F64, derived: [Derived]) -> Report {
  parameters = [
    Parameter { name: "p1", start: treated / size, lower: 0.0, upper: 1.0 },
    Parameter { name: "p0", start: control / size, lower: 0.0, upper: 1.0 },
  ]
  sound_profile(
    parameters,
    p => arm_score(treated, size, p[0]) + arm_score(control, size, p[1]),
    derived,
  )
}

fn is_at_least(interval: Interval, limit: F64) -> Bool {
  interval.estimate == no_limit
    and is_at(interval.lower, :crossing, limit)
    and is_unbounded(interval.upper)
}

fn is_at_most(interval: Interval, limit: F64) -> Bool {
  interval.estimate == -no_limit
    and is_unbounded(interval.lower)
    and is_at(interval.upper, :crossing, limit)
}

fn ratios() -> List<Derived> {
  [
    Derived { name: "ratio", formula: risk_ratio },
    Derived { name: "log", formula: log_inverse_ratio },
  ]
}

test "a risk ratio with no events in one arm has one limit" {
  report = profile_arms(5.0, 0.0, 20.0, ratios())
  [p1, p0, ratio, log] = report.intervals else panic("there are four")
  expect is_at_least(ratio, 2.318) and is_at_most(log, -0.8407)
  expect crosses_at(p1, 0.09782, 0.4625)
  expect is_at(p0.lower, :bound, 0.0) and is_at(p0.upper, :crossing, 0.09157)
  expect ratio.lower.compensations.map(mover => (mover.name, mover.shift > 0.0))
    == [("p0", true), ("p1", false)]
  expect ratio.upper.compensations.is_empty()

  rows = summary(report).lines().map(line => line.words().list())
  expect rows[5][..5] == ["ratio", "Infinity", "lower", "2.318", "crossing"]
  expect rows[7][..4] == ["log", "-Infinity", "lower", "none"]
  expect rows[8][..3] == ["upper", "-0.8407", "crossing"]
}

// Returns the best score for a risk ratio. The control's chance is a root of a quadratic.
fn best_for_ratio(events: F64, size: F64, ratio: F64) -> F64 {
  middle = ratio * size + size + events
  control = 2.0 * events / (middle + (middle * middle - 8.0 * size * ratio * events).sqrt())
  arm_score(events, size, min(ratio * control, 1.0)) + arm_score(0.0, size, control)
}

test "so has any such table, and its curve is the profile" {
  size = each(3.0, 20.0, 1000.0, 1e6)
  events = each(1.0, 2.0, (size / 2.0).ceil(), size)
  report = profile_arms(events, 0.0, size, ratios())
  limit = solve(60.0, -20.0, log => best_for_ratio(events, size, log.exp()))
  expect is_at_least(report.intervals[2], limit.exp())
  expect is_unbounded(report.intervals[3].lower) and report.intervals[3].upper.label == :crossing
  expect report.intervals[3].upper.reached.is_near(-limit, 0.002)

  finite = report.intervals[2].curve.filter(point => point.value.is_finite())
  expect finite.size >= 5
  for point in finite {
    expect point.log_likelihood.is_near(best_for_ratio(events, size, point.value), 1e-3)
  }
}

test "a test with no failures gives the least mean life" {
  derived = [Derived { name: "life", formula: mean_life }]
  report = sound_profile([positive("r", each(0.0, 0.01))], p => -1000.0 * p[0], derived)
  expect is_at_least(report.intervals[1], 520.6)
}

test "a quantity that good fits give either infinity is open at both ends" {
  report = profile_arms(5.0, 5.0, 20.0, [Derived { name: "it", formula: number_to_treat }])
  [p1, p0, treated] = report.intervals else panic("there are three")
  expect treated.estimate == no_limit and runs(treated, -no_limit, no_limit)
  expect crosses_at(p1, 0.09782, 0.4625) and crosses_at(p0, 0.09782, 0.4625)
}

fn hazard_ratio(p: [F64]) -> F64 { (1.0 - p[0]).ln() / (1.0 - p[1]).ln() }

test "an infinity whose sign comes of the sign of a zero makes up no limit" {
  size = each(3.0, 20.0, 200.0)
  hazard =
    profile_arms(2.0, 0.0, size, [Derived { name: "it", formula: hazard_ratio }]).intervals[2]
  expect hazard.estimate == -no_limit and runs(hazard, -no_limit, no_limit)

  events = each(0.0, size)
  treated = profile_arms(events, events, size, [
    Derived { name: "it", formula: number_to_treat },
  ]).intervals[2]
  expect runs(treated, -no_limit, no_limit)
}

test "one that's NaN at the best fit, or is never finite, still fails" {
  expect profile_arms(0.0, 0.0, 20.0, ratios()) fails Problem.bad_derived("ratio")

  rate = Parameter { name: "r", start: 0.0, is_fixed: true }
  other = Parameter { name: "x", start: 0.0, is_fixed: each(false, true) }
  expect profile([rate, other], p => bell(p[1]), [
    Derived { name: "life", formula: mean_life },
  ]) fails Problem.bad_derived("life")
  expect "{Problem.bad_derived("life")}"
    == "life is NaN at the best fit, or finite at no good fit that was found"
}

fn steep(p: [F64], kind: Int) -> F64 {
  [p[0].pow(-0.1), p[0].powi(-6), -(0.002 / p[0]).exp(), p[0].ln(), 1e9 - p[0].ln()][kind]
}

test "the limit is the formula's value at its parameter's limit, however steep the formula is" {
  kind = each(0..5)
  report = sound_profile([positive("r", 0.0)], p => -1000.0 * p[0], [
    Derived { name: "it", formula: steep(_, kind) },
  ])
  it = report.intervals[1]
  (near, far) = if it.estimate > 0.0 { (it.lower, it.upper) } else { (it.upper, it.lower) }
  (limit, other) = (steep([drop / 1000.0], kind), steep([1.002 * drop / 1000.0], kind))
  expect near.label == :crossing and near.reached.is_near(limit, (other - limit).abs())
  expect is_unbounded(far)
}

test "a bound or a penalty that comes first ends it as it would any other" {
  derived = [Derived { name: "life", formula: mean_life }]
  capped = Parameter { name: "r", start: 0.0, lower: 0.0, upper: 0.001 }
  expect is_at(
    sound_profile([capped], p => -1000.0 * p[0], derived).intervals[1].lower,
    :bound,
    1000.0,
  )

  report = sound_profile(
    [free("r", 0.0)],
    p => if 0.0 <= p[0] <= 0.001 { -1000.0 * p[0] } else { -1e10 },
    derived,
  )
  expect is_at_least(report.intervals[1], 1000.0)
}

fn total_life(p: [F64]) -> F64 { math.sum_of(p, rate => 1.0 / rate) }

test "a quantity that's infinite on every parameter's curve still gets its limit" {
  var rng = random.new(each(0..12))
  hours = List.filled_by(rng.between(2, 4), _ => 1000.0 * rng.normal().exp())
  parameters = List.filled_by(hours.size, i => positive("r{i}", 0.0))
  report = sound_profile(parameters, p => -math.dot(hours, p), [
    Derived { name: "total", formula: total_life },
  ])
  expect is_at_least(report.intervals[hours.size], math.sum_of(hours, h => h.sqrt()).powi(2) / drop)
}

fn bent_life(p: [F64], lean: F64) -> F64 { (6.0 - p[0].abs() - lean * p[0]) / p[1] }

// Each side of the first parameter has a peak, or they share one.
fn two_sided_score(a: F64, center: F64, apart: F64) -> F64 {
  max(bell(a - center - apart), bell(a - center + apart) - 0.2)
}

test "a formula's second branch counts, and so does a second peak where it's infinite too" {
  (center, apart, lean) = (each(-0.3, 0.1, 0.3), each(0.0, 1.2), each(-0.5, 0.0, 0.5))
  parameters = [free("a", center + apart), positive("r", 0.0)]
  report = sound_profile(parameters, p => two_sided_score(p[0], center, apart) - p[1], [
    Derived { name: "it", formula: bent_life(_, lean) },
  ])

  var least = no_limit
  for i in -4000..=4000 {
    a = F64(i) / 1000.0
    rate = drop + two_sided_score(a, center, apart)
    if rate > 0.0 { least = min(least, bent_life([a, rate], lean)) }
  }

  expect is_at_least(report.intervals[2], least)
}

test "a walk in from infinity keeps to its steps" {
  max_steps = each(1..12)
  (parameters, derived) = ([positive("r", 0.0)], [Derived { name: "life", formula: mean_life }])
  report = profile(parameters, p => -1000.0 * p[0], derived, Options { max_steps })
  expect_sound(report, parameters, p => -1000.0 * p[0], derived)
  expect report.intervals[1].curve.size <= max_steps + 2
  expect is_at_least(report.intervals[1], 520.6)
    or report.intervals[1].lower.label == :open(:out_of_steps)
}
