// Scores that jump, as at a change point, or where a model returns a penalty for what it forbids.
import likelihood { Derived, Interval, Parameter, profile }
import math
import random
import ./helpers {
  bell, crosses_at, drop, ends_at, expect_sound, free, pooled_score, positive, runs, z,
}

test "a variance that a penalty keeps from going negative has limits on both sides" {
  studies = [(0.89, 0.2), (0.52, 0.023), (-0.05, 0.2), (0.32, 0.03), (0.53, 0.18)]
  report = profile([free("mean", 0.4), free("between", 0.05)], p => {
    if p[1] < 0.0 { -1e10 } else { pooled_score(studies, p[0], p[1]) }
  })

  [mean, between] = report.intervals else panic("there are two")
  expect ends_at(between.upper, 0.1446)
  expect between.lower.label == :crossing and between.lower.reached.is_near(0.0, 1e-9)
  expect runs(mean, 0.206, 0.6647)
}

test "a penalty gives the limits that a bound would, wherever it is and whichever side it's on" {
  var rng = random.new(each(0..40))
  (wall, side) = (each(0.0, 3.0, 2000.0), each(1.0, -1.0))
  (unit, penalty) = ((2.0 * rng.normal()).exp(), [-100.0, -1e10, -1e300][rng.below(3)])
  (peak, lean) = (wall + side * unit * 1.5 * rng.normal(), rng.normal())
  start = wall + side * unit * [0.0, 1.0][rng.below(2)]
  bounded = if side > 0.0 {
    Parameter { name: "a", start, lower: wall }
  } else {
    Parameter { name: "a", start, upper: wall }
  }

  exact = profile([bounded, free("b", 0.0)], p => leaning_score(p, peak, unit, lean))
  report = profile([free("a", start), free("b", 0.0)], p => {
    if side * p[0] < side * wall { penalty } else { leaning_score(p, peak, unit, lean) }
  })

  for index, interval in report.intervals {
    other = exact.intervals[index]
    margin = 0.002 * (other.upper.reached - other.lower.reached)
    for (end, exact_end) in [(interval.lower, other.lower), (interval.upper, other.upper)] {
      expect end.label == :crossing and end.reached.is_near(exact_end.reached, margin)
    }
  }
}

fn leaning_score(p: [F64], peak: F64, unit: F64, lean: F64) -> F64 {
  error = (p[0] - peak) / unit
  bell(error) + bell(p[1] - lean * error)
}

fn twice(p: [F64]) -> F64 { 2.0 * p[0] }
fn square(p: [F64]) -> F64 { p[0] * p[0] }
fn gap(p: [F64]) -> F64 { p[1] - p[0] }

test "a penalty ends a derived quantity's interval, unless it has no further values anyway" {
  report = profile([free("a", 1.0)], p => if p[0] < 0.0 { -100.0 } else { bell(p[0] - 1.0) }, [
    Derived { name: "twice", formula: twice },
    Derived { name: "square", formula: square },
  ])

  [a, doubled, squared] = report.intervals else panic("there are three")
  expect crosses_at(a, 0.0, 2.960) and crosses_at(doubled, 0.0, 5.920)
  expect squared.lower.label == :open(:stalled)
}

fn ordered_score(p: [F64], forbidden: F64) -> F64 {
  if p[0] > p[1] { forbidden } else { bell(p[0] - 1.0) + bell(p[1] - 2.0) }
}

test "means that have to be in order are at least 0 apart, if a penalty says so and not NaN" {
  (parameters, derived) =
    ([free("a", 1.0), free("b", 2.0)], [Derived { name: "gap", formula: gap }])
  report = profile(parameters, p => ordered_score(p, -1e10), derived)
  expect_sound(report, parameters, p => ordered_score(p, -1e10), derived)
  [a, b, between] = report.intervals else panic("there are three")
  expect crosses_at(between, 0.0, 3.772)
  expect crosses_at(a, -0.96, 2.793) and crosses_at(b, 0.2074, 3.96)

  unscored = profile(parameters, p => ordered_score(p, F64.nan()), derived)
  expect unscored.intervals[2].lower.label == :open(:no_score)
}

// The model forbids a negative `a`, and may forbid a negative `b`. With a slant, that first wall
// runs across both parameters.
data Walls { slant: F64, offset: F64, unit: F64, has_two: Bool }

fn Walls.plain(self, p: [F64]) -> List<F64> { [(p[0] - @offset) / @unit - @slant * p[1], p[1]] }

fn quantity(p: [F64], kind: Int) -> F64 {
  (a, b) = (p[0], p[1])
  [(-3.0 * a).exp(), a + b, a * b, a / (5.0 + b), a * a * a, a + b * b][kind]
}

fn walled_quantity(p: [F64], walls: Walls, kind: Int) -> F64 { quantity(walls.plain(p), kind) }

fn peak_score(p: [F64], peak: (F64, F64), lean: F64) -> F64 {
  bell(p[0] - peak.0) + bell(p[1] - peak.1 - lean * (p[0] - peak.0))
}

test "a penalty gives a derived quantity the limits that a bound would, as crossings" {
  set_time_limit(120s)
  var rng = random.new(each(0..20))
  kind = each(0..6)
  peak = (0.5 + rng.normal(), 0.7 + rng.normal())
  lean = 0.7 * rng.normal()
  walls = Walls {
    slant: [0.0, rng.normal()][rng.below(2)],
    offset: [0.0, 3.0][rng.below(2)],
    unit: (2.0 * rng.normal()).exp(),
    has_two: rng.chance(0.3),
  }

  bounded = [positive("a", 1.0), if walls.has_two { positive("b", 1.0) } else { free("b", 1.0) }]
  exact = profile(bounded, p => peak_score(p, peak, lean), [
    Derived { name: "it", formula: quantity(_, kind) },
  ]).intervals[2]

  form = rng.below(4)
  parameters = [free("a", walls.offset + walls.unit * (1.0 + walls.slant)), free("b", 1.0)]
  found = profile(
    parameters,
    p => {
      plain = walls.plain(p)
      score = peak_score(plain, peak, lean)
      is_forbidden = plain[0] < 0.0 or (walls.has_two and plain[1] < 0.0)
      if is_forbidden { [-100.0, -1e10, -1e300, score - 30.0][form] } else { score }
    },
    [Derived { name: "it", formula: walled_quantity(_, walls, kind) }],
  ).intervals[2]

  margin = 0.002 * (exact.upper.reached - exact.lower.reached)
  for (end, exact_end) in [(found.lower, exact.lower), (found.upper, exact.upper)] {
    expect end.label == :crossing and end.reached.is_near(exact_end.reached, margin)
  }
}

test "a jump only ends a derived interval if no refit makes up for it" {
  // Past the jump, the second parameter has to move a long way.
  (fall, shift) = (each(0.3, 1.0, 3.0), each(0.0, 10.0, 40.0))
  report = profile(
    [free("a", 0.5), free("b", 0.0)],
    p => {
      bell(p[0] - 0.5) + if p[0] < 0.0 { bell(p[1] - shift) - fall } else { bell(p[1]) }
    },
    [Derived { name: "twice", formula: twice }],
  )

  least = if fall < drop { 0.5 - (2.0 * (drop - fall)).sqrt() } else { 0.0 }
  expect crosses_at(report.intervals[2], 2.0 * least, 1.0 + 2.0 * z)
}

fn profile_slanting(seed: Int, has_two: Bool, fall: fn(F64) -> F64) -> (Interval, Interval) {
  var rng = random.new(seed)
  peak = (0.5 + rng.normal(), 0.7 + rng.normal())
  (lean, slant) = (0.7 * rng.normal(), rng.normal())
  (offset, unit) = ([0.0, 3.0][rng.below(2)], (2.0 * rng.normal()).exp())
  walls = Walls { slant, offset, unit, has_two }
  bounded = [positive("a", 1.0), if has_two { positive("b", 1.0) } else { free("b", 1.0) }]
  exact = profile(bounded, p => peak_score(p, peak, lean))
  found = profile([free("a", offset + unit * (1.0 + slant)), free("b", 1.0)], p => {
    plain = walls.plain(p)
    score = peak_score(plain, peak, lean)
    if plain[0] < 0.0 or (has_two and plain[1] < 0.0) { fall(score) } else { score }
  })

  (found.intervals[1], exact.intervals[1])
}

test "a penalty ends a parameter's interval as a crossing where it meets another" {
  (found, exact) = profile_slanting(each(370..400), true, _ => -1e10)
  expect found.lower.label == :crossing and found.lower.reached.is_near(exact.lower.reached, 1e-3)
}

test "placing the corner of two penalties ever more finely doesn't use up a walk's steps" {
  var rng = random.new(each(606, 42_206, 56_706, 135_206, 188_006))
  peak = (0.5 + rng.normal(), 0.7 + rng.normal())
  lean = 0.7 * rng.normal()
  derived = [1, 2, 0, 5].map(kind => Derived { name: "d{kind}", formula: quantity(_, kind) })
  report = profile([free("a", 1.0), free("b", 1.0)], p => {
    if p[0] < 0.0 or p[1] < 0.0 { -1e10 } else { peak_score(p, peak, lean) }
  }, derived)

  expect report.intervals[..2].all(interval => interval.lower.label == :crossing)
}

test "a refit that's caught behind a slanting jump doesn't make a crossing" {
  (found, exact) = profile_slanting(each(60..100), false, score => score - 30.0)
  for (end, exact_end) in [(found.lower, exact.lower), (found.upper, exact.upper)] {
    if end.limit() is some(limit) { expect limit.is_near(exact_end.reached, 1e-3) }
  }
}

// The readings are at 0, 1, 2 and so on. After the change they're at a new level, which may slope.
fn change_score(ys: [F64], slope: F64, p: [F64]) -> F64 {
  math.sum(List.filled_by(ys.size, i => {
    bell(ys[i] - if F64(i) > p[2] { p[1] + slope * (F64(i) - p[2]) } else { p[0] })
  }))
}

// Each level's best value is a mean.
fn best_for_change(ys: [F64], slope: F64, at: F64) -> F64 {
  count = at.floor().to_int_clamped(0, ys.size - 2) + 1
  after = List.filled_by(ys.size - count, i => ys[count + i] - slope * (F64(count + i) - at))
  change_score(ys, slope, [
    math.sum(ys[..count]) / F64(count),
    math.sum(after) / F64(after.size),
    at,
  ])
}

test "a change point's interval ends where its score jumps past the cutoff" {
  var rng = random.new(each(0..40))
  slope = each(0.0, 0.2)
  ys = List.filled_by(20, i => rng.normal() + if i > 9 { 2.0 + slope * F64(i - 9) } else { 0.0 })
  change = Parameter { name: "change", start: 9.5, lower: 0.5, upper: 18.5 }
  report =
    profile([free("before", 0.0), free("after", 2.0), change], p => change_score(ys, slope, p))

  cutoff = report.log_likelihood - drop
  for (end, side) in [(report.intervals[2].lower, -1.0), (report.intervals[2].upper, 1.0)] {
    expect best_for_change(ys, slope, end.reached - side * 1e-6) > cutoff
    if end.label != :bound {
      expect end.label == :crossing
        and best_for_change(ys, slope, end.reached + side * 1e-6) < cutoff
    }
  }
}
