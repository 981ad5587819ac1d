// Joins in which one run has found something that bears on the other's limits.
import likelihood { Derived, Options, Report, join }
import random
import ./helpers { bell, crosses_at, free, is_left, labels, z }
import ./models { Model, example }

// Only the second parameter's walk comes across the higher peak, where the first is less well
// known.
fn higher_peak(p: [F64]) -> F64 {
  max(bell(p[0]) + bell(p[1]), 1.0 + bell((p[0] - 0.5) / 2.0) + bell((p[1] - 1.5) / 0.1))
}

fn twice(p: [F64]) -> F64 { 2.0 * p[0] }

fn two_of(take score: fn([F64]) -> F64) -> Model {
  derived = [Derived { name: "twice", formula: twice }]
  Model { parameters: [free("a", 0.0), free("b", 0.0)], score, derived }
}

test "an interval from a lesser fit is left unfinished, whichever report it's in" {
  model = two_of(higher_peak)
  low = model.search(Options { only: ["a"] })
  high = model.after(low).search(Options { only: ["b"] })
  expect crosses_at(low.intervals[0], -z, z) and high.log_likelihood.is_near(1.0, 1e-4)

  report = if each(false, true) { model.join(low, high) } else { model.join(high, low) }
  expect report.parameters == high.parameters and report.intervals[1] == high.intervals[1]
  expect is_left(report.intervals[0], :out_of_calls) and is_left(report.intervals[2], :not_asked)
  expect report.is_cut_short and report.is_improved and report.restarts == 1

  rest = model.after(report).search(Options { only: ["a"] })
  expect crosses_at(model.join(report, rest).intervals[0], 0.5 - 2.0 * z, 0.5 + 2.0 * z)
}

test "an interval from a fit that's as good keeps its limits, and takes the later estimate" {
  earlier = example().search(Options { only: ["mean", "variation"] })
  var model = example()
  model.parameters[0].start = 6.001
  model.parameters[1].start = 1.582
  later = model.search(Options { only: ["spread"] })
  report = model.join(earlier, later)
  expect report.parameters == [6.001, 1.582] and not report.is_cut_short
  for index in [0, 2] {
    expect report.intervals[index].lower == earlier.intervals[index].lower
    expect report.intervals[index].upper == earlier.intervals[index].upper
  }
}

fn flat(p: [F64]) -> F64 { bell(p[0] + p[1]) }
fn ratio(p: [F64]) -> F64 { p[0] / p[1] }

test "a quantity that has no value at the later best fit is left unfinished" {
  model = Model { ..two_of(flat), derived: [Derived { name: "ratio", formula: ratio }] }
  elsewhere = Model { ..model, parameters: [free("a", 1.0), free("b", -1.0)] }
  (earlier, later) = (elsewhere.search(), model.search(Options { only: ["a"] }))
  it = join(earlier, later, model.parameters, model.derived).intervals[2]
  expect it.estimate.is_nan() and is_left(it, :out_of_calls)
}

// The second parameter's walk leads onto a shelf, where the first is far past its own walk's limit.
fn shelf(p: [F64]) -> F64 {
  bell(p[1]) + if p[1] < 1.0 { bell(p[0]) } else { bell((p[0] - 3.0) * p[1]) }
}

test "a limit that a good fit of the other run's is past is left unfinished" {
  model = two_of(shelf)
  (narrow, other) =
    (model.search(Options { only: ["a", "twice"] }), model.search(Options { only: ["b"] }))
  expect crosses_at(narrow.intervals[0], -z, z)

  report = if each(false, true) { model.join(narrow, other) } else { model.join(other, narrow) }
  for index in [0, 2] {
    expect report.intervals[index].lower == narrow.intervals[index].lower
    expect report.intervals[index].upper.label == :open(:out_of_calls)
  }

  expect report.intervals[1] == other.intervals[1] and report.is_cut_short

  // A run that walks all three moves those limits. Its intervals then win, even if it's the
  // earlier.
  full = model.search()
  expect full.intervals[0].upper.limit() is some(limit) and limit > 3.0
  expect model.join(report, full).intervals == full.intervals
  expect model.join(full, narrow).intervals == full.intervals
}

fn walled(p: [F64], peak: F64, slant: F64) -> F64 {
  if p[0] < slant * p[1] { -1e10 } else { bell(p[0] - peak) + bell(p[1] - p[0] / 2.0) }
}

fn clearance(p: [F64], slant: F64) -> F64 { p[0] - slant * p[1] }

test "a limit at a penalty is kept when another run places the same jump more finely" {
  var rng = random.new(each(0..60))
  (peak, slant) = (0.5 + rng.normal(), each(0.0, 0.7))
  model = Model {
    parameters: [free("a", 1.0), free("b", 0.0)],
    score: walled(_, peak, slant),
    derived: [Derived { name: "clearance", formula: clearance(_, slant) }],
  }

  earlier = model.search(Options { only: ["clearance"] })
  later = model.after(earlier).search(Options { only: ["a", "b"] })
  report = model.join(earlier, later)
  for index, interval in report.intervals {
    own = (if index < 2 { later } else { earlier }).intervals[index]
    expect labels(interval) == labels(own)
    expect interval.lower.reached.is_near(own.lower.reached, 1e-9)
    expect interval.upper.reached.is_near(own.upper.reached, 1e-9)
  }
}

// Only the second parameter's curve passes over the lesser peak. It never shows how wide that is.
fn lesser_peak(p: [F64], spread: F64) -> F64 {
  max(bell(p[0]) + bell(p[1]), -0.3 + bell((p[0] - 0.5) / spread) + bell((p[1] - 1.4) / 0.2))
}

test "a crossing that a peak on the other run's curve fits beyond is left unfinished" {
  (spread, is_low_wider, is_high_wider) =
    each((0.5, false, false), (1.0, false, true), (2.0, true, true))
  model = two_of(lesser_peak(_, spread))
  (narrow, other) =
    (model.search(Options { only: ["a", "twice"] }), model.search(Options { only: ["b"] }))
  expect crosses_at(narrow.intervals[0], -z, z)

  // The peak is remembered by a report that's joined again.
  report = match each(0..3) {
    0 => model.join(narrow, other)
    1 => model.join(other, narrow)
    else => model.join(model.join(other, model.search(Options { only: ["twice"] })), narrow)
  }

  full = model.search()
  for index in [0, 2] {
    (joined, own, true_one) =
      (report.intervals[index], narrow.intervals[index], full.intervals[index])
    expect (true_one.lower.reached < own.lower.reached - 0.01) == is_low_wider
    expect (true_one.upper.reached > own.upper.reached + 0.01) == is_high_wider
    expect joined.lower.label == if is_low_wider { :open(:out_of_calls) } else { :crossing }
    expect joined.upper.label == if is_high_wider { :open(:out_of_calls) } else { :crossing }
  }

  expect model.join(report, full) == Report { ..full, calls: report.calls + full.calls }
}

// The lesser peak is steeper than its curvature suggests.
fn steep_peak(p: [F64]) -> F64 {
  max(bell(p[0]) + bell(p[1]), -0.3 + bell(p[0] / 2.0) - p[0].powi(4) + bell((p[1] - 1.4) / 0.2))
}

test "a crossing that its own run has checked against the same peak is kept" {
  model = two_of(steep_peak)
  earlier = model.search(Options { only: ["a", "b"] })
  later = model.search(Options { only: ["b"], points_per_side: 7 })
  expect crosses_at(model.join(earlier, later).intervals[0], -z, z)
}

test "a peak that a run had no calls left to follow isn't taken as checked" {
  model = two_of(lesser_peak(_, 2.0))
  (least, other) =
    (model.search(Options { only: ["a"] }).calls, model.search(Options { only: ["b"] }))
  for max_calls in least..model.search(Options { only: ["a", "b"] }).calls by 7 {
    cut = model.search(Options { only: ["a", "b"], max_calls })
    expect is_left(model.join(cut, other).intervals[0], :out_of_calls)
  }
}
