// Joins in which one run has found something that bears on the other's limits.
import likelihood { Derived, Options, join }
import ./helpers { bell, crosses_at, free, is_left, z }
import ./models { Model, example }

// Only the second parameter's walk comes across the higher peak, where the first is less well
// known.
fn higher_peak(p: [F64]) -> F64 {
  max(bell(p[0]) + bell(p[1]), 1.0 + bell((p[0] - 0.5) / 2.0) + bell((p[1] - 1.5) / 0.1))
}

fn twice(p: [F64]) -> F64 { 2.0 * p[0] }

fn two_of(take score: fn([F64]) -> F64) -> Model {
  derived = [Derived { name: "twice", formula: twice }]
  Model { parameters: [free("a", 0.0), free("b", 0.0)], score, derived }
}

test "an interval from a lesser fit is left unfinished, whichever report it's in" {
  model = two_of(higher_peak)
  low = model.search(Options { only: ["a"] })
  high = model.after(low).search(Options { only: ["b"] })
  expect crosses_at(low.intervals[0], -z, z) and high.log_likelihood.is_near(1.0, 1e-4)

  report = if each(false, true) { model.join(low, high) } else { model.join(high, low) }
  expect report.parameters == high.parameters and report.intervals[1] == high.intervals[1]
  expect is_left(report.intervals[0], :out_of_calls) and is_left(report.intervals[2], :not_asked)
  expect report.is_cut_short and report.is_improved and report.restarts == 1

  rest = model.after(report).search(Options { only: ["a"] })
  expect crosses_at(model.join(report, rest).intervals[0], 0.5 - 2.0 * z, 0.5 + 2.0 * z)
}

test "an interval from a fit that's as good keeps its limits, and takes the later estimate" {
  earlier = example().search(Options { only: ["mean", "variation"] })
  var model = example()
  model.parameters[0].start = 6.001
  model.parameters[1].start = 1.582
  later = model.search(Options { only: ["spread"] })
  report = model.join(earlier, later)
  expect report.parameters == [6.001, 1.582] and not report.is_cut_short
  for index in [0, 2] {
    expect report.intervals[index].lower == earlier.intervals[index].lower
    expect report.intervals[index].upper == earlier.intervals[index].upper
  }
}

fn flat(p: [F64]) -> F64 { bell(p[0] + p[1]) }
fn ratio(p: [F64]) -> F64 { p[0] / p[1] }

test "a quantity that has no value at the later best fit is left unfinished" {
  model = Model { ..two_of(flat), derived: [Derived { name: "ratio", formula: ratio }] }
  elsewhere = Model { ..model, parameters: [free("a", 1.0), free("b", -1.0)] }
  (earlier, later) = (elsewhere.search(), model.search(Options { only: ["a"] }))
  it = join(earlier, later, model.parameters, model.derived).intervals[2]
  expect it.estimate.is_nan() and is_left(it, :out_of_calls)
}
