// Searches for just the quantities that are named.
import likelihood { Options, Problem, profile, summary }
import ./helpers { crosses_at, is_at, is_left, is_unbounded, labels, no_limit }
import ./models { arms, decay, example, pole, trial, twin_peaks }

test "one parameter of many takes few calls, and the others still compensate" {
  report = trial().search(Options { only: ["ratio"] })
  (named, last_rate) = (report.intervals[0], report.intervals[30])
  expect crosses_at(named, 0.4314, 0.5551) and report.calls < 40_000
  expect named.lower.compensations.size == 30
  expect named.lower.compensations.all(mover => mover.shift > 0.0)
  expect report.intervals.size == 32 and last_rate.estimate.is_near(38.93, 0.01)
  expect report.intervals[1..].all(interval => is_left(interval, :not_asked))
  expect summary(report).lines().map(line => line.words().first() else "")
    == ["estimate", "ratio", "upper"]
}

test "a derived quantity doesn't pay for the parameters that aren't in its formula" {
  report = trial().search(Options { only: ["efficacy"] })
  expect crosses_at(report.intervals[31], 0.4449, 0.5686) and report.calls < 80_000
  expect report.intervals[..31].all(interval => is_left(interval, :not_asked))
}

test "the intervals keep their usual places and limits, whatever order they're named in" {
  names: List<Text> = ["mean", "spread", "variation"]
  (first, step, count) = (each(0..3), each(1, 2), each(1..=3))
  only = List.filled_by(count, i => names[(first + i * step) % 3])
  report = example().search(Options { only })
  for index, (lower, upper) in [(3.992, 8.008), (0.8998, 3.877), (0.1466, 0.7674)] {
    interval = report.intervals[index]
    is_named = only.has(interval.name)
    expect if is_named { crosses_at(interval, lower, upper) } else { is_left(interval, :not_asked) }
  }
}

test "a ratio that's named alone is still open if its divisor may be zero" {
  expect is_left(pole().search(Options { only: ["b / a"] }).intervals[2], :out_of_reach)
}

test "one that's infinite at the best fit still gets its limit" {
  risk = arms(5.0).search(Options { only: ["p1 / p0"] }).intervals[2]
  expect risk.estimate == no_limit
  expect is_at(risk.lower, :crossing, 2.318) and is_unbounded(risk.upper)
}

test "a derived quantity with no value only fails the search if it's named" {
  model = arms(0.0)
  report = profile(model.parameters, p => model.score(p), model.derived, Options { only: ["p1"] })
  [p1, _, risk] = report.intervals else panic("there are three")
  expect is_at(p1.lower, :bound, 0.0) and is_at(p1.upper, :crossing, 0.09157)
  expect risk.estimate.is_nan() and is_left(risk, :not_asked)
  expect model.search(Options { only: ["p1", "p1 / p0"] }) fails Problem.bad_derived("p1 / p0")

  // So it is if nothing can move.
  var still = arms(5.0)
  for edit parameter in still.parameters { parameter.is_fixed = true }
  expect is_left(still.search(Options { only: ["p0"] }).intervals[2], :not_asked)
  expect still.search(Options { only: ["p1 / p0"] }) fails Problem.bad_derived("p1 / p0")
}

test "a decay's rate doesn't pay for the ridge that the others are on" {
  report = decay().search(Options { only: ["k"] })
  k = report.intervals[1]
  expect is_at(k.lower, :bound, 0.0) and is_at(k.upper, :crossing, 0.1298)
  expect report.calls < 120_000
}

test "a higher peak that the first fit's probes touch counts, though its curve is skipped" {
  report = twin_peaks(3.0).search(Options { only: ["b"] })
  expect report.log_likelihood.is_near(1.099, 0.001) and report.restarts == 1
  expect crosses_at(report.intervals[0], -1.96, 1.96)
}

test "a fixed parameter keeps its one point, named or not" {
  only: List<Text> = if each(false, true) { ["spread", "mean"] } else { ["mean"] }
  [mean, spread, _] = example(true).search(Options { only }).intervals else panic("there are three")
  expect crosses_at(mean, 4.432, 7.568)
  expect labels(spread) == (:bound, :bound) and spread.curve.map(point => point.value) == [1.6]
}

fn search_without_calls(only: [Text]) {
  model = example()
  _ = profile(model.parameters, _ => panic("it was called"), model.derived, Options { only })
}

test "a name that's unknown or repeated fails before the model is called" {
  expect search_without_calls(["mean", "median"]) fails Problem.unknown_name("median")
  expect search_without_calls(["mean", "spread", "mean"]) fails Problem.repeated_name("mean")
  expect "{Problem.unknown_name("median")}" == "no parameter or derived quantity is named median"
}
