// Searches that may only call the model so many times.
import likelihood { Derived, End, Options, Problem, Report, profile, summary }
import ./helpers { bell, crosses_at, free, is_at, is_left, is_unbounded, labels, z }
import ./models { Model, arms, decay, example, pole, trial, twin_peaks }

fn is_unfinished(end: End) -> Bool { end.label == :open(:out_of_calls) }

// Returns none if the calls ran out before there was a best fit.
fn cut_at(model: Model, max_calls: Int, only: [Text] = []) -> Report? {
  model.search(Options { only, max_calls }) catch Problem.out_of_calls(values) {
    expect model.score(values) >= model.score(model.parameters.map(parameter => parameter.start))
    none
  }
}

test "a later quantity never takes calls that an earlier one needs" {
  alone = trial().search(Options { only: ["r29"] })
  expect crosses_at(alone.intervals[30], 29.66, 50.01) and not alone.is_cut_short

  max_calls = alone.calls + each(0, 100)
  report = trial().search(Options { only: ["r29", "ratio"], max_calls })
  expect report.intervals[30] == alone.intervals[30]
  expect is_left(report.intervals[0], :out_of_calls) and is_left(report.intervals[1], :not_asked)
  expect report.is_cut_short and report.calls == max_calls
}

test "a report that's cut short is finished by running again from its best fit" {
  var model = trial()
  report = model.search(Options { max_calls: 40_000 })
  expect crosses_at(report.intervals[0], 0.4314, 0.5551)
  expect report.intervals[30..].all(interval => is_left(interval, :out_of_calls))

  for index, edit parameter in model.parameters { parameter.start = report.parameters[index] }
  rest = model.search(Options { only: ["r29", "efficacy"] })
  expect crosses_at(rest.intervals[30], 29.66, 50.01)
  expect crosses_at(rest.intervals[31], 0.4449, 0.5686)
}

test "with any budget, each end is the usual one or is unfinished, and they're finished in order" {
  set_time_limit(120s)
  full = example().search()
  for index, (lower, upper) in [(3.992, 8.008), (0.8998, 3.877), (0.1466, 0.7674)] {
    expect crosses_at(full.intervals[index], lower, upper)
  }

  var finished = 0
  for max_calls in 1..full.calls {
    report = cut_at(example(), max_calls) else continue
    expect report.is_cut_short and report.calls == max_calls

    // More calls never lose what was finished.
    if not is_unfinished(report.intervals[finished].lower) { finished += 1 }
    for index, interval in report.intervals {
      expect if index < finished {
        interval.curve == full.intervals[index].curve and labels(interval) == (:crossing, :crossing)
      } else {
        is_left(interval, :out_of_calls)
      }
    }
  }

  expect finished == 2 and not full.is_cut_short
  expect cut_at(example(), full.calls + each(0, 1)) == full
}

test "a search that runs out before it has a best fit fails with the best parameters so far" {
  expect example().search(Options { max_calls: 1 }) fails Problem.out_of_calls(start)
    and start == [6.0, 1.6]
  expect "{Problem.out_of_calls([6.0, 1.6])}"
    == "max_calls ran out before the fit had settled, at [6, 1.6]"

  model = trial()
  var highest = -F64.infinity()
  expect profile(
    model.parameters,
    p => {
      highest = max(highest, model.score(p))
      model.score(p)
    },
    options: Options { max_calls: each(2, 50, 1000, 5000) },
  ) fails Problem.out_of_calls(values) and model.score(values) == highest
}

test "a budget of no calls is refused without one" {
  options = Options { max_calls: 0 }
  expect profile(
    [free("a", 0.0)],
    _ => panic("it was called"),
    options: options,
  ) fails Problem.bad_option("max_calls")
}

test "a ratio whose divisor may be zero has no limit with any budget" {
  set_time_limit(120s)

  // Trying every budget would take a minute. Any one refit takes more calls than this skips.
  for max_calls in 1..pole().search(Options { only: ["b / a"] }).calls by 11 {
    report = cut_at(pole(), max_calls, ["b / a"]) else continue
    expect is_left(report.intervals[2], :out_of_calls)
  }
}

test "no budget makes an infinite estimate fail, and none lets a NaN pass" {
  set_time_limit(120s)
  for max_calls in 1..=arms(5.0).search(Options { only: ["p1 / p0"] }).calls {
    report = cut_at(arms(5.0), max_calls, ["p1 / p0"]) else continue
    risk = report.intervals[2]
    expect if report.is_cut_short {
      is_left(risk, :out_of_calls)
    } else {
      is_at(risk.lower, :crossing, 2.318) and is_unbounded(risk.upper)
    }
  }

  empty = arms(0.0)
  max_calls = profile(empty.parameters, p => empty.score(p)).calls - 1
  expect empty.search(Options { max_calls }) fails Problem.bad_derived("p1 / p0")
}

// Checks that no budget gives a report from the start's peak once a score has beaten 0.01.
fn expect_no_stale_report(model: Model, budgets: [Int], check: fn(Report)) {
  for max_calls in budgets {
    var highest = -F64.infinity()
    report = profile(
      model.parameters,
      p => {
        highest = max(highest, model.score(p))
        model.score(p)
      },
      options: Options { max_calls },
    ) catch Problem.out_of_calls(values) {
      expect highest <= 0.01 or model.score(values) > 0.01
      continue
    }

    if highest > 0.01 { check(report) }
  }
}

test "a higher peak that the first fit's probes touch isn't lost when the calls run out" {
  set_time_limit(120s)
  model = twin_peaks(3.0)
  expect_no_stale_report(model, List.filled_by(model.search().calls, i => i + 1), report => {
    a = report.intervals[1]
    expect report.log_likelihood.is_near(1.099, 0.001) and a.estimate.is_near(3.497, 0.005)
    expect if report.is_cut_short { is_left(a, :out_of_calls) } else { crosses_at(a, -1.282, 5.46) }
  })
}

// The higher peak is on a slant, so that only the second parameter's walk comes across it. It's far
// enough out to be checked for rounding error.
fn hidden_peak(p: [F64]) -> F64 {
  bell((p[1] - p[2]) / 0.01)
    + max(bell(p[0]) + bell(p[1]), 1.0 + bell(p[0] / 2.0) + bell((p[1] - 1.5) / 0.2))
}

test "nor is one that a later walk finds, even if there were no calls left to check it" {
  set_time_limit(120s)
  model = Model { parameters: ["x", "y", "z"].map(name => free(name, 0.0)), score: hidden_peak }
  expect_no_stale_report(
    model,
    List.filled_by(model.search().calls / 7, i => 7 * i + 1),
    report => { expect report.log_likelihood.is_near(1.0, 0.001) },
  )
}

// The second parameter's curve passes over a lesser peak, where the first is less well known.
fn lesser_peak(p: [F64]) -> F64 {
  max(bell(p[0]) + bell(p[1]), -0.3 + bell(p[0] / 2.0) + bell((p[1] - 1.4) / 0.2))
}

test "a limit that a later quantity's peak is wider than is open until it has been moved" {
  set_time_limit(120s)
  model = Model { parameters: [free("a", 0.0), free("b", 0.0)], score: lesser_peak }
  (alone, full) = (model.search(Options { only: ["a"] }), model.search())
  expect crosses_at(alone.intervals[0], -z, z) and crosses_at(full.intervals[0], -3.601, 3.601)

  var withdrawals = 0
  for max_calls in alone.calls..full.calls by 7 {
    var good_values = List<F64>()
    _ = profile(
      model.parameters,
      p => {
        if lesser_peak(p) > -1.9 { good_values.push(p[0]) }
        lesser_peak(p)
      },
      options: Options { max_calls },
    )

    a = model.search(Options { max_calls }).intervals[0]
    for (end, side) in [(a.lower, -1.0), (a.upper, 1.0)] {
      // The trials of a refit that's under way may be up to a stride past the fits that count.
      furthest = good_values.map(value => side * value).max_by(value => value) else 0.0
      if is_unfinished(end) {
        expect furthest > z
        withdrawals += 1
      } else {
        expect is_at(end, :crossing, side * z) and furthest < z + 0.8
      }
    }
  }

  expect withdrawals > 0
}

fn plain(p: [F64]) -> F64 { bell(p[0]) + bell(p[1] - 1.0) }
fn never_finite(_p: [F64]) -> F64 { F64.infinity() }

test "a quantity that has no finite value yet is unfinished, since a later curve may give it one" {
  derived = [Derived { name: "it", formula: never_finite }]
  model = Model { parameters: [free("a", 0.0), free("b", 1.0)], score: plain, derived }
  max_calls = model.search(Options { only: ["a", "b"] }).calls - 1
  it = model.search(Options { only: ["it", "a", "b"], max_calls }).intervals[2]
  expect is_unfinished(it.lower) and is_unbounded(it.upper)
}

fn penalized(p: [F64]) -> F64 {
  if p[0] < 0.0 or p[1] < 0.0 { -1e10 } else { bell(p[0] - 0.3) + bell(p[1] - 0.2 - p[0] / 2.0) }
}

fn twice(p: [F64]) -> F64 { 2.0 * p[0] }

test "a limit at a penalty is kept while later walks run into the same one" {
  derived = [Derived { name: "twice", formula: twice }]
  model = Model { parameters: [free("a", 1.0), free("b", 1.0)], score: penalized, derived }
  (least, most) = (model.search(Options { only: ["a"] }).calls, model.search().calls)
  report = model.search(Options { max_calls: least + (most - least) * each(0..20) / 20 })
  expect is_at(report.intervals[0].lower, :crossing, 0.0)
}

test "a ridge's open ends are never limits" {
  report = decay().search(Options { max_calls: each(20_000, 50_000, 100_000, 200_000) })
  [a, _, c, _, half] = report.intervals else panic("there are five")
  expect [a.upper, c.lower, half.upper].all(end => end.limit() is none)
}

test "a fixed parameter keeps its one point, and the summary says that the search stopped" {
  max_calls = example(true).search().calls - 1
  report = example(true).search(Options { only: ["variation", "spread"], max_calls })
  expect labels(report.intervals[1]) == (:bound, :bound)

  lines = summary(report).lines().map(line => line.words().list().join(" "))
  expect lines[1..] == [
    "spread 1.6 lower 1.6 bound",
    "upper 1.6 bound",
    "variation 0.2667 lower none open at 0.2667 (out of calls)",
    "upper none open at 0.2667 (out of calls)",
    "Stopped after {max_calls} calls.",
  ]
}

test "a search inside the model that runs out of calls fails this one, as any failure does" {
  expect profile(
    [free("a", 0.0)],
    p => {
      if p[0] < -1.9 and p[0] > -1.97 { _ = example().search(Options { max_calls: 1 }) }
      bell(p[0])
    },
    options: Options { max_calls: 10_000 },
  ) fails Problem.out_of_calls(start) and start == [6.0, 1.6]
}
