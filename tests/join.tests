// One report from a search that took several runs.
import likelihood { Options, Problem, Report, join, profile, summary }
import ./helpers { crosses_at, free, is_at, is_left, is_unbounded, labels, no_limit }
import ./models { arms, example }

// It finishes the mean, and nothing else.
fn first_run() -> Report {
  example().search(Options { max_calls: example().search(Options { only: ["mean"] }).calls + 100 })
}

fn has_all_six(report: Report) -> Bool {
  crosses_at(report.intervals[0], 3.992, 8.008)
    and crosses_at(report.intervals[1], 0.8998, 3.877)
    and crosses_at(report.intervals[2], 0.1466, 0.7674)
}

test "a report that was cut short is finished by a later run" {
  earlier = first_run()
  expect earlier.intervals[1..].all(interval => is_left(interval, :out_of_calls))

  later = example().after(earlier).search(Options { only: ["spread", "variation"] })
  report = example().join(earlier, later)
  mean = report.intervals[0]
  expect has_all_six(report) and mean == earlier.intervals[0]
  expect report.intervals[1..] == later.intervals[1..]
  for end in [mean.lower, mean.upper] {
    expect end.compensations.map(mover => (mover.name, mover.shift > 0.0)) == [("spread", true)]
  }

  expect report.calls == earlier.calls + later.calls
  expect report.is_improved and not later.is_improved
  expect not report.is_cut_short and summary(report).lines().size == 7
}

test "a joined report that's still cut short can be joined again" {
  first = first_run()
  model = example().after(first)
  max_calls = model.search(Options { only: ["spread"] }).calls + 100
  second = model.search(Options { only: ["spread", "variation"], max_calls })
  both = model.join(first, second)
  [mean, spread, variation] = both.intervals else panic("there are three")
  expect crosses_at(mean, 3.992, 8.008) and crosses_at(spread, 0.8998, 3.877)
  expect is_left(variation, :out_of_calls)
  expect summary(both).lines().last() == "Stopped after {first.calls + max_calls} calls."

  third = model.after(second).search(Options { only: ["variation"] })
  report = model.join(both, third)
  expect has_all_six(report) and not report.is_cut_short
  expect report.calls == first.calls + second.calls + third.calls
}

test "a quantity that neither run finished is out of calls if either says so" {
  alone = example().search(Options { only: ["mean"] })
  later = example().after(alone).search(Options { only: ["variation"] })
  report = example().join(alone, later)
  [mean, spread, variation] = report.intervals else panic("there are three")
  expect crosses_at(mean, 3.992, 8.008) and crosses_at(variation, 0.1466, 0.7674)
  expect is_left(spread, :not_asked) and not report.is_cut_short
  expect not summary(report).lines().any(line => line.starts_with("spread"))

  for cut in [example().join(first_run(), later), example().join(later, first_run())] {
    expect is_left(cut.intervals[1], :out_of_calls) and cut.is_cut_short
  }
}

test "an infinite estimate keeps its limit and its open end" {
  model = arms(5.0)
  earlier = model.search(Options { only: ["p1 / p0"] })
  later = model.after(earlier).search(Options { only: ["p1", "p0"] })
  [p1, p0, risk] = model.join(earlier, later).intervals else panic("there are three")
  expect crosses_at(p1, 0.09781, 0.4625)
  expect is_at(p0.lower, :bound, 0.0) and is_at(p0.upper, :crossing, 0.09157)
  expect risk.estimate == no_limit
  expect is_at(risk.lower, :crossing, 2.318) and is_unbounded(risk.upper)
}

test "a tie goes to the later report, and a fixed parameter stays in the summary" {
  model = example(true)
  earlier = model.search(Options { only: ["mean"] })
  later = model.after(earlier).search(Options { only: ["mean"], points_per_side: 10 })
  report = model.join(earlier, later)
  [mean, spread, _] = report.intervals else panic("there are three")
  expect crosses_at(mean, 4.432, 7.568)
  expect mean.curve == later.intervals[0].curve and mean.curve != earlier.intervals[0].curve
  expect labels(spread) == (:bound, :bound) and spread.curve.map(point => point.value) == [1.6]
  expect summary(report).lines().any(line => line.starts_with("spread"))
}

test "one finished end beats none, and two beat one" {
  full = example().search()
  var half = copy full
  half.intervals[0].upper.label = :open(:out_of_calls)
  other = example().search(Options { only: ["spread"] })
  expect example().join(half, other).intervals[0] == half.intervals[0]
  expect example().join(full, half).intervals[0] == full.intervals[0]
}

test "the tolerance is the later report's, and the restarts add up" {
  earlier = Report { ..first_run(), restarts: 2 }
  later = example().after(earlier).search(Options { only: ["spread"], tolerance: 1e-3 })
  report = example().join(earlier, Report { ..later, restarts: 3 })
  expect report.tolerance == 1e-3 and report.restarts == 5
  expect report.intervals[0] == earlier.intervals[0]
}

test "reports of different searches can't be joined" {
  model = example()
  usual = model.search()
  other = match each(0..3) {
    0 => model.search(Options { threshold: :confidence(0.9) })
    1 => profile(model.parameters, p => model.score(p))
    else => Report { ..usual, intervals: usual.intervals.reversed() }
  }

  expect model.join(usual, other) fails Problem.different_searches
  expect model.join(other, usual) fails Problem.different_searches
}

test "nor can reports of other quantities than those given" {
  model = example()
  usual = model.search()
  expect join(usual, usual, model.parameters) fails Problem.different_searches
  expect join(usual, usual, model.parameters.reversed(), model.derived) fails :different_searches
  expect join(usual, usual, model.parameters + [free("variation", 0.0)]) fails :different_searches
  expect "{Problem.different_searches}"
    == "the reports differ in their required drops, or aren't of the quantities given"
}
