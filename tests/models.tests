// Models that are searched in part, by naming some quantities or by limiting the calls.
import likelihood { Derived, Options, Parameter, Report, join, profile }
import math
import ./helpers { bell, curve_score, expect_sound, free, normal_score, positive }

pub data Model { parameters: List<Parameter>, score: fn([F64]) -> F64, derived: List<Derived> = [] }

// Runs a search, and checks what has to be true of any report.
pub fn Model.search(self, options: Options = Options {}) -> Report {
  var calls = 0
  report = profile(@parameters, p => {
    calls += 1
    expect calls <= (options.max_calls else calls)
    @score(p)
  }, @derived, options)

  expect report.calls == calls
  @check(report)
  report
}

// Returns the same model, starting from a report's best fit.
pub fn Model.after(self, report: Report) -> Model {
  var next = copy self
  for index, edit parameter in next.parameters { parameter.start = report.parameters[index] }
  next
}

// Joins two reports, and checks the same of that.
pub fn Model.join(self, earlier: Report, later: Report) -> Report {
  report = join(earlier, later, @parameters, @derived)
  @check(report)
  report
}

fn Model.check(self, report: Report) {
  expect report.is_cut_short == report.intervals.any(interval => {
    [interval.lower, interval.upper].any(end => end.label == :open(:out_of_calls))
  })

  expect_sound(report, @parameters, p => @score(p), @derived)
}

fn ratio(p: [F64], over: Int, under: Int) -> F64 { p[over] / p[under] }

fn times_log(count: F64, chance: F64) -> F64 {
  if count == 0.0 { 0.0 } else { count * chance.ln() }
}

fn poisson_score(count: Int, mean: F64) -> F64 { times_log(F64(count), mean) - mean }

fn trial_score(p: [F64]) -> F64 {
  math.sum(List.filled_by(30, j => {
    poisson_score(10 + j, p[j + 1]) + poisson_score(5 + j / 2, p[0] * p[j + 1])
  }))
}

fn efficacy(p: [F64]) -> F64 { 1.0 - p[0] }

// A trial at 30 sites, each with its own rate.
pub fn trial() -> Model {
  Model {
    parameters: [positive("ratio", 1.0)] + List.filled_by(30, j => positive("r{j}", 10.0)),
    score: trial_score,
    derived: [Derived { name: "efficacy", formula: efficacy }],
  }
}

fn example_score(p: [F64]) -> F64 { normal_score([4.0, 7.0, 5.0, 8.0], p[0], p[1]) }

// The example in README.md.
pub fn example(is_spread_fixed: Bool = false) -> Model {
  spread = Parameter { ..positive("spread", 1.6), is_fixed: is_spread_fixed }
  Model {
    parameters: [free("mean", 6.0), spread],
    score: example_score,
    derived: [Derived { name: "variation", formula: ratio(_, 1, 0) }],
  }
}

fn pole_score(p: [F64]) -> F64 { bell(p[0] - 1.0) + bell(p[1] - 3.0) }

// Good fits have the divisor on both sides of zero.
pub fn pole() -> Model {
  Model {
    parameters: [free("a", 1.0), free("b", 3.0)],
    score: pole_score,
    derived: [Derived { name: "b / a", formula: ratio(_, 1, 0) }],
  }
}

fn arms_score(p: [F64], events: F64) -> F64 {
  times_log(events, p[0]) + times_log(20.0 - events, 1.0 - p[0]) + times_log(20.0, 1.0 - p[1])
}

// Two arms of 20, of which the second has no events.
pub fn arms(events: F64) -> Model {
  Model {
    parameters: [
      Parameter { name: "p1", start: events / 20.0, lower: 0.0, upper: 1.0 },
      Parameter { name: "p0", start: 0.0, lower: 0.0, upper: 1.0 },
    ],
    score: arms_score(_, events),
    derived: [Derived { name: "p1 / p0", formula: ratio(_, 0, 1) }],
  }
}

fn twin_score(p: [F64], height: F64) -> F64 {
  bell(p[0]) + (bell(p[1]).exp() + height * bell(p[1] - 3.5).exp()).ln()
}

// The start is near one of the second parameter's peaks. The other is that many times as likely.
pub fn twin_peaks(height: F64) -> Model {
  Model { parameters: [free("b", 0.0), free("a", 0.0)], score: twin_score(_, height) }
}

const times: List<F64> = List.filled_by(10, i => F64(i))
const readings: List<F64> = [11.8, 10.2, 11.1, 10.8, 10.5, 9.8, 9.3, 9.2, 8.8, 7.9]

fn decay_score(p: [F64]) -> F64 {
  curve_score(times, readings, p[3], t => p[2] + p[0] * (-p[1] * t).exp())
}

fn half_life(p: [F64]) -> F64 { F64.ln(2.0) / p[1] }

// A decay whose ridge runs on for ever.
pub fn decay() -> Model {
  Model {
    parameters: [free("a", 10.0), positive("k", 0.05), free("c", 2.0), positive("s", 0.4)],
    score: decay_score,
    derived: [Derived { name: "half_life", formula: half_life }],
  }
}
