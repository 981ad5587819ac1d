// Derived quantities that a parameter's bound stops.
import likelihood { Derived, End, profile }
import math
import ./helpers { bell, ends_at, free, positive }

// A meta-analysis, whose studies each have a finding and its variance.
fn pooled_score(studies: [(F64, F64)], mean: F64, between: F64) -> F64 {
  math.sum_of(studies, ((y, within)) => {
    spread = (within + between).sqrt()
    bell((y - mean) / spread) - spread.ln()
  })
}

fn is_bound_at(end: End, value: F64) -> Bool {
  end.label == :bound and end.reached.is_near(value, 1e-6)
}

fn root(p: [F64]) -> F64 { p[1].sqrt() }

test "a standard deviation ends at a bound when its variance does" {
  studies = [(0.7, 0.2), (0.9, 0.05), (0.2, 0.02), (0.3, 0.2)]
  parameters = [free("mu", 0.3), positive("tau2", 0.05)]
  derived = [Derived { name: "tau", formula: root }]
  report = profile(parameters, p => pooled_score(studies, p[0], p[1]), derived)
  [_, tau2, tau] = report.intervals else panic("there are three")
  expect is_bound_at(tau2.lower, 0.0) and ends_at(tau2.upper, 0.6346)
  expect is_bound_at(tau.lower, 0.0) and ends_at(tau.upper, 0.7966)
}
