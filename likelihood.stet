// Confidence intervals from profile likelihoods, for any model that can score its parameters.

pub module

import ./src/budget { Budget }
import ./src/derived
import ./src/join as joining
import ./src/options
import ./src/parameters
import ./src/peak
import ./src/problem
import ./src/report
import ./src/restarts { survey_from_best }
import ./src/summary as tables

pub type Parameter = parameters.Parameter
pub type Derived = derived.Derived
pub type Options = options.Options
pub type Threshold = options.Threshold
pub type Problem = problem.Problem
pub type Report = report.Report
pub type Interval = report.Interval
pub type End = report.End
pub type Label = report.Label
pub type Reason = report.Reason
pub type Compensation = report.Compensation
pub type Point = report.Point
pub type Peak = peak.Peak

// Returns an interval for each parameter and each derived quantity. Its ends are open if the option
// `only` leaves it out, or if `max_calls` runs out first.
//
// `log_likelihood` is given the parameters' values in the same order. It may return NaN or minus
// infinity where the model makes no sense. If it fails, so does the search, with the same failure.
pub fn profile<E>(
  parameters: [Parameter],
  log_likelihood: fn([F64]) -> F64 fails E,
  derived: [Derived] = [],
  options: Options = Options {},
) -> Report fails E | Problem {
  var budget = Budget.new(options.max_calls)
  found = survey_from_best(
    parameters,
    derived,
    options,
    values => budget.spend_on(values, log_likelihood),
  )
  Report { ..found, calls: budget.calls }
}

// Returns one report for two runs on the same model, with these parameters and derived quantities.
// Each interval comes from the report that finished more of its ends, or else from the later one. A
// limit that the other run's findings undo is left open, as `out_of_calls`.
pub fn join(
  earlier: Report,
  later: Report,
  parameters: [Parameter],
  derived: [Derived] = [],
) -> Report fails Problem {
  joining.join(earlier, later, parameters, derived)
}

// Returns the intervals as a plain-text table.
pub fn summary(report: Report) -> Text { tables.summary(report) }
