// Confidence intervals from profile likelihoods, for any model that can score its parameters.

pub module

import ./src/options
import ./src/parameters { ranges_of }
import ./src/problem { check_input }
import ./src/region { Trial }
import ./src/report
import ./src/summit { Summit }
import ./src/survey { survey }

pub type Parameter = parameters.Parameter
pub type Options = options.Options
pub type Threshold = options.Threshold
pub type Problem = problem.Problem
pub type Report = report.Report
pub type Interval = report.Interval
pub type End = report.End
pub type Label = report.Label
pub type Reason = report.Reason
pub type Point = report.Point

// Returns an interval for each parameter.
//
// `log_likelihood` is given the parameters' values in the same order. It may return NaN or minus
// infinity where the model makes no sense. If it fails, so does the search, with the same failure.
pub fn profile<E>(
  parameters: [Parameter],
  log_likelihood: fn([F64]) -> F64 fails E,
  options: Options = Options {},
) -> Report fails E | Problem {
  check_input(parameters, options)
  values = parameters.map(parameter => parameter.start)
  start = Trial { values, score: log_likelihood(values) }
  if not start.score.is_finite() { fail Problem.no_score_at_start }

  ranges = ranges_of(parameters)
  survey(Summit.find(ranges, start, options, log_likelihood), parameters, options, log_likelihood)
}
