// Starts everything again whenever a walk finds a better fit.
import ./derived { Derived }
import ./options { Options }
import ./parameters { Parameter, are_allowed, ranges_of }
import ./problem { Problem, check_input }
import ./region { Trial }
import ./report { Report }
import ./summit { Summit }
import ./survey { survey }

// Abandons a survey, since all that it has measured is from the wrong summit.
type BetterFit { trial: Trial }

pub fn survey_from_best<E>(
  parameters: [Parameter],
  derived: [Derived],
  options: Options,
  log_likelihood: fn([F64]) -> F64 fails E,
) -> Report {
  check_input(parameters, derived.map(quantity => quantity.name), options)
  values = parameters.map(parameter => parameter.start)
  first_score = log_likelihood(values)
  if not first_score.is_finite() { fail Problem.no_score_at_start }

  ranges = ranges_of(parameters)
  var start = Trial { values, score: first_score }
  for restarts in 0..=options.max_restarts {
    summit = Summit.find(ranges, start, options, trial => score(parameters, trial, log_likelihood))
    ceiling = summit.best.score + summit.effort.tolerance
    intervals = survey(
      summit,
      parameters,
      derived,
      options,
      trial => score_under(ceiling, parameters, trial, log_likelihood),
    ) catch BetterFit(found) {
      start = found.trial
      continue
    }

    return Report {
      parameters: summit.best.values,
      log_likelihood: summit.best.score,
      is_improved: summit.best.score > first_score,
      restarts,
      required_drop: summit.required_drop,
      tolerance: summit.effort.tolerance,
      intervals,
    }
  }

  fail Problem.no_maximum(start.values)
}

// Every call of the model is watched, so a better fit counts however a walk came across it.
fn score_under<E>(
  ceiling: F64,
  parameters: [Parameter],
  values: [F64],
  log_likelihood: fn([F64]) -> F64 fails E,
) -> F64 {
  claim if succeeds { not (result > ceiling) }

  found = score(parameters, values, log_likelihood)
  if found > ceiling { fail BetterFit { trial: Trial { values, score: found } } }
  found
}

fn score<E>(
  parameters: [Parameter],
  values: [F64],
  log_likelihood: fn([F64]) -> F64 fails E,
) -> F64 {
  require are_allowed(parameters, values)

  found = log_likelihood(values)
  if found == F64.infinity() { fail Problem.no_maximum(values) }
  found
}
