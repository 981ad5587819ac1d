// Starts everything again whenever a better fit is found.
import ./budget { OutOfCalls }
import ./derived { Derived }
import ./noise { is_real_gain, noise_at }
import ./options { Options }
import ./parameters { Parameter, are_allowed, are_ranges_of, ranges_of, starts_of }
import ./problem { Problem, check_input }
import ./promises { is_best_fit, is_in_range, is_sound }
import ./region { Region, Trial }
import ./report { Report }
import ./ridge { find_quiet_summit, luck, settle }
import ./summit { Summit }
import ./survey { survey }

// Abandons a survey, since all that it has measured is from the wrong summit.
type BetterFit { trial: Trial }

pub fn survey_from_best<E>(
  parameters: [Parameter],
  derived: [Derived],
  options: Options,
  log_likelihood: fn([F64]) -> F64 fails E | OutOfCalls,
) -> Report {
  claim if succeeds { is_sound(result, parameters, derived) }
  claim if succeeds {
    last survey_under returned surveyed and identical(surveyed, Report {
      ..result,
      is_improved: surveyed.is_improved,
      restarts: surveyed.restarts,
    })
  }

  claim if succeeds and log_likelihood(starts_of(parameters)) returns first_score {
    is_no_worse(
      result.log_likelihood,
      parameters,
      Trial { values: starts_of(parameters), score: first_score },
      options,
      log_likelihood,
    )
  }

  check_input(parameters, derived.map(quantity => quantity.name), options)
  values = starts_of(parameters)
  start_score = log_likelihood(values) catch OutOfCalls(_) { fail Problem.out_of_calls(values) }
  first = Trial { values, score: start_score }
  if not first.score.is_finite() { fail Problem.no_score_at_start }

  var start = copy first, highest = copy first
  for restarts in 0..=options.max_restarts {
    invariant is_no_worse(start.score, parameters, first, options, log_likelihood)

    summit = {
      settled = find_summit(parameters, start, first, edit highest, options, log_likelihood)

      // The probes around a summit may have touched a higher peak.
      if not is_better_fit(settled, parameters, highest, log_likelihood) {
        highest = copy settled.best
      }

      settled
    } catch OutOfCalls(_) {
      fail Problem.out_of_calls(highest.values)
    }

    report = survey_under(
      summit, highest, parameters, derived, options, log_likelihood,
    ) catch BetterFit(found) {
      if not (found.trial.values.size == values.size and found.trial.score > summit.best.score) {
        panic("only a better fit ends a survey in this way")
      }

      start = found.trial
      if start.score > highest.score { highest = copy start }
      continue
    }

    return Report { ..report, is_improved: summit.best.score > first.score, restarts }
  }

  fail Problem.no_maximum(start.values)
}

// Rule 4. A score is at least the start's, or else the start is lost in rounding, and the score is
// lower by no more than ten times the start's own error.
spec fn is_no_worse<E>(
  reached: F64,
  parameters: [Parameter],
  first: Trial,
  options: Options,
  log_likelihood: fn([F64]) -> F64 fails E,
) -> Bool {
  reached >= first.score
    or (first.values.size == parameters.size
      and rounding_error(parameters, first, log_likelihood) returns error
      and error > options.tolerance
      and reached >= first.score - 10.0 * error)
}

// Climbs from `start`. Only if the caller's own start, `first`, is lost in noise can the summit be
// lower than that. `highest` is kept up to date with the trials, in case the calls run out.
fn find_summit<E>(
  parameters: [Parameter],
  start: Trial,
  first: Trial,
  edit highest: Trial,
  options: Options,
  log_likelihood: fn([F64]) -> F64 fails E,
) -> Summit {
  proved require start.values.size == first.values.size == parameters.size
  claim if succeeds { are_ranges_of(parameters, result.region.ranges) }
  claim if succeeds and is_no_worse(start.score, parameters, first, options, log_likelihood) {
    is_no_worse(result.best.score, parameters, first, options, log_likelihood)
  }

  summit = settle(
    ranges_of(parameters),
    start,
    options,
    trial => noted_score(edit highest, parameters, trial, log_likelihood),
  )
  if summit.effort.usual_noise <= summit.effort.tolerance { return summit }

  // A climb through noise ends on its luckiest spot, which is a worse place than the start to
  // measure that noise from, or to leave it.
  noise = rounding_error(parameters, first, log_likelihood)
  is_lost = noise > options.tolerance
  from = if is_lost { first } else { copy summit.best }
  lowest = if is_lost { first.score - luck * noise } else { first.score }
  quiet = find_quiet_summit(
    summit,
    from,
    noise,
    lowest,
    options,
    trial => noted_score(edit highest, parameters, trial, log_likelihood),
  )

  // Rule 9. Starting again from a score that was just given up as luck would only lead back here.
  is_luck = highest.score - quiet.best.score < luck * max(summit.effort.usual_noise, noise)
  if is_luck and quiet.best.values != summit.best.values { highest = copy quiet.best }
  quiet
}

fn noted_score<E>(
  edit highest: Trial,
  parameters: [Parameter],
  values: [F64],
  log_likelihood: fn([F64]) -> F64 fails E,
) -> F64 {
  found = score(parameters, values, log_likelihood)
  if found > highest.score { highest = Trial { values, score: found } }
  found
}

// Measures the model's noise at a trial.
fn rounding_error<E>(
  parameters: [Parameter],
  at: Trial,
  log_likelihood: fn([F64]) -> F64 fails E,
) -> F64 {
  proved require at.values.size == parameters.size

  region =
    Region.around(ranges_of(parameters), at, trial => score(parameters, trial, log_likelihood))
  noise_at(region, at, at, trial => score(parameters, trial, log_likelihood))
}

fn survey_under<E>(
  summit: Summit,
  highest: Trial,
  parameters: [Parameter],
  derived: [Derived],
  options: Options,
  log_likelihood: fn([F64]) -> F64 fails E | OutOfCalls,
) -> Report {
  proved require are_ranges_of(parameters, summit.region.ranges)
  claim if succeeds {
    is_sound(result, parameters, derived) and identical(result.log_likelihood, summit.best.score)
  }

  // Rules 4 and 5. Each point's score is what score_under gives, and so what the model does.
  claim if succeeds {
    every interval in result.intervals {
      every point in interval.curve {
        is_best_fit(result, point)
          or (score_under(summit, parameters, point.parameters, log_likelihood) returns found
            and identical(found, point.log_likelihood))
      }
    }
  }

  claim if succeeds {
    every interval in result.intervals {
      every point in interval.curve {
        if not is_best_fit(result, point)
            and score_under(summit, parameters, point.parameters, log_likelihood) returns found {
          found.is_finite() and is_in_range(result, found)
        }
      }
    }
  }

  // The first fit's probes touched a higher peak, which the walks might never come across.
  if highest.score > summit.best.score { fail BetterFit { trial: highest } }

  survey(
    summit,
    parameters,
    derived,
    options,
    trial => score_under(summit, parameters, trial, log_likelihood),
  )
}

// Every call of the model is watched, so a better fit counts however a walk came across it. A
// score that may only be better by noise counts as no score.
fn score_under<E>(
  summit: Summit,
  parameters: [Parameter],
  values: [F64],
  log_likelihood: fn([F64]) -> F64 fails E | OutOfCalls,
) -> F64 {
  claim if succeeds { not (result > summit.best.score + summit.effort.tolerance) }
  claim if succeeds and result.is_finite() {
    log_likelihood(values) returns found and identical(found, result)
  }

  found = score(parameters, values, log_likelihood)
  if not (found > summit.best.score + summit.effort.tolerance) { return found }

  trial = Trial { values, score: found }
  is_better = is_better_fit(summit, parameters, trial, log_likelihood) catch OutOfCalls(_) {
    fail Problem.out_of_calls(trial.values)
  }

  if is_better { fail BetterFit { trial } }
  -F64.infinity()
}

// Returns true if a trial beats the summit by more than the tolerance, and not by the luck of
// rounding.
fn is_better_fit<E>(
  summit: Summit,
  parameters: [Parameter],
  trial: Trial,
  log_likelihood: fn([F64]) -> F64 fails E,
) -> Bool {
  if not (trial.score > summit.best.score + summit.effort.tolerance) { return false }

  if trial.values.size != summit.best.values.size { panic("a summit has every parameter") }
  noise = summit.distant_noise(trial, beside => score(parameters, beside, log_likelihood))
    else return true
  is_real_gain(trial.score - summit.best.score, noise)
}

fn score<E>(
  parameters: [Parameter],
  values: [F64],
  log_likelihood: fn([F64]) -> F64 fails E,
) -> F64 {
  claim if succeeds { are_allowed(parameters, values) }

  if not are_allowed(parameters, values) {
    panic("a trial broke a bound, or moved a fixed parameter")
  }

  found = log_likelihood(values)
  if found == F64.infinity() { fail Problem.no_maximum(values) }
  found
}
