// Quantities that are worked out from the parameters, such as a ratio or a half-life.
//
// One is held at a value by a spring, which is a penalty on its distance from that value. Wherever
// the spring settles, no other parameters with the same derived value score better. So the result
// is a point of the profile even if it's a little off the value that was asked for.
import ./climb { climb }
import ./parameters { confine }
import ./refit { Refit, Request, find_start }
import ./region { Region, Trial, is_beside_bound, nudged, score_at }
import ./report { End, Point }
import ./summit { Summit }
import ./vectors { toward }

pub data Derived {
  name: Text,
  // It's given the parameters in the same order as the log-likelihood is.
  formula: fn([F64]) -> F64,
}

// Returns the fit at the nearest values that the ranges allow, with no refit.
internal fn Derived.point_at<E>(
  self,
  summit: Summit,
  values: [F64],
  objective: fn([F64]) -> F64 fails E,
) -> Point {
  proved require values.size == summit.size()
  claim if succeeds { result.parameters.size == summit.size() }
  claim if succeeds { Trial.of(result).is_real(objective) }

  trial = score_at(summit.region.ranges, values, objective)
  Point {
    value: @formula(trial.values),
    log_likelihood: trial.score,
    parameters: trial.values,
    is_settled: false,
  }
}

// The penalty is half the square of the distance from `anchor`, in widths.
data Spring { anchor: F64, width: F64 }

// Returns the penalty at `value` less that at `base`. A hard pull has a huge penalty everywhere,
// which would otherwise round the log-likelihood away.
fn Spring.penalty(self, value: F64, base: F64) -> F64 {
  (value - base) / @width * ((value - @anchor) + (base - @anchor)) / @width / 2.0
}

const max_rounds = 40

// Holds a quantity at a value by the augmented Lagrangian method. Each round moves the anchor to
// make up for the last one's miss, and stiffens the spring if the miss is shrinking slowly.
internal fn hold_derived<E>(
  summit: Summit,
  derived: Derived,
  request: Request,
  objective: fn([F64]) -> F64 fails E,
) -> Refit {
  proved require request.has_size(summit.size())
    and request.directions.size == summit.directions.size
  claim if succeeds { result.answers(request, summit.size()) }
  claim if succeeds { Trial.of(result.point).is_real(objective) }

  first = Spring { anchor: request.value, width: 0.03 * request.span }
  var spring = first, refit = pull(summit, derived, first, request.value, request, objective)
  var is_slow = false
  for _ in 0..max_rounds {
    point = copy refit.point
    miss = request.value - point.value
    if refit.is_reached or not point.log_likelihood.is_finite() { break }

    // It's already below the cutoff, so there's nothing to learn by going further.
    if miss * request.side > 0.0 and summit.zone(point.log_likelihood) == :outside { break }

    stiffer = if is_slow { 10.0 } else { 1.0 }
    spring = Spring {
      anchor: request.value + (spring.anchor - point.value) / (stiffer * stiffer),
      width: spring.width / stiffer,
    }

    again = Request { ..request, guesses: [point.parameters], directions: refit.directions }
    refit = pull(summit, derived, spring, point.value, again, objective)

    has_moved = (refit.point.value - point.value).abs() > 1e-3 * miss.abs()
      or (refit.point.log_likelihood - point.log_likelihood).abs() > summit.effort.tolerance / 10.0
    if is_slow and not has_moved { break }
    is_slow = (request.value - refit.point.value).abs() > miss.abs() / 10.0
  }

  refit
}

// Fits all of the parameters against the spring. `base` is about where the quantity will end up.
fn pull<E>(
  summit: Summit,
  derived: Derived,
  spring: Spring,
  base: F64,
  request: Request,
  objective: fn([F64]) -> F64 fails E,
) -> Refit {
  proved require request.has_size(summit.size())
    and request.directions.size == summit.directions.size
  claim if succeeds { result.answers(request, summit.size()) }
  claim if succeeds { Trial.of(result.point).is_real(objective) }

  start = find_start(
    summit.region,
    request.guesses,
    summit.effort.tolerance,
    values => objective(values) - spring.penalty(derived.formula(values), base),
  )
  if not start.score.is_finite() { return Refit.without_score(request, start) }

  fit = climb(
    summit.region,
    start,
    request.directions,
    request.effort(summit),
    values => objective(values) - spring.penalty(derived.formula(values), base),
  )
  trial = score_at(summit.region.ranges, fit.best.values, objective)
  value = derived.formula(trial.values)
  Refit {
    point: Point {
      value,
      log_likelihood: trial.score,
      parameters: trial.values,
      is_settled: fit.is_settled,
    },
    directions: fit.directions,
    is_reached: (value - request.value).abs() <= request.slack,
  }
}

// Puts each parameter on a bound, if that takes the quantity further and still fits well. A spring
// stops short of a bound where the formula is very flat or very steep.
internal fn press_to_bounds<E>(
  summit: Summit,
  derived: Derived,
  side: F64,
  from: Point,
  objective: fn([F64]) -> F64 fails E,
) -> Point {
  proved require from.parameters.size == summit.size()
  claim if succeeds { result.parameters.size == summit.size() }
  claim if succeeds and summit.can_show(from, objective) { summit.can_show(result, objective) }

  var point = copy from
  for index, range in summit.region.ranges {
    invariant if summit.can_show(from, objective) { summit.can_show(point, objective) }

    for bound in [range.low, range.high] {
      var pressed = copy point.parameters
      pressed[index] = bound
      parameters = confine(summit.region.ranges, pressed) else continue
      value = derived.formula(parameters)
      if not (value.is_finite() and side * value > side * point.value) { continue }

      trial = score_at(summit.region.ranges, parameters, objective)
      if summit.zone(trial.score) == :inside {
        point = Point {
          value,
          log_likelihood: trial.score,
          parameters: trial.values,
          is_settled: false,
        }
      }
    }
  }

  point
}

// Says why a quantity can't be pulled any further to one side, by nudging each parameter. It's a
// bound if some parameter would take it further but for its bound, and no other nudge would. It's
// out of reach if one would but for a fence.
internal fn judge_stall<E>(
  summit: Summit,
  derived: Derived,
  side: F64,
  point: Point,
  objective: fn([F64]) -> F64 fails E,
) -> End {
  proved require point.parameters.size == summit.size()
  claim if succeeds {
    match result.label {
      :bound => summit.region.is_against_bound(point.parameters)
      :open(:out_of_reach) =>
        summit.region.is_against_bound(point.parameters) or Region.shuts_out returned true
      :open(:no_score) | :open(:stalled) => true
      :crossing | :open(:out_of_steps | :unsettled | :not_asked | :out_of_calls) => false
    }
  }

  claim if succeeds and result.label is :open(:no_score) {
    any score_at returned trial {
      not (trial.score.is_finite()
        and (side * (derived.formula(trial.values) - point.value)).is_finite())
    }
  }

  claim if succeeds and result.label is :open(_) { identical(result.reached, point.value) }

  var blocked = 0.0, available = 0.0, is_at_bound = false, is_at_fence = false
  var on_bounds = copy point.parameters, off_bounds = copy point.parameters
  for index, range in summit.region.ranges {
    invariant if is_at_bound { summit.region.is_against_bound(point.parameters) }
    invariant if is_at_fence { Region.shuts_out returned true }

    if not range.is_free() { continue }
    (value, scale) = (point.parameters[index], summit.region.scales[index])
    for (distance, behind) in [
      (-1e-3 * scale, value + 1e-5 * scale),
      (1e-3 * scale, value - 1e-5 * scale),
    ] {
      invariant if is_at_bound { summit.region.is_against_bound(point.parameters) }
      invariant if is_at_fence { Region.shuts_out returned true }

      trial = score_at(summit.region.ranges, nudged(point.parameters, index, distance), objective)
      advance = side * (derived.formula(trial.values) - point.value)
      if not advance.is_finite() or (advance > 0.0 and not trial.score.is_finite()) {
        is_bound = trial.values[index] == range.low or trial.values[index] == range.high
        if is_bound { continue }
        return End { label: :open(:no_score), reached: point.value }
      }

      available = max(available, advance)
      if advance > 0.0 and summit.region.shuts_out(trial.values) { is_at_fence = true }
      if not (range.low <= behind <= range.high) {
        prove is_beside_bound(range, value, 1e-5 * scale)
        is_at_bound = true
        blocked = max(blocked, retreat(derived, side, point, trial.values))
        (on_bounds[index], off_bounds[index]) = (range.confine(behind), trial.values[index])
      }
    }
  }

  // A product of two zeros only moves if both leave their bounds.
  together = retreat(derived, side, point, off_bounds)
  if together > blocked { blocked = together }
  if not (is_at_bound and blocked > 10.0 * available) {
    return End {
      label: :open(if is_at_fence { :out_of_reach } else { :stalled }),
      reached: point.value,
    }
  }

  // The walk is a little short of a bound that has no score. A bound doesn't stop a logarithm, nor
  // a ratio, whose infinity there may have either sign.
  limit = derived.formula(on_bounds)
  if limit.abs() == F64.infinity() {
    return End { label: :open(:out_of_reach), reached: point.value }
  }

  End {
    label: :bound,
    reached: if side * limit > side * point.value { limit } else { point.value },
  }
}

// Returns how far a quantity falls back on the way from a point to these parameters, or 0 unless it
// does so gradually. A formula that rounds may jump there, which says nothing of the other way.
fn retreat(derived: Derived, side: F64, point: Point, parameters: [F64]) -> F64 {
  proved require parameters.size == point.parameters.size

  whole = side * (point.value - derived.formula(parameters))
  half = side * (point.value - derived.formula(toward(point.parameters, parameters, 0.5)))
  if 0.0 < half < whole { whole } else { 0.0 }
}
