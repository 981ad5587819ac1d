// Finds one point of a profile, by holding a quantity at a value and refitting the rest.
import ./climb { Effort, climb }
import ./newton { ascend }
import ./parameters { Range }
import ./region { Region, Trial, nudged, score_at }
import ./report { Point }
import ./summit { Summit }
import ./vectors { Vector, have_size, isolate }

pub data Request {
  value: F64,
  // This is 1 on the walk to the upper end, and -1 on the walk to the lower.
  side: F64,
  // About how far the quantity has to move, and by how much a derived one may miss the value.
  span: F64,
  slack: F64,
  // True if the refit may end an interval.
  is_thorough: Bool = false,
  // A refit that only looks for a good fit needn't settle, and may have a limit of its own.
  max_iterations: Int = Int.max_value(),
  // Guesses at the parameters. The refit starts from the best of them, and prefers earlier ones.
  guesses: List<Vector>,
  // The directions of a nearby refit of the same quantity.
  directions: List<Vector>,
}

pub spec fn Request.has_size(self, size: Int) -> Bool {
  @guesses.size > 0 and have_size(@guesses, size) and have_size(@directions, size)
}

pub fn Request.effort(self, summit: Summit) -> Effort {
  max_iterations = min(@max_iterations, summit.effort.max_iterations)
  Effort { ..summit.effort, is_thorough: @is_thorough, max_iterations }
}

pub data Refit {
  point: Point,
  directions: List<Vector>,
  // False if a derived quantity stopped somewhere else than at the value that was asked for.
  is_reached: Bool = true,
}

// Says that a refit has that many parameters, and as many directions as it was asked with.
pub spec fn Refit.answers(self, request: Request, size: Int) -> Bool {
  @point.parameters.size == size
    and @directions.size == request.directions.size
    and have_size(@directions, size)
}

pub fn Refit.without_score(request: Request, trial: Trial) -> Refit {
  point = Point {
    value: request.value,
    log_likelihood: -F64.infinity(),
    parameters: trial.values,
    is_settled: false,
  }

  Refit { point, directions: request.directions }
}

// Returns the summit's directions for the other parameters, while this one is held still.
internal fn directions_without(summit: Summit, index: Size) -> List<Vector> {
  proved require index < summit.size() and summit.region.ranges[index].is_free()
  claim result.size == summit.directions.size - 1 and have_size(result, summit.size())

  var directions = copy summit.directions
  isolate(edit directions, index)
  directions.split_off(1)
}

// The point's log-likelihood is minus infinity if no parameters with a score were found.
internal fn hold_parameter<E>(
  summit: Summit,
  index: Size,
  request: Request,
  objective: fn([F64]) -> F64 fails E,
) -> Refit {
  proved require index < summit.size() and summit.region.ranges[index].is_free()
  proved require request.has_size(summit.size())
    and request.directions.size == summit.directions.size - 1
  claim if succeeds { result.answers(request, summit.size()) }
  claim if succeeds { Trial.of(result.point).is_real(objective) }

  value = request.value
  var region = copy summit.region
  region.ranges[index] = Range { low: value, high: value }

  guess = find_start(region, request.guesses, summit.effort.tolerance, objective)
  if not guess.score.is_finite() { return Refit.without_score(request, guess) }

  var effort = request.effort(summit)
  if is_far_off(summit, guess) and not effort.is_thorough {
    effort.max_iterations = min(effort.max_iterations, long_shot_iterations)
  }

  start = regain_ridge(summit, region, request, guess, objective)
  var fit = climb(region, start, request.directions, effort, objective)

  // Off a thin ridge, a guess that has ruined every parameter may outscore one that's only off in
  // one. So a poor fit that has strayed is tried again from the first guess.
  first = request.guesses[0]
  if summit.zone(fit.best.score) == :outside and has_strayed(region, first, fit.best.values) {
    other = fit_singly(region, score_at(region.ranges, first, objective), effort, objective)
    if other.score > fit.best.score + effort.tolerance {
      fit = climb(region, other, request.directions, effort, objective)
    }
  }

  // One more call keeps any slip in a climb from putting a false score on a curve.
  trial = score_at(region.ranges, fit.best.values, objective)
  Refit {
    point: Point {
      value,
      log_likelihood: trial.score,
      parameters: trial.values,
      is_settled: fit.is_settled,
    },
    directions: fit.directions,
  }
}

// This is in scales.
const long_stride = 100.0

fn is_far_off(summit: Summit, guess: Trial) -> Bool { summit.depth(guess.score) > long_stride }

// A guess that's far off may be deep in the noise, where each iteration costs a simplex. Giving up
// on it only makes the walk take a shorter step.
const long_shot_iterations = 200

fn has_strayed(region: Region, from: [F64], to: [F64]) -> Bool {
  proved require from.size == to.size == region.ranges.size

  any i, range in region.ranges {
    range.is_free() and (to[i] - from[i]).abs() > long_stride * region.scales[i]
  }
}

// A long stride along a thin, curved ridge lands far off it, and a climb from there would ruin
// every parameter to make up for the one that missed. So each that strode far is first fitted
// alone.
fn regain_ridge<E>(
  summit: Summit,
  region: Region,
  request: Request,
  guess: Trial,
  objective: fn([F64]) -> F64 fails E,
) -> Trial {
  proved require guess.values.size == region.ranges.size and request.has_size(guess.values.size)
  claim if succeeds { result.values.size == guess.values.size }

  if summit.zone(guess.score) != :outside { return guess }

  effort = request.effort(summit)

  // This far down, the ridge is much thinner than the summit's scales say.
  if is_far_off(summit, guess) { return fit_singly(region, guess, effort, objective) }

  var best = copy guess
  for i, range in region.ranges {
    far = long_stride * region.scales[i]
    if not range.is_free()
        or request.guesses.all(other => (other[i] - guess.values[i]).abs() <= far) {
      continue
    }

    line = region.holding(guess.values, other => other != i)
    fit = climb(line, copy guess, line.axes(effort.probe_length()), effort, objective)
    if fit.best.score > best.score { best = fit.best }
  }

  best
}

// Roughly fits the one parameter that helps most, and then the next.
fn fit_singly<E>(
  region: Region,
  start: Trial,
  effort: Effort,
  objective: fn([F64]) -> F64 fails E,
) -> Trial {
  proved require start.values.size == region.ranges.size
  claim if succeeds { result.values.size == start.values.size }

  if not start.score.is_finite() { return start }

  var best = copy start
  for _ in 0..2 {
    from = copy best
    for i, range in region.ranges {
      if not range.is_free() { continue }
      line = region.holding(from.values, other => other != i)
      top = ascend(line, from, effort.probe_length(), 100.0 * effort.tolerance, objective)
      if top.score > best.score { best = top }
    }
  }

  best
}

// Returns guesses that make the largest part of a change, then the two largest, and so on. The
// small parts may be only an earlier refit's error, which a long walk would magnify a millionfold.
internal fn guesses_along(region: Region, from: [F64], change: [F64]) -> List<Vector> {
  proved require from.size == change.size == region.ranges.size
  claim have_size(result, from.size)

  var order = List.filled_by(from.size, i => i).filter(i => change[i] != 0.0)
  order.sort_by(i => -change[i].abs() / min(region.scales[i], from[i].abs()))

  var guesses = List<Vector>(), guess = copy from
  for i in order {
    guess[i] += change[i]
    guesses.push(guess)
  }

  guesses
}

// Returns the first guess that's about as good as any. If none has a score, another parameter may
// just have to make room, so it looks further and further along each axis.
internal fn find_start<E>(
  region: Region,
  guesses: [Vector],
  tolerance: F64,
  objective: fn([F64]) -> F64 fails E,
) -> Trial {
  proved require have_size(guesses, region.ranges.size)
  claim if succeeds { result.values.size == region.ranges.size }
  require guesses.size > 0

  var best = score_at(region.ranges, region.within_fences(guesses[0]), objective)
  for guess in guesses[1..] {
    trial = score_at(region.ranges, region.within_fences(guess), objective)
    if trial.score > best.score + tolerance / 100.0 { best = trial }
  }

  if best.score.is_finite() { return best }

  for distance in [1e-3, -1e-3, 0.1, -0.1, 1.0, -1.0, 10.0, -10.0] {
    for index, range in region.ranges {
      if not range.is_free() { continue }
      trial = score_at(
        region.ranges,
        nudged(best.values, index, distance * region.scales[index]),
        objective,
      )
      if trial.score.is_finite() { return trial }
    }
  }

  best
}
