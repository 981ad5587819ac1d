// Finds a summit on a ridge that's too long to climb, or whose far end is lost in noise.
//
// A climb only creeps along a thin, curved ridge, and can't move at all in heavy noise. A walk
// holds one parameter and refits the rest, so it strides along the same ridge.
import ./climb { Effort, has_run_off }
import ./fence { fenced }
import ./noise { noise_at, noise_margin }
import ./options { Options }
import ./parameters { Range }
import ./problem { Problem }
import ./quantity { Quantity }
import ./region { Region, Trial }
import ./summit { Summit }
import ./walk { Walk }

// A score that's mostly luck may be too high by this many times its noise.
pub const luck = 10.0

// Gives up a summit whose score is mostly luck, for one with much less noise whose score is the
// same but for that luck, and is at least `lowest`. It scouts from a trial on the same ridge, whose
// noise is `from_noise`.
internal fn find_quiet_summit<E>(
  take summit: Summit,
  from: Trial,
  from_noise: F64,
  lowest: F64,
  options: Options,
  objective: fn([F64]) -> F64 fails E,
) -> Summit {
  proved require from.values.size == summit.size()
  claim if succeeds { identical(result, summit) or result.best.score >= lowest }
  claim if succeeds { identical(result.region.ranges, summit.region.ranges) }

  ranges = copy summit.region.ranges
  noise = summit.effort.usual_noise
  other = settle(
    ranges,
    scout(ranges, from, options, objective),
    options,
    objective,
  ) catch Problem.no_maximum(_) {
    return summit
  }

  // No noise at all means that none could be measured, as when every parameter is on a bound.
  is_quieter = 0.0 < other.effort.usual_noise < noise / 30.0
  is_as_good = summit.best.score - other.best.score < luck * max(noise, from_noise)
    and other.best.score >= lowest
  if is_quieter and is_as_good { other } else { summit }
}

// A score that's still rising after this many rounds of scouting is taken to have no maximum.
const max_scouts = 2

// Climbs from a start, and scouts ahead if the climb doesn't settle.
internal fn settle<E>(
  ranges: [Range],
  start: Trial,
  options: Options,
  objective: fn([F64]) -> F64 fails E,
) -> Summit {
  proved require start.values.size == ranges.size
  claim if succeeds { identical(result.region.ranges, ranges) }
  claim if succeeds and not start.score.is_nan() { result.best.score >= start.score }

  var from = copy start
  for _ in 0..max_scouts {
    invariant start.score.is_nan() or from.score >= start.score

    return Summit.find(ranges, from, options, objective) catch Problem.no_maximum(values) {
      reached = Trial { values, score: objective(values) }
      further = scout(ranges, reached, options, objective)
      is_endless =
        has_run_off(Region.around(ranges, start, objective), start.values, further.values, [])
      is_higher = further.score > reached.score and further.score >= from.score
      if is_endless or not is_higher { fail Problem.no_maximum(values) }
      from = further
      continue
    }
  }

  Summit.find(ranges, from, options, objective)
}

// Walks each parameter both ways in long strides, and returns the fit that's surest to score well.
fn scout<E>(
  ranges: [Range],
  from: Trial,
  options: Options,
  objective: fn([F64]) -> F64 fails E,
) -> Trial {
  proved require from.values.size == ranges.size
  claim if succeeds { result.values.size == ranges.size }

  region = Region.around(ranges, from, objective)
  noise = noise_at(region, from, none, objective)
  tolerance = max(options.tolerance, 10.0 * noise)
  effort = Effort { tolerance, max_iterations: options.max_iterations, usual_noise: noise }
  axes = region.axes(effort.probe_length())
  quiet = fenced(region, from, options.tolerance, noise, objective)
  base = Summit.new(quiet, from, axes, max(2.0, 10.0 * tolerance), effort)

  coarse = Options { ..options, points_per_side: 1 }
  var best = copy from, best_assured = from.score - noise_margin * noise
  for index, range in ranges {
    if not range.is_free() { continue }
    for side in [-1.0, 1.0] {
      quantity = Quantity.of_parameter(base, index)
      var walk = Walk.new(base, quantity, side, coarse)
      _ = walk.run(base, objective)
      for trial in walk.path[1..].map(Trial.of) {
        if trial.score <= best_assured { continue }
        assured = trial.score - noise_margin * noise_at(region, trial, none, objective)
        if assured > best_assured { (best, best_assured) = (trial, assured) }
      }
    }
  }

  best
}
