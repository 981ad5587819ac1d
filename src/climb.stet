// Climbs to the nearest maximum of a score, without leaving the bounds.
import ./crest { climb_crest }
import ./newton { follow, plan }
import ./noise { Tether }
import ./region { Region, Search, Trial, rounding_of }
import ./probe { is_smooth }
import ./simplex { crawl }
import ./vectors { Vector, have_size, scaled, spread }
import ./wall { crawl_along_wall }

pub data Fit {
  best: Trial,
  // What was learned of the score's shape, which makes a climb from nearby much shorter.
  directions: List<Vector>,
  // False if the score was still rising when the climb ran out of iterations, or of numbers.
  is_settled: Bool,
}

pub data Effort {
  // The error in the score that the caller can accept.
  tolerance: F64,
  max_iterations: Int,
  // Whether a summit has to be confirmed by a full set of second derivatives, even if quick plans
  // reached it easily. That's needed where a low score would be taken as evidence.
  is_thorough: Bool = true,
  // The noise that the score has anyway, without going out along a ridge.
  usual_noise: F64 = 0.0,
}

// A noisy score needs longer probes, so that its bend stands out.
pub fn Effort.probe_length(self) -> F64 { max(0.01, @tolerance.sqrt()) }

// The climb gives up on improving its directions after this many iterations that gain nothing.
const max_idle = 6

// A climb that takes this many iterations may be creeping along a ridge.
const long_climb = 12

// Following a crest is costly, and a climb that's still going after this many has some other
// trouble.
const max_crests = 3

// The start has to have a score.
internal fn climb<E>(
  take region: Region,
  take start: Trial,
  take directions: List<Vector>,
  effort: Effort,
  objective: fn([F64]) -> F64 fails E,
) -> Fit {
  proved require start.values.size == region.ranges.size and region.is_spanned_by(directions)
  claim if succeeds {
    result.best.values.size == region.ranges.size and region.is_spanned_by(result.directions)
  }

  origin = copy start.values
  tether = Tether {
    anchor: start,
    slight: effort.tolerance / 100.0,
    usual_noise: effort.usual_noise,
  }

  var search = Search { region, best: start, probe_length: effort.probe_length(), tether }
  var turned = take directions, idle = 0, crests = 0
  var is_quick = true, last_gain = F64.infinity()
  for done in 0..effort.max_iterations {
    // A slow climb has many gains to come, so each has to be well under the tolerance.
    negligible = max(effort.tolerance / 1000.0, rounding_of(search.best.score))
    search.margin = negligible / 100.0
    if done % long_climb == 0 and crests < max_crests {
      if climb_crest(edit search, edit turned, negligible, objective) { crests += 1 }
    }

    center = copy search.best
    next = plan(edit search, edit turned, is_quick, objective)
    follow(edit search, center, next, negligible, objective)
    idle = if search.best.score - center.score > negligible { 0 } else { idle + 1 }
    if has_run_off(search.region, origin, search.best.values, turned) { break }

    // Newton's method is done if it sees nothing more to gain, or can't get what it sees.
    is_summit = next.is_reliable and next.gain <= negligible
    if is_quick and (effort.is_thorough or not is_summit) {
      // Quick plans go on for as long as they converge quickly.
      is_quick = idle == 0 and next.gain < last_gain / 10.0
      last_gain = next.gain
      idle = 0
      continue
    }

    // A full plan has just turned the directions, so a quick one can confirm that little is left.
    is_quick =
      not effort.is_thorough and idle == 0 and next.is_reliable and next.gain < effort.tolerance

    patience = if is_summit { 1 } else if next.gain > negligible { 2 } else { max_idle }
    if idle < patience { continue }

    is_certain = is_summit and is_smooth(edit search, turned, objective)
    if is_certain or not crawl_higher(edit search, turned, negligible, objective) {
      return Fit { best: search.best, directions: turned, is_settled: true }
    }

    idle = 0
  }

  Fit { best: search.best, directions: turned, is_settled: false }
}

// Tries a simplex along any wall, then along the directions, and then along the axes, since a kink
// or a cliff may have spoiled the directions. Returns whether that gained anything that matters.
fn crawl_higher<E>(
  edit search: Search,
  directions: [Vector],
  negligible: F64,
  objective: fn([F64]) -> F64 fails E,
) -> Bool {
  proved require have_size(directions, search.size())

  start = copy search.best
  edges = directions.map(direction => {
    scaled(
      direction,
      min(0.3 / search.probe_length, search.region.steps_across(start.values, direction)),
    )
  })

  // Against a wall, a simplex has to become very thin before it finds the way along.
  thin = max(negligible / 100.0, rounding_of(start.score))
  crawl_along_wall(edit search, thin, objective)
  if search.best.score - start.score > 10.0 * negligible { return true }
  for simplex in [edges, search.region.axes(0.3)] {
    crawl(edit search, copy search.best, simplex, thin, objective)
    if search.best.score - start.score > 10.0 * negligible { return true }
  }

  // A simplex drifts wherever the score is flat, so a slight gain isn't worth it.
  search.best = start
  false
}

// A score with no maximum would seem to have one where the floats end. So a climb is abandoned once
// it has multiplied or divided a parameter, and the detail that matters in it, by this much.
const runaway = 1e100

internal fn has_run_off(
  region: Region,
  origin: [F64],
  values: [F64],
  directions: [Vector],
) -> Bool {
  proved require origin.size == values.size == region.ranges.size
    and have_size(directions, values.size)

  for i, range in region.ranges {
    if values[i] == range.low or values[i] == range.high or values[i] == 0.0 { continue }
    size = max(origin[i].abs(), region.scales[i])
    if values[i].abs() > size * runaway { return true }
    if max(values[i].abs(), spread(directions, i)) < size / runaway { return true }
  }

  false
}
