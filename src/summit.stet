// The best fit, which every walk starts from and is measured against.
import ./climb { Effort, climb }
import ./options { Options }
import ./parameters { Range }
import ./problem { Problem }
import ./region { Region, Trial, nudged, rounding_of, score_at }
import ./report { Point }
import ./vectors { Vector }

pub data Summit {
  region: Region,
  best: Trial,
  // One for each free parameter. Together they describe the score's shape, as a covariance would.
  directions: List<Vector>,
  required_drop: F64,
  effort: Effort,
}

// Climbs from a start that has a score. The start is kept if that gains nothing beyond the
// tolerance, so that a caller who has a good fit gets it back.
pub fn Summit.find<E>(
  ranges: [Range],
  start: Trial,
  options: Options,
  objective: fn([F64]) -> F64 fails E,
) -> Summit {
  claim if succeeds and start.score.is_finite() { result.best.score >= start.score }

  required_drop = options.threshold.required_drop() else fail Problem.bad_option("threshold")
  region = Region.around(ranges, start, objective)
  asked = Effort { tolerance: options.tolerance, max_iterations: options.max_iterations }
  fit = climb(region, start, region.axes(asked.probe_length()), asked, objective)
  if not fit.is_settled { fail Problem.no_maximum(fit.best.values) }

  effort = Effort { ..asked, tolerance: max(options.tolerance, 4.0 * rounding_of(fit.best.score)) }
  if effort.tolerance >= required_drop { fail Problem.score_too_large(fit.best.score) }
  if not (fit.best.score - start.score > effort.tolerance) {
    return Summit { region, best: start, directions: fit.directions, required_drop, effort }
  }

  Summit {
    region: Region.around(ranges, fit.best, objective),
    best: fit.best,
    directions: fit.directions,
    required_drop,
    effort,
  }
}

// Returns the summit as a point on the curve of a quantity that has this value there.
pub fn Summit.point(self, value: F64) -> Point {
  Point { value, log_likelihood: @best.score, parameters: @best.values, is_settled: true }
}

// Returns true if a parameter has grown so large that its last digit matters to the score. Going on
// would bring a drop that's due to rounding alone.
pub fn Summit.is_too_coarse<E>(self, point: Point, objective: fn([F64]) -> F64 fails E) -> Bool {
  for index, value in point.parameters {
    if value.abs() <= 100.0 * max(@best.values[index].abs(), @region.scales[index]) { continue }

    var bend = 0.0
    for side in [-1.0, 1.0] {
      beside = nudged(point.parameters, index, side * F64.epsilon() * value)
      if @region.ranges[index].confine(beside[index]) != beside[index] {
        bend = 0.0
        break
      }

      bend += point.log_likelihood - score_at(@region.ranges, beside, objective).score
    }

    if bend.is_finite() and bend > 100.0 * @effort.tolerance { return true }
  }

  false
}

pub type Zone = inside | on_cutoff | outside

// Says whether a score has dropped by less than the required amount, by just that, or by more.
pub fn Summit.zone(self, score: F64) -> Zone {
  excess = @best.score - score - @required_drop
  if excess < -@effort.tolerance {
    :inside
  } else if excess <= @effort.tolerance {
    :on_cutoff
  } else {
    :outside
  }
}

// Returns how many standard errors from the summit a score is. For most models this grows about
// evenly along a walk, which the drop itself doesn't.
pub fn Summit.depth(self, score: F64) -> F64 { (2.0 * max(@best.score - score, 0.0)).sqrt() }

pub fn Summit.cutoff_depth(self) -> F64 { (2.0 * @required_drop).sqrt() }
