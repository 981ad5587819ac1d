// The best fit, which every walk starts from and is measured against.
import ./climb { Effort, climb }
import ./fence { fenced }
import ./noise { are_far_apart, has_collapsed, noise_at }
import ./options { Options }
import ./parameters { Range }
import ./problem { Problem }
import ./region { Region, Trial, rounding_of }
import ./report { Point }
import ./vectors { Vector }

pub type Summit {
  pub readonly region: Region,
  pub readonly best: Trial,
  // One for each free parameter. Together they describe the score's shape, as a covariance would.
  pub readonly directions: List<Vector>,
  pub readonly required_drop: F64,
  pub readonly effort: Effort,
}
  claim @best.values.size == @region.ranges.size and @region.is_spanned_by(@directions)

internal fn Summit.new(
  take region: Region,
  take best: Trial,
  take directions: List<Vector>,
  required_drop: F64,
  effort: Effort,
) -> Summit {
  proved require best.values.size == region.ranges.size and region.is_spanned_by(directions)

  Summit { region, best, directions, required_drop, effort }
}

pub spec fn Summit.size(self) -> Int { @region.ranges.size }

// Climbs from a start that has a score. The start is kept if that gains nothing beyond the
// tolerance, so that a caller who has a good fit gets it back.
internal fn Summit.find<E>(
  ranges: [Range],
  start: Trial,
  options: Options,
  objective: fn([F64]) -> F64 fails E,
) -> Summit {
  proved require start.values.size == ranges.size
  claim if succeeds { identical(result.region.ranges, ranges) }
  claim if fails Problem.no_maximum(values) { values.size == ranges.size }
  claim if succeeds and not start.score.is_nan() { result.best.score >= start.score }

  required_drop = options.threshold.required_drop() else fail Problem.bad_option("threshold")
  (region, start_noise) = look_around(ranges, start, options.tolerance, objective)
  asked = Effort {
    tolerance: options.tolerance,
    max_iterations: options.max_iterations,
    // A poor start can be far noisier than the summit, so it only excuses what the tolerance does.
    usual_noise: min(start_noise, options.tolerance / 10.0),
  }

  fit = climb(region, start, region.axes(asked.probe_length()), asked, objective)
  if not fit.is_settled { fail Problem.no_maximum(fit.best.values) }

  tolerance = max(options.tolerance, 4.0 * rounding_of(fit.best.score))
  if tolerance >= required_drop { fail Problem.score_too_large(fit.best.score) }

  is_improved = fit.best.score - start.score > tolerance
  best = if is_improved { fit.best } else { start }
  (around, usual_noise) = if is_improved {
    look_around(ranges, best, tolerance, objective)
  } else {
    (region, start_noise)
  }

  effort = Effort { ..asked, tolerance, usual_noise }
  Summit { region: around, best, directions: fit.directions, required_drop, effort }
}

// Returns the fenced region around a trial, and the noise there.
fn look_around<E>(
  ranges: [Range],
  center: Trial,
  tolerance: F64,
  objective: fn([F64]) -> F64 fails E,
) -> (Region, F64) {
  proved require center.values.size == ranges.size
  claim if succeeds { identical(result.0.ranges, ranges) }

  region = Region.around(ranges, center, objective)
  noise = noise_at(region, center, center, objective)
  (fenced(region, center, tolerance, noise, objective), noise)
}

// Returns the summit as a point on the curve of a quantity that has this value there.
pub fn Summit.point(self, value: F64) -> Point {
  Point { value, log_likelihood: @best.score, parameters: @best.values, is_settled: true }
}

// Says that a point may be on a curve. It's the summit, or else it's real and not below the cutoff.
pub spec fn Summit.can_show<E>(self, point: Point, objective: fn([F64]) -> F64 fails E) -> Bool {
  identical(Trial.of(point), @best)
    or (Trial.of(point).is_real(objective) and @zone(point.log_likelihood) != :outside)
}

pub spec fn Summit.can_show_all<E>(
  self,
  points: [Point],
  objective: fn([F64]) -> F64 fails E,
) -> Bool {
  every point in points { @can_show(point, objective) }
}

// Returns the noise at a trial, or none if it's so near that the noise is much like the summit's.
// It's infinite where no score can be believed.
internal fn Summit.distant_noise<E>(
  self,
  trial: Trial,
  objective: fn([F64]) -> F64 fails E,
) -> F64? {
  proved require trial.values.size == @size()

  if @region.shuts_out(trial.values) { return F64.infinity() }
  if not are_far_apart(@region, @best.values, trial.values) { return none }
  if has_collapsed(@region, trial, @best, objective) { return F64.infinity() }
  noise_at(@region, trial, @best, objective)
}

// Returns true if the noise has grown, on the way to this point, until refits can't be trusted.
// Going on would bring a drop that's due to rounding alone.
internal fn Summit.is_too_noisy<E>(
  self,
  point: Point,
  objective: fn([F64]) -> F64 fails E,
) -> Bool {
  proved require point.parameters.size == @size()

  noise = @distant_noise(Trial.of(point), objective) else return false
  noise > max(@effort.tolerance / 10.0, 30.0 * @effort.usual_noise)
}

// Returns true if a point is above the cutoff, and not by the luck of rounding.
internal fn Summit.is_good_fit<E>(self, point: Point, objective: fn([F64]) -> F64 fails E) -> Bool {
  proved require point.parameters.size == @size()

  @zone(point.log_likelihood) == :inside and not @is_too_noisy(point, objective)
}

pub type Zone = inside | on_cutoff | outside

// Says whether a score has dropped by less than the required amount, by just that, or by more.
pub fn Summit.zone(self, score: F64) -> Zone {
  if not score.is_finite() { return :outside }

  excess = @best.score - score - @required_drop
  if excess < -@effort.tolerance {
    :inside
  } else if excess <= @effort.tolerance {
    :on_cutoff
  } else {
    :outside
  }
}

// Returns true if two scores differ by too little to matter to a limit.
pub fn Summit.are_level(self, a: F64, b: F64) -> Bool { (a - b).abs() <= @required_drop / 100.0 }

// Returns how many standard errors from the summit a score is. For most models this grows about
// evenly along a walk, which the drop itself doesn't.
pub fn Summit.depth(self, score: F64) -> F64 { (2.0 * max(@best.score - score, 0.0)).sqrt() }

pub fn Summit.cutoff_depth(self) -> F64 { (2.0 * @required_drop).sqrt() }
