// Where a search may go, and the best point that it has found there.
import ./fence { Fence }
import ./noise { Tether, are_far_apart, gentle }
import ./parameters { Range, confine, free_count }
import ./report { Point }
import ./vectors { Vector, have_size, moved }

// Some parameters and their score, which is minus infinity if they have none.
pub data Trial { values: Vector, score: F64 }

pub fn Trial.of(point: Point) -> Trial {
  Trial { values: point.parameters, score: point.log_likelihood }
}

// Rule 5. The model gives this score for these values, unless it stands for none.
pub spec fn Trial.is_real<E>(self, objective: fn([F64]) -> F64 fails E) -> Bool {
  @score == -F64.infinity()
    or (@score.is_finite() and objective(@values) returns found and identical(found, @score))
}

pub spec fn have_values(trials: [Trial], count: Int) -> Bool {
  every trial in trials { trial.values.size == count }
}

pub data Region {
  ranges: List<Range>,
  // For each parameter, about how far it has to move by itself for the score to notice.
  scales: Vector,
  fences: List<Fence> = [],
} where scales.size == ranges.size

pub fn Region.shuts_out(self, values: [F64]) -> Bool {
  @fences.any(fence => fence.shuts_out(values))
}

// Returns the nearest values that no fence shuts out.
pub fn Region.within_fences(self, values: [F64]) -> Vector {
  claim result.size == values.size

  var held = copy values
  for fence in @fences {
    if fence.shuts_out(held) { held[fence.index] = fence.at }
  }

  held
}

// Returns the same region, with some of the parameters held at these values.
internal fn Region.holding(self, values: [F64], is_held: fn(Size) -> Bool) -> Region {
  proved require values.size == @ranges.size
  claim result.ranges.size == @ranges.size

  ranges = List.filled_by(values.size, i => {
    if is_held(i) { Range { low: values[i], high: values[i] } } else { @ranges[i] }
  })

  Region { ..self, ranges }
}

// Says that there's a direction for each free parameter.
pub spec fn Region.is_spanned_by(self, directions: [Vector]) -> Bool {
  directions.size == free_count(@ranges) and have_size(directions, @ranges.size)
}

// Returns the score at the nearest point that the ranges allow.
internal fn score_at<E>(
  ranges: [Range],
  values: [F64],
  objective: fn([F64]) -> F64 fails E,
) -> Trial {
  proved require values.size == ranges.size
  claim if succeeds { result.values.size == ranges.size }
  claim if succeeds { result.is_real(objective) }

  confined = confine(ranges, values) else return Trial { values, score: -F64.infinity() }
  score = objective(confined)
  Trial { values: confined, score: if score.is_finite() { score } else { -F64.infinity() } }
}

internal fn Region.around<E>(
  ranges: [Range],
  center: Trial,
  objective: fn([F64]) -> F64 fails E,
) -> Region {
  proved require center.values.size == ranges.size
  claim if succeeds { identical(result.ranges, ranges) }

  var scales = List.filled(ranges.size, 0.0)
  for index, range in ranges {
    size = if center.values[index] == 0.0 { 1.0 } else { center.values[index].abs() }
    if range.is_free() {
      scales[index] = scale_short_of_jumps(ranges, center, index, size, objective)
    }
  }

  Region { ranges, scales }
}

// The change in a log-likelihood at one standard error.
const noticeable_change = 0.5

// A scale is looked for among this many powers of 4 on each side of a guess.
const scale_powers = 50

// Finds a scale to within a factor of 2. If the score ignores the parameter, it's the guess.
internal fn find_scale<E>(
  ranges: [Range],
  center: Trial,
  index: Size,
  guess: F64,
  objective: fn([F64]) -> F64 fails E,
) -> F64 {
  proved require index < center.values.size == ranges.size

  is_too_far = is_noticed(ranges, center, index, guess, objective)
  factor = if is_too_far { 0.25 } else { 4.0 }
  var distance = guess
  for _ in 0..scale_powers {
    next = distance * factor
    if is_noticed(ranges, center, index, next, objective) != is_too_far {
      return distance * factor.sqrt()
    }

    distance = next
  }

  guess
}

// How near a jump is says nothing of a parameter's scale. So beside one, that's found on the other
// side alone.
fn scale_short_of_jumps<E>(
  ranges: [Range],
  center: Trial,
  index: Size,
  guess: F64,
  objective: fn([F64]) -> F64 fails E,
) -> F64 {
  proved require index < center.values.size == ranges.size

  scale = find_scale(ranges, center, index, guess, objective)
  var other_side = copy ranges
  if is_lone_jump(ranges, center, index, -2.0 * scale, objective) {
    other_side[index].low = center.values[index]
  } else if is_lone_jump(ranges, center, index, 2.0 * scale, objective) {
    other_side[index].high = center.values[index]
  } else {
    return scale
  }

  find_scale(other_side, center, index, guess, objective)
}

// Returns true if the score jumps to another finite one within this distance, and hardly changes
// the other way.
fn is_lone_jump<E>(
  ranges: [Range],
  center: Trial,
  index: Size,
  distance: F64,
  objective: fn([F64]) -> F64 fails E,
) -> Bool {
  proved require index < center.values.size == ranges.size

  behind = score_at(ranges, nudged(center.values, index, -distance), objective).score
  if not ((behind - center.score).abs() < gentle) { return false }

  var before = 0.0, after = distance, near = center.score
  var far = score_at(ranges, nudged(center.values, index, distance), objective).score
  if not far.is_finite() { return false }
  for _ in 0..20 {
    middle = (before + after) / 2.0
    score = score_at(ranges, nudged(center.values, index, middle), objective).score
    if (score - center.score).abs() > noticeable_change {
      (after, far) = (middle, score)
    } else {
      (before, near) = (middle, score)
    }
  }

  (far - near).abs() > noticeable_change / 2.0
}

internal fn is_noticed<E>(
  ranges: [Range],
  center: Trial,
  index: Size,
  distance: F64,
  objective: fn([F64]) -> F64 fails E,
) -> Bool {
  proved require index < center.values.size == ranges.size

  for side in [-1.0, 1.0] {
    score = score_at(ranges, nudged(center.values, index, side * distance), objective).score
    if score.is_finite() and (score - center.score).abs() > noticeable_change { return true }
  }

  false
}

// Returns the values, with one of them moved.
internal fn nudged(values: [F64], index: Size, distance: F64) -> Vector {
  proved require index < values.size
  claim result.size == values.size

  var changed = copy values
  changed[index] += distance
  changed
}

// Returns true if the model has no score just beside these values, inside the bounds. A wall at
// zero doesn't count, since that's a bound that the caller left out, and never an overflow.
internal fn Region.is_at_wall<E>(self, values: [F64], objective: fn([F64]) -> F64 fails E) -> Bool {
  proved require values.size == @ranges.size

  for index, range in @ranges {
    for side in [-1.0, 1.0] {
      beside = nudged(values, index, side * 1e-4 * min(@scales[index], values[index].abs()))
      if not (range.low < beside[index] < range.high) { continue }
      if not score_at(@ranges, beside, objective).score.is_finite() { return true }
    }
  }

  false
}

// Says that some free parameter is on a bound, or within a hundred-thousandth of its scale of one.
pub spec fn Region.is_against_bound(self, values: [F64]) -> Bool {
  values.size == @ranges.size and any i, range in @ranges {
    range.is_free() and is_beside_bound(range, values[i], 1e-5 * @scales[i])
  }
}

pub spec fn is_beside_bound(range: Range, value: F64, distance: F64) -> Bool {
  not (range.low <= value - distance <= range.high and range.low <= value + distance <= range.high)
}

// Returns a direction along each free parameter's axis, as long as that fraction of its scale.
pub fn Region.axes(self, fraction: F64) -> List<Vector> {
  claim @is_spanned_by(result)

  origin = List.filled(@ranges.size, 0.0)
  var axes = List<Vector>()
  for index, range in @ranges {
    if range.is_free() { axes.push(nudged(origin, index, fraction * @scales[index])) }
  }

  axes
}

// Returns how many steps can be taken forward, and how many back, before a bound is met.
internal fn Region.room(self, from: [F64], step: [F64]) -> (F64, F64) {
  proved require from.size == step.size == @ranges.size

  var forward = F64.infinity(), back = F64.infinity()
  for i, range in @ranges {
    if step[i] == 0.0 { continue }
    up = (range.high - from[i]) / step[i].abs()
    down = (from[i] - range.low) / step[i].abs()
    forward = min(forward, if step[i] > 0.0 { up } else { down })
    back = min(back, if step[i] > 0.0 { down } else { up })
  }

  (forward, back)
}

// Returns the factor that would make a step as large as the parameters themselves.
internal fn Region.steps_across(self, from: [F64], step: [F64]) -> F64 {
  proved require from.size == step.size == @ranges.size

  var steps = F64.infinity()
  for i, scale in @scales {
    if step[i] != 0.0 {
      steps = min(steps, max(from[i].abs(), scale) / step[i].abs())
    }
  }

  steps
}

// Returns the part of a step that's at right angles to another, with each parameter measured by its
// size.
internal fn Region.without(self, from: [F64], step: [F64], other: [F64]) -> Vector {
  proved require from.size == step.size == other.size == @ranges.size
  claim result.size == step.size

  var overlap = 0.0, length = 0.0
  for i, scale in @scales {
    if other[i] == 0.0 { continue }
    size = max(from[i].abs(), scale)
    overlap += step[i] / size * (other[i] / size)
    length += (other[i] / size).powi(2)
  }

  if length == 0.0 { step } else { moved(step, other, -overlap / length) }
}

// A search for the highest score. Each trial goes through it, so no good one is ever lost.
pub data Search {
  region: Region,
  best: Trial,
  // A trial has to beat the best by more than this. Otherwise rounding would carry the search far
  // along any direction that the score ignores.
  margin: F64 = 0.0,
  // The length of a finite-difference probe, in standard errors.
  probe_length: F64 = 0.01,
  tether: Tether? = none,
}
  where best.values.size == region.ranges.size,
    not (tether is some(held) and held.anchor.values.size != region.ranges.size)

pub spec fn Search.size(self) -> Int { @region.ranges.size }

// Returns the score at `from + factor * step`.
internal fn Search.try_step<E>(
  edit self,
  from: [F64],
  step: [F64],
  factor: F64,
  objective: fn([F64]) -> F64 fails E,
) -> F64 {
  proved require from.size == step.size == @size()

  @try_at(moved(from, step, factor), objective)
}

// Returns the score at these values within the fences, less any gain that the tether refuses.
internal fn Search.try_at<E>(edit self, values: [F64], objective: fn([F64]) -> F64 fails E) -> F64 {
  proved require values.size == @size()

  trial = score_at(@region.ranges, @region.within_fences(values), objective)
  score = trial.score
  if not (score > @best.score + @margin) { return score }

  if edit @tether is some(tether) and are_far_apart(@region, tether.anchor.values, trial.values) {
    if not tether.allows(@region, trial, score - @best.score, objective) { return @best.score }
    tether.anchor = trial
  }

  @best = trial
  score
}

// Returns the largest difference between scores of this size that may be only rounding.
pub fn rounding_of(score: F64) -> F64 { 16.0 * F64.epsilon() * score.abs() }
