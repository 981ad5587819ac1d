// Measures the error that rounding inside a model adds to its score.
//
// Far out along a ridge, a model often takes the difference of two huge numbers. The error in that
// grows without limit, until it can pass for a better fit or for a drop.
import ./parameters { Range }
import ./region { Region, Trial, find_scale, is_noticed, nudged, score_at }
import ./vectors { Vector, moved }

// Returns true if the noise may be much larger at one place than at the other. That takes a long
// move, or a close approach to zero or a bound.
internal fn are_far_apart(region: Region, from: [F64], to: [F64]) -> Bool {
  proved require from.size == to.size == region.ranges.size

  for i, range in region.ranges {
    scale = region.scales[i]
    if is_long_move(scale, from[i], to[i]) or is_close_approach(range, scale, from[i], to[i]) {
      return true
    }
  }

  false
}

fn is_long_move(scale: F64, from: F64, to: F64) -> Bool {
  (to - from).abs() > max(16.0 * scale, from.abs() / 16.0)
}

fn is_close_approach(range: Range, scale: F64, from: F64, to: F64) -> Bool {
  0.0 < clearance(range, to) < min(clearance(range, from) / 4.0, 1e-3 * scale)
}

// The margin is wide because noise is only measured roughly, and a search keeps its luckiest trial.
pub const noise_margin = 100.0

pub fn is_real_gain(gain: F64, noise: F64) -> Bool { gain > noise_margin * noise }

// Keeps a search from following a ridge out to where its gains are only noise.
pub data Tether {
  // A trial that's far from this one is checked before it becomes the best, and then replaces it.
  anchor: Trial,
  // A change in the score that's too small to go far for.
  slight: F64,
  // The noise that the score has anyway.
  usual_noise: F64,
}

// Says whether to move to a distant trial, which beats the best one by `gain`.
internal fn Tether.allows<E>(
  self,
  region: Region,
  trial: Trial,
  gain: F64,
  objective: fn([F64]) -> F64 fails E,
) -> Bool {
  proved require @anchor.values.size == trial.values.size == region.ranges.size

  if @is_harmless_approach(region, trial, objective) { return true }
  if trial.score - @anchor.score <= @slight { return false }

  if gain > great_gain and has_collapsed(region, trial, @anchor, objective) { return false }

  noise = noise_at(region, trial, @anchor, objective)
  if noise <= 10.0 * @usual_noise { return true }
  if not is_real_gain(gain, noise) { return false }

  // A real gain in one parameter mustn't carry another deep into the noise. A shorter step will do.
  noise <= @slight or noise <= 10.0 * noise_at(region, @anchor, @anchor, objective)
}

// Returns true if a trial is only distant because some parameters have come close to zero, and the
// score is the same at zero itself. An ordinary model does that whenever its estimates are zero.
fn Tether.is_harmless_approach<E>(
  self,
  region: Region,
  trial: Trial,
  objective: fn([F64]) -> F64 fails E,
) -> Bool {
  proved require @anchor.values.size == trial.values.size == region.ranges.size

  var zeroed = copy trial.values
  for i, range in region.ranges {
    (scale, from, to) = (region.scales[i], @anchor.values[i], trial.values[i])
    if is_long_move(scale, from, to) { return false }
    if not is_close_approach(range, scale, from, to) { continue }
    if not (range.low < 0.0 < range.high and clearance(range, to) == to.abs()) { return false }
    zeroed[i] = 0.0
  }

  (score_at(region.ranges, zeroed, objective).score - trial.score).abs() <= @slight
}

// Noise is sampled in steps of this many scales, over which a smooth score is a parabola.
pub const fine = 5e-4

// A smooth score changes by less than this over such a step.
pub const gentle = 0.01

// Returns about the standard deviation of the score's error near a trial.
//
// Coarse rounding turns the score into a staircase, but so does a model with a threshold. So stairs
// don't count along a parameter in which the score is also flat at a `trusted` trial.
internal fn noise_at<E>(
  region: Region,
  center: Trial,
  trusted: Trial?,
  objective: fn([F64]) -> F64 fails E,
) -> F64 {
  proved require center.values.size == region.ranges.size
  proved require if trusted is some(other) { other.values.size == region.ranges.size }

  var step = List.filled(center.values.size, 0.0), noise = 0.0
  for i, range in region.ranges {
    value = center.values[i]

    // The model has a score here, so it isn't singular at a zero that it's exactly on.
    room = if value == 0.0 { min(-range.low, range.high) } else { clearance(range, value) }
    if room == 0.0 { continue }

    // Even a parameter that the score hardly notices may be the one that stirs its rounding.
    scale = find_scale(region.ranges, center, i, region.scales[i], objective)
    step[i] = max(fine * min(scale, room), F64.epsilon() * value.abs())
    if not is_noticed(region.ranges, center, i, 2.0 * scale, objective) { continue }

    is_stair = is_flat(region, center, i, step[i], objective)
      and not (trusted is some(other)
        and is_flat(region, other, i, fine * region.scales[i], objective))
    noise = max(noise, coarseness(region, center, i, scale, is_stair, objective))
  }

  max(noise, scatter(region, center, step, objective))
}

// An error this small isn't worth two more calls.
const trifling = 1e-8

// Returns the error that comes of a parameter's last digit, or of the stair that it's on.
fn coarseness<E>(
  region: Region,
  center: Trial,
  index: Size,
  scale: F64,
  is_stair: Bool,
  objective: fn([F64]) -> F64 fails E,
) -> F64 {
  proved require index < center.values.size == region.ranges.size

  var error = F64.epsilon() * center.values[index].abs() / scale
  if is_stair {
    // With a loop over the two sides, `stet prove --thorough` doesn't finish.
    below = first_jump(region, center, index, -2.0 * scale, objective)
    above = first_jump(region, center, index, 2.0 * scale, objective)
    error = max(error, max(below, above))
  }

  if error < trifling { return error }

  // Rounding is all around. A jump with a gentle score on the other side is part of the model.
  distance = max(2.0 * scale, fine * region.scales[index])
  calmer = min(
    rise(region, center, index, -distance, objective).abs(),
    rise(region, center, index, distance, objective).abs(),
  )

  if calmer < gentle and (calmer > 0.0 or not is_stair) { 0.0 } else { error }
}

// Returns the distance to zero or to a bound, whichever is nearer. A model may be singular there.
fn clearance(range: Range, value: F64) -> F64 {
  min(value.abs(), min(value - range.low, range.high - value))
}

// Numbers of steps, with weights that cancel any parabola and whose squares add up to about 1.
const stencil: List<(F64, F64)> = [(1.0, -0.1875), (3.0, 0.46875), (6.0, -0.75), (7.0, 0.46875)]

// Returns how far the score strays from a parabola. That's measured in five places and the worst is
// left out, since one kink or jump isn't noise.
fn scatter<E>(
  region: Region,
  center: Trial,
  step: [F64],
  objective: fn([F64]) -> F64 fails E,
) -> F64 {
  proved require center.values.size == step.size == region.ranges.size

  var errors = List<F64>()
  for place in 0..5 {
    // Each place has its own step, so that they can't all keep in time with the rounding. It's a
    // whole number of last digits, so that taking it adds no error.
    stretched = moved(center.values, step, (F64(place) / 16.0).exp())
    exact = moved(stretched, center.values, -1.0)
    errors.push(stray(region, center, exact, 8.0 * F64(place), objective))
  }

  errors.sorted_by(error => -error)[1]
}

// Measures that in one place, which starts this many steps from the center.
internal fn stray<E>(
  region: Region,
  center: Trial,
  step: [F64],
  start: F64,
  objective: fn([F64]) -> F64 fails E,
) -> F64 {
  proved require center.values.size == step.size == region.ranges.size

  var error = 0.0
  for (offset, weight) in stencil {
    values = moved(center.values, step, start + offset)
    error += weight * (score_at(region.ranges, values, objective).score - center.score)
  }

  if error.is_finite() { error.abs() } else { 0.0 }
}

// What rounding leaves of a score that it has wiped out is wrong by far more than this.
const great_gain = 1.0

// Returns true if rounding has left nothing of the score at a trial but a few round numbers, which
// may show no noise at all. A real score can be just as flat, but doesn't get there by a great
// gain.
internal fn has_collapsed<E>(
  region: Region,
  trial: Trial,
  trusted: Trial,
  objective: fn([F64]) -> F64 fails E,
) -> Bool {
  proved require trial.values.size == trusted.values.size == region.ranges.size

  is_suspect = match grain_at(region, trial, objective) {
    :smooth => false
    :stairs => true
    :flat => trial.score > trusted.score + great_gain
  }

  is_suspect and grain_at(region, trusted, objective) == :smooth
}

type Grain = smooth | stairs | flat

// A score is smooth if any parameter changes it gently, or if it's only steep, and never repeats.
fn grain_at<E>(region: Region, center: Trial, objective: fn([F64]) -> F64 fails E) -> Grain {
  proved require center.values.size == region.ranges.size

  var changes = List.filled(region.ranges.size, List<F64>())
  for count in [1.0, -1.0, 2.0, -2.0, 3.0, -3.0, 4.0, -4.0] {
    for i, range in region.ranges {
      distance = count * max(fine * region.scales[i], 1e-9 * center.values[i].abs())
      if not (range.low < center.values[i] + distance < range.high) { continue }
      change = rise(region, center, i, distance, objective)
      if 0.0 < change.abs() < gentle { return :smooth }
      if change.is_finite() { changes[i].push(change) }
    }
  }

  stirred = changes.filter(along => along.any(change => change != 0.0))
  if stirred.is_empty() { :flat } else if stirred.any(has_repeat) { :stairs } else { :smooth }
}

fn has_repeat(changes: Vector) -> Bool {
  changes.any(change => change == 0.0 or changes.count(other => other == change) > 1)
}

fn is_flat<E>(
  region: Region,
  center: Trial,
  index: Size,
  step: F64,
  objective: fn([F64]) -> F64 fails E,
) -> Bool {
  proved require index < center.values.size == region.ranges.size

  rise(region, center, index, step, objective) == 0.0
    or rise(region, center, index, -step, objective) == 0.0
}

// Returns the size of the first change in a flat score, within that distance along one parameter.
// It's next to nothing where a plateau slopes away.
fn first_jump<E>(
  region: Region,
  center: Trial,
  index: Size,
  distance: F64,
  objective: fn([F64]) -> F64 fails E,
) -> F64 {
  proved require index < center.values.size == region.ranges.size

  var before = 0.0, after = distance, jump = rise(region, center, index, distance, objective)
  if jump == 0.0 { return 0.0 }
  for _ in 0..30 {
    middle = (before + after) / 2.0
    change = rise(region, center, index, middle, objective)
    if change == 0.0 { before = middle } else { (after, jump) = (middle, change) }
  }

  if jump.is_finite() { jump.abs() } else { 0.0 }
}

fn rise<E>(
  region: Region,
  center: Trial,
  index: Size,
  distance: F64,
  objective: fn([F64]) -> F64 fails E,
) -> F64 {
  proved require index < center.values.size == region.ranges.size

  score_at(region.ranges, nudged(center.values, index, distance), objective).score - center.score
}
