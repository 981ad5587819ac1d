// Measures the slope and curvature of a score by finite differences.
//
// A probe's step is resized until the score bends by a set amount over it. So it suits parameters
// in any units, and it's large enough that a little noise in the score doesn't matter.
import ./region { Region, Search, Trial, rounding_of }
import ./vectors { Vector, have_size, moved, scaled }

// The rise in the score at two multiples of a step: 1, and `second`.
pub data Probe {
  step: Vector,
  // This is -1, or 2 if something is in the way on that side.
  second: F64,
  first_rise: F64,
  second_rise: F64,
}

// The first derivative, for one step.
pub fn Probe.slope(self) -> F64 { @first_rise + @bend() / 2.0 }

// The second derivative, for one step, and negated so that it's positive at a maximum.
pub fn Probe.bend(self) -> F64 {
  2.0 * (@first_rise - @second_rise / @second) / (@second - 1.0)
}

// Returns the bend that a probe aims for, which has to stand well clear of the score's rounding.
pub fn ideal_bend(search: Search, score: F64) -> F64 {
  max(search.probe_length.powi(2), 1e3 * rounding_of(score))
}

// Returns how many times longer a step may become. Without a limit, one along which the score is
// flat would grow until it overflowed.
internal fn growth_limit(region: Region, from: [F64], step: [F64]) -> F64 {
  proved require from.size == step.size == region.ranges.size

  (forward, back) = region.room(from, step)
  max(1.0, min(region.steps_across(from, step), max(forward, back) / 16.0))
}

const max_resizes = 20

// Probes along a direction, starting with its own length. Returns none if no step has a score.
internal fn measure<E>(
  edit search: Search,
  center: Trial,
  direction: [F64],
  objective: fn([F64]) -> F64 fails E,
) -> Probe? {
  proved require center.values.size == direction.size == search.size()
  claim if succeeds and result is some(probe) { probe.step.size == direction.size }

  ideal = ideal_bend(search, center.score)
  (forward, back) = search.region.room(center.values, direction)

  // A probe uses at most half of the room, so that any two of them can be added.
  longest = min(growth_limit(search.region, center.values, direction), max(forward, back) / 4.0)

  // At the very edge of a cliff every step is too long, and the direction mustn't shrink to
  // nothing.
  shortest = 1e-120 * search.region.steps_across(center.values, direction)
  var length = min(1.0, longest), too_short = 0.0, too_long = F64.infinity()
  var latest: Probe? = none
  for _ in 0..max_resizes {
    var factor = 0.1
    if take_probe(edit search, center, scaled(direction, length), objective) is some(probe) {
      latest = probe
      factor = (ideal / probe.bend().abs()).sqrt().clamp(1e-3, 30.0)

      // Where the score is steep but straight, a longer step would only be less local.
      is_steep = probe.slope().abs() > 1e4 * ideal
      if factor > 1.0 / 3.0 and (factor < 3.0 or is_steep or length >= longest) { break }
    }

    if factor > 1.0 { too_short = length } else { too_long = length }
    if too_long < 1.5 * too_short { break }
    length = min(length * factor, longest)
    if length < shortest { break }
    if not (too_short < length < too_long) { length = too_short.sqrt() * too_long.sqrt() }
  }

  latest
}

// Probes both sides if it can, and otherwise one side twice.
fn take_probe<E>(
  edit search: Search,
  center: Trial,
  step: [F64],
  objective: fn([F64]) -> F64 fails E,
) -> Probe? {
  proved require center.values.size == step.size == search.size()
  claim if succeeds and result is some(probe) { probe.step.size == step.size }

  (forward, back) = search.region.room(center.values, step)
  ahead = if forward >= 2.0 { rise(edit search, center, step, 1.0, objective) } else { none }
  behind = if back >= 2.0 { rise(edit search, center, step, -1.0, objective) } else { none }
  (side, first_rise) = match (unless_jump(ahead, behind), unless_jump(behind, ahead)) {
    (some(first_rise), some(second_rise)) => return Probe {
      step,
      second: -1.0,
      first_rise,
      second_rise,
    }
    (some(first_rise), none) if forward >= 3.0 => (1.0, first_rise)
    (none, some(first_rise)) if back >= 3.0 => (-1.0, first_rise)
    else => return none
  }

  second_rise = try rise(edit search, center, step, 2.0 * side, objective)
  Probe { step: scaled(step, side), second: 2.0, first_rise, second_rise }
}

// A jump down is in the way just as a wall is, and no shorter step would make it any smaller.
fn unless_jump(change: F64?, opposite: F64?) -> F64? {
  fall = -(try change)
  if opposite is some(other) and fall > max(0.5, 1e4 * other.abs()) { none } else { change }
}

fn rise<E>(
  edit search: Search,
  center: Trial,
  step: [F64],
  factor: F64,
  objective: fn([F64]) -> F64 fails E,
) -> F64? {
  proved require center.values.size == step.size == search.size()

  change = search.try_step(center.values, step, factor, objective) - center.score
  if change.is_finite() { change } else { none }
}

// Returns the negated mixed derivative along two probes, or none if it couldn't be measured. It's
// the mean of two estimates, whose errors cancel along the floor of a curved valley.
internal fn cross_bend<E>(
  edit search: Search,
  center: Trial,
  a: Probe,
  b: Probe,
  objective: fn([F64]) -> F64 fails E,
) -> F64? {
  proved require center.values.size == a.step.size == b.step.size == search.size()

  first = try rise(edit search, center, moved(a.step, b.step, 1.0), 1.0, objective)
  second =
    try rise(edit search, center, moved(a.step, b.step, b.second / a.second), a.second, objective)
  first_estimate = a.first_rise + b.first_rise - first
  second_estimate = (a.second_rise + b.second_rise - second) / (a.second * b.second)
  (first_estimate + second_estimate) / 2.0
}

// Returns false if there may be a kink at the best point. Over a quarter of a step, a smooth score
// bends a sixteenth as much, and a kinked one a quarter as much. A kink that's a little to one side
// changes the slope instead.
internal fn is_smooth<E>(
  edit search: Search,
  directions: [Vector],
  objective: fn([F64]) -> F64 fails E,
) -> Bool {
  proved require have_size(directions, search.size())

  center = copy search.best
  ideal = ideal_bend(search, center.score)
  for direction in directions {
    whole = take_probe(edit search, center, direction, objective) else return false
    quarter = take_probe(edit search, center, scaled(direction, 0.25), objective) else return false
    if quarter.bend() > whole.bend().abs() / 10.0 + ideal / 100.0 { return false }
    if (quarter.slope().abs() * 4.0 - whole.slope().abs()).abs() > ideal / 20.0 { return false }
  }

  true
}
