// Keeps a search out of the noise at the far end of a plateau.
//
// A parameter may stop mattering as it grows, while the rounding error that it causes grows on. Its
// scale then says nothing of how far it can safely go, and far enough out the error is too coarse
// to be measured. So the place where the noise sets in is found once, from the quiet side.
import ./noise { fine, noise_at, stray }
import ./region { Region, Trial, nudged, score_at }

// Past `at`, on that side, this parameter makes the score too noisy to believe.
pub data Fence { index: Size, side: F64, at: F64 }

pub fn Fence.shuts_out(self, values: [F64]) -> Bool {
  @index < values.size and @side * values[@index] > @side * @at
}

// Returns the region with a fence across each plateau that leads from the center into noise.
// `usual_noise` is the noise at the center.
internal fn fenced<E>(
  region: Region,
  center: Trial,
  tolerance: F64,
  usual_noise: F64,
  objective: fn([F64]) -> F64 fails E,
) -> Region {
  proved require center.values.size == region.ranges.size
  claim if succeeds { identical(result.ranges, region.ranges) }

  var fences = List<Fence>(), scales = copy region.scales
  for index, range in region.ranges {
    if not range.is_free() { continue }
    value = center.values[index]
    for side in [-1.0, 1.0] {
      at = last_quiet(region, center, index, side, tolerance, usual_noise, objective) else continue
      fences.push(Fence { index, side, at })

      // A scale that reaches past the fence may only be how far off the noise is.
      if scales[index] > (at - value).abs() and value != 0.0 {
        scales[index] = min(scales[index], value.abs())
      }
    }
  }

  Region { ranges: region.ranges, scales, fences }
}

// This many strides cover twenty powers of ten.
const max_strides = 150

// Strides along one parameter. If the score levels off and then turns noisy, this returns the last
// value before the noise began to grow.
fn last_quiet<E>(
  region: Region,
  center: Trial,
  index: Size,
  side: F64,
  tolerance: F64,
  usual_noise: F64,
  objective: fn([F64]) -> F64 fails E,
) -> F64? {
  proved require index < center.values.size == region.ranges.size

  (value, scale, range) = (center.values[index], region.scales[index], region.ranges[index])
  stirring = max(tolerance / 300.0, usual_noise)
  too_much = max(tolerance / 10.0, 30.0 * usual_noise)
  origin = List.filled(center.values.size, 0.0)

  var distance = max(min(scale, value.abs()), 1e-9 * scale) / 16.0
  var near = value, fall = 0.0, least_fall = 0.0, was_level = false
  var quiet: F64? = none
  for _ in 0..max_strides {
    far = value + side * distance
    if not (range.low < far < range.high) { break }
    trial = score_at(region.ranges, nudged(center.values, index, side * distance), objective)
    if not trial.score.is_finite() { break }

    // One stride may go from a quiet plateau into noise that hides how level it is.
    next_fall = center.score - trial.score
    is_level = is_level_stride(fall, next_fall, 10.0 * too_much)
    if is_level or was_level {
      error = stray(region, trial, nudged(origin, index, -side * fine * distance), 0.0, objective)
      if error > stirring and quiet is none { quiet = near }
      if error > too_much / 10.0 and noise_at(region, trial, center, objective) > too_much {
        return quiet else near
      }
    }

    least_fall = min(least_fall, next_fall)
    if next_fall - least_fall > max(deepest, 100.0 * too_much) { break }
    if not is_level { quiet = none }
    (near, fall, was_level) = (far, next_fall, is_level)

    // On a logarithmic scale, the noise that can be measured lies in a narrow band.
    distance *= if distance < scale / 64.0 { 4.0 } else { 1.4 }
  }

  none
}

// No walk or climb goes down to a plateau that's this far below a score that it has passed.
const deepest = 50.0

// Takes how far the score is below the center's, before and after a stride. A fall that's `clear`
// of the noise and keeps pace with the strides isn't level, however small it still is.
fn is_level_stride(before: F64, after: F64, clear: F64) -> Bool {
  (after - before).abs() < max(0.1, clear) and not (before > clear and after > 1.3 * before)
}
