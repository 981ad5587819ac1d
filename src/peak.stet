// What a report keeps of a lesser peak, so that a join can check another run's limits against it.
import math
import ./parameters { Range, confine }
import ./vectors { Vector, combined, moved, scaled, spread }

pub data Peak {
  parameters: List<F64>,
  log_likelihood: F64,
  // Steps from the peak to the cutoff along each of its own axes, going by its curvature.
  axes: List<Vector>,
}

internal fn Peak.has_size(self, size: Size) -> Bool {
  @parameters.size == size and @axes.all(axis => axis.size == size)
}

// Returns true if another run's climb seems to have ended on this same peak.
internal fn Peak.is_same_as(self, other: Peak) -> Bool {
  proved require @has_size(@parameters.size) and other.has_size(@parameters.size)

  every i, value in @parameters {
    (other.parameters[i] - value).abs() <= spread(@axes, i) / 10.0
  }
}

// Returns some values that a quantity seems to take at good fits around the peak. If the score is
// quadratic there and the quantity is linear, they include the least and the most.
internal fn Peak.likely_values(self, ranges: [Range], quantity: fn([F64]) -> F64) -> List<F64> {
  proved require @has_size(ranges.size)

  slopes = @axes.map(axis => {
    @value_along(axis, 0.01, ranges, quantity) - @value_along(axis, -0.01, ranges, quantity)
  })

  steepest = combined(@axes, scaled(slopes, 1.0 / math.dot(slopes, slopes).sqrt()), ranges.size)
  var values = List<F64>()
  for step in @axes + [steepest] {
    for side in [-1.0, 1.0] { values.push(@value_along(step, side, ranges, quantity)) }
  }

  values
}

// Returns NaN if the step isn't finite, as the steepest one isn't where a quantity is level.
fn Peak.value_along(
  self,
  step: [F64],
  factor: F64,
  ranges: [Range],
  quantity: fn([F64]) -> F64,
) -> F64 {
  proved require @parameters.size == step.size == ranges.size

  values = confine(ranges, moved(@parameters, step, factor)) else return F64.nan()
  quantity(values)
}
