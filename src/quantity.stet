// Something that has an interval, and how it behaves at the summit.
import math
import ./derived { Derived, hold_derived }
import ./parameters { Range, confine, free_count }
import ./refit { Refit, Request, directions_without, hold_parameter }
import ./region { Region, Trial }
import ./summit { Summit }
import ./vectors { Vector, combined, have_size, moved }

pub type Source = parameter(Size) | derived(Derived)

pub data Quantity {
  source: Source,
  range: Range,
  // About its standard error with the other parameters held still.
  scale: F64,
  // How it changes along each of the summit's directions.
  slopes: Vector,
  // The directions that its first refit starts with.
  directions: List<Vector>,
}

// Says that a quantity was made for a model with these ranges. A parameter has to be free.
pub spec fn Quantity.suits(self, ranges: [Range]) -> Bool {
  @slopes.size == free_count(ranges) and have_size(@directions, ranges.size) and match @source {
    :parameter(index) => index < ranges.size
      and ranges[index].is_free()
      and identical(@range, ranges[index])
      and @directions.size == free_count(ranges) - 1
    :derived(_) => @range.low == -F64.infinity()
      and @range.high == F64.infinity()
      and @directions.size == free_count(ranges)
  }
}

internal fn Quantity.of_parameter(summit: Summit, index: Size) -> Quantity {
  proved require index < summit.size() and summit.region.ranges[index].is_free()
  claim result.suits(summit.region.ranges) and identical(result.source, :parameter(index))

  Quantity {
    source: :parameter(index),
    range: summit.region.ranges[index],
    scale: summit.region.scales[index],
    slopes: summit.directions.map(direction => direction[index]),
    directions: directions_without(summit, index),
  }
}

// It's measured at `center`, which is the summit unless it's infinite there.
internal fn Quantity.of_derived(summit: Summit, derived: Derived, center: [F64]) -> Quantity {
  proved require center.size == summit.size()
  claim result.suits(summit.region.ranges) and identical(result.source, :derived(derived))

  value = derived.formula(center)
  probe_length = summit.effort.probe_length()
  var scale = 0.0
  for axis in summit.region.axes(probe_length) {
    for side in [-1.0, 1.0] {
      scale =
        max(scale, (change(summit, derived, center, axis, side) else 0.0).abs() / probe_length)
    }
  }

  // It's not stirred by any one parameter, as a product of two zeros isn't.
  if scale == 0.0 {
    scale = if value == 0.0 { 1.0 } else { value.abs() }
  }

  Quantity {
    source: :derived(derived),
    range: Range { low: -F64.infinity(), high: F64.infinity() },
    scale,
    // These only guide the first step, so one that can't be measured can be left out.
    slopes: summit.directions.map(
      direction => change(summit, derived, center, direction, 1.0) else 0.0
    ),
    directions: summit.directions,
  }
}

// Returns the same quantity, as it behaves at another peak.
internal fn Quantity.around(self, peak: Summit) -> Quantity {
  proved require @suits(peak.region.ranges)
  claim result.suits(peak.region.ranges) and identical(result.source, @source)

  match @source {
    :parameter(index) => Quantity.of_parameter(peak, index)
    :derived(derived) => Quantity.of_derived(peak, derived, peak.best.values)
  }
}

// Returns how much a step changes a quantity, or none if it has no value there.
fn change(summit: Summit, derived: Derived, from: [F64], step: [F64], factor: F64) -> F64? {
  proved require from.size == step.size == summit.size()

  values = try confine(summit.region.ranges, moved(from, step, factor))
  difference = derived.formula(values) - derived.formula(from)
  if difference.is_finite() { difference } else { none }
}

pub fn Quantity.at(self, parameters: [F64]) -> F64 {
  match @source {
    :parameter(index) => parameters.get(index) else panic("a trial has every parameter")
    :derived(derived) => derived.formula(parameters)
  }
}

internal fn Quantity.hold<E>(
  self,
  summit: Summit,
  request: Request,
  objective: fn([F64]) -> F64 fails E,
) -> Refit {
  proved require @suits(summit.region.ranges)
  proved require request.has_size(summit.size()) and request.directions.size == @directions.size
  claim if succeeds { result.answers(request, summit.size()) }
  claim if succeeds { Trial.of(result.point).is_real(objective) }

  match @source {
    :parameter(index) => hold_parameter(summit, index, request, objective)
    :derived(derived) => hold_derived(summit, derived, request, objective)
  }
}

// Returns directions for a refit that's too far away to use the summit's.
internal fn Quantity.axes_at<E>(
  self,
  summit: Summit,
  center: Trial,
  objective: fn([F64]) -> F64 fails E,
) -> List<Vector> {
  proved require @suits(summit.region.ranges) and center.values.size == summit.size()
  claim if succeeds {
    result.size == @directions.size and have_size(result, summit.size())
  }

  var region = Region.around(summit.region.ranges, center, objective)
  if @source is :parameter(index) {
    region.ranges[index] = Range { low: center.values[index], high: center.values[index] }
  }

  region.axes(summit.effort.probe_length())
}

// Returns the symmetric error bar that the summit's curvature suggests.
pub fn Quantity.standard_error(self, summit: Summit) -> F64 {
  max(math.dot(@slopes, @slopes).sqrt() / summit.effort.probe_length(), @scale / 2.0)
}

// Returns how the parameters first move as the quantity rises by 1.
internal fn Quantity.tangent(self, summit: Summit) -> Vector {
  proved require @suits(summit.region.ranges)
  claim result.size == summit.size()

  total = math.dot(@slopes, @slopes)
  weights = @slopes.map(slope => if total > 0.0 { slope / total } else { 0.0 })
  combined(summit.directions, weights, summit.best.values.size)
}
