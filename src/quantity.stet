// Something that has an interval, and how it behaves at the summit.
import math
import ./parameters { Range }
import ./probe { probe_length }
import ./refit { Refit, Request, directions_without, hold_parameter }
import ./summit { Summit }
import ./vectors { Vector, combined }

pub data Quantity {
  index: Size,
  range: Range,
  // About its standard error with the other parameters held still.
  scale: F64,
  // How it changes along each of the summit's directions.
  slopes: Vector,
  // The directions that its first refit starts with.
  directions: List<Vector>,
}

// The parameter has to be free.
pub fn Quantity.of_parameter(summit: Summit, index: Size) -> Quantity {
  Quantity {
    index,
    range: summit.region.ranges[index],
    scale: summit.region.scales[index],
    slopes: summit.directions.map(direction => direction[index]),
    directions: directions_without(summit, index),
  }
}

pub fn Quantity.at(self, parameters: [F64]) -> F64 { parameters[@index] }

pub fn Quantity.hold<E>(
  self,
  summit: Summit,
  request: Request,
  objective: fn([F64]) -> F64 fails E,
) -> Refit {
  hold_parameter(summit, @index, request, objective)
}

// Returns the symmetric error bar that the summit's curvature suggests.
pub fn Quantity.standard_error(self) -> F64 {
  max(math.dot(@slopes, @slopes).sqrt() / probe_length, @scale / 2.0)
}

// Returns how the parameters first move as the quantity rises by 1.
pub fn Quantity.tangent(self, summit: Summit) -> Vector {
  total = math.dot(@slopes, @slopes)
  weights = @slopes.map(slope => if total > 0.0 { slope / total } else { 0.0 })
  combined(summit.directions, weights, summit.best.values.size)
}
