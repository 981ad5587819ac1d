// Finds the jump in the score that stops a derived quantity, as a penalty does. No spring pulls a
// quantity far down one, so it's found by nudging the parameters.
import ./derived { Derived }
import ./report { Point }
import ./summit { Summit }
import ./vectors { Vector, moved, toward }

// Three fits in a line, none of them refitted.
pub data Cliff {
  // The last that isn't below the cutoff.
  top: Point,
  // The first that is.
  foot: Point,
  // One that's well clear of the edge, and whose quantity is further out.
  beyond: Vector,
}

// This many halvings leave no gap, even where a cube root magnifies it.
const max_halvings = 120

// Returns none unless a nudge takes the quantity further, to a finite score below the cutoff.
internal fn find_cliff<E>(
  summit: Summit,
  derived: Derived,
  side: F64,
  from: Point,
  objective: fn([F64]) -> F64 fails E,
) -> Cliff? {
  proved require from.parameters.size == summit.size()
  claim if succeeds and result is some(cliff) {
    cliff.top.parameters.size == cliff.foot.parameters.size == cliff.beyond.size == summit.size()
  }

  claim if succeeds and result is some(cliff) { is_below(summit, cliff.foot) }
  claim if succeeds and result is some(cliff) and summit.can_show(from, objective) {
    summit.can_show(cliff.top, objective)
  }

  beyond = try furthest_fall(summit, derived, side, from, objective)
  var top = copy from, foot = copy beyond
  for _ in 0..max_halvings {
    invariant top.parameters.size == foot.parameters.size == summit.size()

    // The foot stays below the cutoff as the two close in, so it's the evidence for the jump.
    invariant is_below(summit, foot)

    middle = derived.point_at(summit, toward(top.parameters, foot.parameters, 0.5), objective)
    if not (middle.log_likelihood.is_finite() and middle.value.is_finite()) { return none }
    if is_below(summit, middle) { foot = middle } else { top = middle }
  }

  // The side of a thin ridge is as steep as a penalty, but it has no jump, and nor is it level on
  // the other side.
  behind = derived.point_at(summit, toward(from.parameters, beyond.parameters, -1.0), objective)
  is_cliff = not summit.are_level(top.log_likelihood, foot.log_likelihood)
    or (summit.are_level(from.log_likelihood, behind.log_likelihood)
      and not summit.are_level(from.log_likelihood, beyond.log_likelihood))
  if is_cliff { Cliff { top, foot, beyond: beyond.parameters } } else { none }
}

pub fn is_below(summit: Summit, point: Point) -> Bool {
  point.log_likelihood.is_finite() and summit.zone(point.log_likelihood) == :outside
}

// Nudges each parameter and each pair, since a product of two zeros only moves if both do.
fn furthest_fall<E>(
  summit: Summit,
  derived: Derived,
  side: F64,
  from: Point,
  objective: fn([F64]) -> F64 fails E,
) -> Point? {
  proved require from.parameters.size == summit.size()
  claim if succeeds and result is some(point) {
    point.parameters.size == summit.size() and is_below(summit, point)
  }

  nudges = summit.region.axes(1e-3) + summit.region.axes(-1e-3)
  var furthest: Point? = none
  for i, first in nudges {
    for second in nudges[..=i] {
      values = moved(from.parameters, moved(first, second, 1.0), 1.0)
      point = derived.point_at(summit, values, objective)
      is_further = side * point.value > side * (furthest?.value else from.value)
      if not (is_further and point.value.is_finite() and is_below(summit, point)) { continue }

      // It mustn't have got there by way of infinity, as a ratio can.
      halfway = derived.formula(toward(from.parameters, point.parameters, 0.5))
      if side * from.value <= side * halfway <= side * point.value { furthest = point }
    }
  }

  furthest
}
