// Finds which parameters are in a formula, by moving them one at a time to scattered values. The
// best fit alone won't show it, since a formula may be stuck there at zero or infinity, or be on a
// branch that leaves a parameter out. The model isn't called.
import random
import ./derived { Derived }
import ./parameters { Range }
import ./quantity { Quantity }
import ./summit { Summit }

// There are this many rounds within a few standard errors, and then as many that go ever further.
const near_rounds = 64

// Returns whether each parameter can change the formula's value, within its range.
internal fn inputs_of(summit: Summit, derived: Derived) -> List<Bool> {
  claim result.size == summit.size()

  errors = List.filled_by(summit.best.values.size, index => {
    is_free = summit.region.ranges[index].is_free()
    if is_free { Quantity.of_parameter(summit, index).standard_error(summit) } else { 0.0 }
  })

  var rng = random.new(0), is_input = List.filled(errors.size, false)
  var values = copy summit.best.values, value = derived.formula(summit.best.values)
  for round in 0..2 * near_rounds {
    growth = F64.powi(1.4, max(round - near_rounds, 0))
    for index, range in summit.region.ranges {
      // A known input stays near, so that it doesn't swamp the others.
      spread = 3.0 * errors[index] * if is_input[index] { 1.0 } else { growth }
      drawn = draw(range, summit.best.values[index], spread, round % 4 == 3, rng.float())
      if not (range.is_free() and drawn.is_finite()) { continue }

      values[index] = drawn
      next = derived.formula(values)
      if next.bits() != value.bits() { is_input[index] = true }
      value = next
    }
  }

  is_input
}

// Returns a value that's within `spread` of the center. A formula may only change on a bound, or
// only when every one of its parameters is off its bound, so the caller asks for each in turn.
fn draw(range: Range, center: F64, spread: F64, favors_bounds: Bool, fraction: F64) -> F64 {
  var low = center - spread, high = center + spread
  if not favors_bounds { (low, high) = (range.confine(low), range.confine(high)) }
  range.confine(low + fraction * (high - low))
}
