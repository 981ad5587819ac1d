import math
import ./options { Options }
import ./region { Trial }

const anywhere = Range { low: -F64.infinity(), high: F64.infinity() }
const positive = Range { low: 0.0, high: F64.infinity() }

// Each parameter's estimate is 0, with a standard error of 1.
fn found_in(ranges: [Range], take formula: fn([F64]) -> F64) -> List<Int> {
  start = Trial { values: List.filled(ranges.size, 0.0), score: 0.0 }
  summit = Summit.find(ranges, start, Options {}, p => -math.dot(p, p) / 2.0)
  is_input = inputs_of(summit, Derived { name: "it", formula })
  List.filled_by(ranges.size, i => i).filter(i => is_input[i])
}

fn shy(p: [F64], kind: Int) -> F64 {
  (a, b) = (p[0], p[2])
  match kind {
    0 => a * b
    1 => a / b
    2 => (a + 100.0) / b
    3 => if a > 1.5 { b } else { 0.0 }
    4 => max(a - 1e5, 0.0) + b
    5 => a + 1e-200 / b
    6 => (a + b / 10.0).round()
    else => if 1.0 < b < 1.3 { a + 1.0 } else { a }
  }
}

test "a parameter is found even if it changes nothing near the best fit" {
  expect found_in([anywhere, anywhere, positive], shy(_, each(0..8))) == [0, 2]
}

fn product(p: [F64]) -> F64 {
  var total = 1.0
  for value in p { total *= value }
  total
}

test "so is each factor of a long product of zeros" {
  expect found_in(List.filled(20, positive), product).size == 20
}

fn picky_sum(p: [F64]) -> F64 {
  if not (-1.0 <= p[0] <= 2.0 and p[1] == 0.0 and p[2].is_finite()) { panic("out of range") }
  p[0] + p[1]
}

test "a formula is only given values that the ranges allow, so a fixed parameter isn't an input" {
  ranges = [Range { low: -1.0, high: 2.0 }, Range { low: 0.0, high: 0.0 }, anywhere]
  expect found_in(ranges, picky_sum) == [0]
}
