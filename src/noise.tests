import math

const unbounded = Range { low: -F64.infinity(), high: F64.infinity() }

fn noise_of(value: F64, is_trusted: Bool, objective: fn([F64]) -> F64) -> F64 {
  center = Trial { values: [value], score: objective([value]) }
  trusted: Trial? = if is_trusted { center } else { none }
  noise_at(Region.around([unbounded], center, objective), center, trusted, objective)
}

test "a smooth score has next to none, and nor has one with a kink or a plateau" {
  value = each(0.997, 1.0, 1.5)
  expect noise_of(value, false, x => -(x[0] - 1.0).cosh()) < 1e-8
  expect noise_of(value, false, x => -(x[0].ln() / 15.0).powi(2)) < 1e-8
  expect noise_of(value, false, x => -(x[0] - 1.0).abs()) < 1e-8
  expect noise_of(value, false, x => min(x[0] - 1.2, 0.0)) < 1e-8
}

// Adding the offset rounds each term to about its last digit.
fn rounded(x: [F64], offset: F64) -> F64 {
  math.sum_of([0.3, 0.7], weight => (weight * x[0] + offset) - offset)
}

test "rounding inside a model is measured, from fine grain to coarse stairs" {
  offset = F64.powi(10.0, each(8..=15))
  ratio = noise_of(each(1.1, 2.3, 5.7), false, x => rounded(x, offset)) / (F64.epsilon() * offset)
  expect 0.03 < ratio < 3.0
}

test "stairs that a trusted trial also has are part of the model" {
  expect noise_of(2.5, false, x => x[0].floor()) == 1.0
  expect noise_of(2.5, true, x => x[0].floor()) < 1e-8
}

// Takes a trial at 100, from a summit at 0. The second parameter is ignored.
fn collapses(far_score: fn(F64) -> F64) -> Bool {
  region = Region { ranges: [unbounded, unbounded], scales: [1.0, 1.0] }
  has_collapsed(
    region,
    Trial { values: [100.0, 0.0], score: far_score(100.0) },
    Trial { values: [0.0, 0.0], score: 0.0 },
    x => if x[0] > 50.0 { far_score(x[0]) } else { -x[0] * x[0] },
  )
}

test "a score that's stuck on round numbers has collapsed, and one that's only steep hasn't" {
  expect collapses(_ => 64.0) and collapses(x => 64.0 * (1e6 * x).sin().round())
  expect not collapses(x => 9.0 - 1e3 * (x - 99.0)) and not collapses(_ => -1.0)
}
