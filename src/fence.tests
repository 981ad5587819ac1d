import ./parameters { Range }

fn fences_of(objective: fn([F64]) -> F64) -> List<Fence> {
  center = Trial { values: [1.0], score: objective([1.0]) }
  ranges = [Range { low: -F64.infinity(), high: F64.infinity() }]
  region = Region.around(ranges, center, objective)
  fenced(region, center, 1e-4, noise_at(region, center, center, objective), objective).fences
}

fn plateau(x: F64) -> F64 { -(1.0 - (1.0 - x).exp()).powi(2) }

// This stands for the error in a difference of two numbers of that size.
fn rounding(size: F64, x: F64) -> F64 { F64.epsilon() * size * (1e7 * x * x).sin() }

test "a plateau is fenced before its noise matters" {
  [fence] = fences_of(x => plateau(x[0]) + rounding(x[0].exp(), x[0])) else panic("one fence")
  expect fence.side == 1.0 and 1e-10 < F64.epsilon() * fence.at.exp() < 1e-6
}

test "a slope, a quiet plateau and noise that doesn't grow all need no fence" {
  expect fences_of(x => -(x[0] - 1.0).powi(2) + rounding(x[0].exp(), x[0])).is_empty()
  expect fences_of(x => plateau(x[0])).is_empty()
  expect fences_of(x => plateau(x[0]) + rounding(1e11, x[0])).is_empty()
}
