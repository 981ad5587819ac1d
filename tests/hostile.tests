// Whatever the model returns, the search keeps to the bounds and ends.
import likelihood { Derived, Options, Parameter, Problem, Report, join, profile }
import random
import ./helpers { expect_sound, is_allowed }

const awkward: List<F64> = [
  0.0,
  -0.0,
  1.0,
  -3.0,
  1e-320,
  1e-9,
  1e15,
  -1e200,
  F64.max_value(),
  F64.min_value(),
]

fn awkward_parameter(edit rng: random.Rng, name: Str) -> Parameter {
  ends = (rng.sample(awkward, 3)).sorted_by(value => value)
  Parameter {
    name,
    start: ends[1],
    lower: [-F64.infinity(), ends[0], ends[1]][rng.below(3)],
    upper: [F64.infinity(), ends[2], ends[1]][rng.below(3)],
    is_fixed: rng.chance(0.15),
  }
}

// The same parameters always get the same answer, though it may be one that no real model gives.
fn erratic(p: [F64], kind: Int) -> F64 {
  var hash: u64 = 7
  for value in p {
    hash = (hash ^ value.bits() ^ (value.bits() >> 32)) *% 0x9E37_79B9_7F4A_7C15
  }

  dice = F64(hash >> 54) / 1024.0
  match kind {
    0 => -dice * 9.0
    1 => if dice < 0.3 { F64.nan() } else { -p[0].abs() }
    2 => -(p[0] * p[1]).powi(2)
    3 => -(p[0] - p[2]).floor().abs()
    4 => p[0].sin() + p[1].atan()
    5 => -dice * 1e308
    6 => p[0] / p[1]
    else => 0.0
  }
}

test "an erratic model on awkward parameters gets a sound report or an honest failure" {
  var rng = random.new(each(0..600))
  parameters = ["a", "b", "c"].map(name => awkward_parameter(edit rng, name))
  kind = rng.below(8)
  derived = Derived { name: "d", formula: erratic(_, rng.below(8)) }
  options = Options { max_steps: 40, max_iterations: 20, max_restarts: 5 }
  report = profile(parameters, p => {
    expect is_allowed(parameters, p)
    erratic(p, kind)
  }, [derived], options) catch Problem(problem) {
    expect problem is :no_score_at_start | :no_maximum(_) | :bad_derived(_) | :score_too_large(_)
    return
  }

  expect_sound(report, parameters, p => erratic(p, kind), [derived])
}

test "so it does if some quantities are named, and the calls run out" {
  var rng = random.new(each(0..600))
  parameters = ["a", "b", "c"].map(name => awkward_parameter(edit rng, name))
  kind = rng.below(8)
  derived = Derived { name: "d", formula: erratic(_, rng.below(8)) }
  names: List<Text> = ["a", "b", "c", "d"]
  only = rng.sample(names, rng.between(0, 4))
  max_calls = F64.pow(10.0, 1.0 + 4.0 * rng.float()).to_int_clamped(1, 100_000)
  options = Options { max_steps: 40, max_iterations: 20, max_restarts: 5, only, max_calls }
  var calls = 0
  report = profile(parameters, p => {
    calls += 1
    expect calls <= max_calls and is_allowed(parameters, p)
    erratic(p, kind)
  }, [derived], options) catch Problem(problem) {
    match problem {
      :out_of_calls(values) => expect calls == max_calls and is_allowed(parameters, values)
      :bad_derived(_) => expect only.is_empty() or only.has("d")
      else => expect problem is :no_score_at_start | :no_maximum(_) | :score_too_large(_)
    }

    return
  }

  expect report.calls == calls and (calls == max_calls or not report.is_cut_short)
  expect_sound(report, parameters, p => erratic(p, kind), [derived])
}

test "several such runs join into a sound report, whichever has the best fit" {
  var rng = random.new(each(0..400))
  parameters = ["a", "b", "c"].map(name => awkward_parameter(edit rng, name))
  kind = rng.below(8)
  derived = [Derived { name: "d", formula: erratic(_, rng.below(8)) }]
  names: List<Text> = ["a", "b", "c", "d"]
  var next = copy parameters, so_far: Report? = none
  for _ in 0..3 {
    only = rng.sample(names, rng.between(0, 2))
    max_calls = F64.pow(10.0, 3.0 + 2.0 * rng.float()).to_int_clamped(1, 100_000)
    options = Options { max_steps: 40, max_iterations: 20, max_restarts: 5, only, max_calls }
    run = profile(next, p => erratic(p, kind), derived, options) catch Problem(_) { continue }
    report = join(so_far else run, run, parameters, derived)
    expect_sound(report, parameters, p => erratic(p, kind), derived)
    if rng.chance(0.5) {
      for index, edit parameter in next { parameter.start = report.parameters[index] }
    }

    so_far = report
  }
}
