// Traces every interval around one summit.
import ./derived { Derived }
import ./options { Options }
import ./parameters { Parameter }
import ./problem { Problem }
import ./quantity { Quantity }
import ./report { End, Interval }
import ./summit { Summit }
import ./walk { Walk }

pub fn survey<E>(
  summit: Summit,
  parameters: [Parameter],
  derived: [Derived],
  options: Options,
  objective: fn([F64]) -> F64 fails E,
) -> List<Interval> {
  var intervals = List<Interval>()
  for index, parameter in parameters {
    if not summit.region.ranges[index].is_free() {
      intervals.push(unmoving(summit, parameter.name, parameter.start))
      continue
    }

    quantity = Quantity.of_parameter(summit, index)
    intervals.push(trace_interval(summit, parameter.name, quantity, options, objective))
  }

  for each_derived in derived {
    estimate = each_derived.formula(summit.best.values)
    if not estimate.is_finite() { fail Problem.bad_derived(each_derived.name) }
    if summit.directions.is_empty() {
      intervals.push(unmoving(summit, each_derived.name, estimate))
      continue
    }

    quantity = Quantity.of_derived(summit, each_derived)
    intervals.push(trace_interval(summit, each_derived.name, quantity, options, objective))
  }

  intervals
}

fn trace_interval<E>(
  summit: Summit,
  name: Str,
  quantity: Quantity,
  options: Options,
  objective: fn([F64]) -> F64 fails E,
) -> Interval {
  var down = Walk.new(summit, quantity, -1.0, options)
  var up = Walk.new(summit, quantity, 1.0, options)
  lower = down.run(summit, objective)
  upper = up.run(summit, objective)
  Interval {
    name,
    estimate: up.path[0].value,
    lower,
    upper,
    curve: down.path.reversed() + up.path[1..],
  }
}

fn unmoving(summit: Summit, name: Str, value: F64) -> Interval {
  end = End { label: :bound, reached: value }
  Interval { name, estimate: value, lower: end, upper: end, curve: [summit.point(value)] }
}
