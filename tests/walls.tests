// Models whose best fit leans on a wall that runs across several parameters, so it can't be a
// bound.
import likelihood { Parameter, Report, profile }
import math
import random
import ./helpers { bell, drop, free, runs, solve }

// The last class has what's left of the shares, and was never seen.
fn profile_shares(counts: [F64], forbidden: F64 = F64.nan()) -> Report {
  start = 1.0 / F64(counts.size + 1)
  parameters =
    List.filled_by(counts.size, i => Parameter { name: "p{i}", start, lower: 0.0, upper: 1.0 })
  profile(parameters, p => {
    // Rounding puts these two walls a last digit apart.
    if math.sum(p) > 1.0 { return forbidden }
    if 1.0 - p[0] - math.sum(p[1..]) < 0.0 { return F64.nan() }
    math.sum_of_pairs(counts, p, (n, x) => n * x.ln())
  })
}

test "shares that can't add up to more than 1 are refitted along that wall" {
  report = profile_shares([13.0, 3.0, 3.0])
  expect runs(report.intervals[1], 0.0418, 0.3601) and runs(report.intervals[2], 0.0418, 0.3601)
}

test "each share has a binomial's interval, whether the wall has no score or a penalty" {
  var rng = random.new(each(0..40))
  counts = List.filled_by(rng.between(3, 4), _ => F64(rng.between(1, 14)))
  total = math.sum(counts)
  for index, interval in profile_shares(counts, each(F64.nan(), -1e10)).intervals {
    n = counts[index]
    for (end, bound) in [(interval.lower, 0.0), (interval.upper, 1.0)] {
      limit = solve(n / total, bound, x => n * x.ln() + (total - n) * (1.0 - x).ln())
      expect end.label == :crossing and end.reached.is_near(limit, 2e-4)
    }
  }
}

// A normal score that's centered past a flat wall has its best fit at the nearest point of the
// wall. That isn't at zero, where a wall counts as a bound that the caller left out.
test "a crossing beside a slanting wall has dropped enough, with the others refitted along it" {
  var rng = random.new(each(0..40))
  size = rng.between(3, 4)
  normal = List.filled_by(size, _ => (0.5 + rng.float()).copysign(rng.normal()))
  nearest = 5.0
  parameters = List.filled_by(size, i => free("p{i}", nearest - normal[i]))
  report = profile(parameters, p => {
    shifts = p.map(value => value - nearest)
    if math.dot(shifts, normal) > 0.0 { return -F64.infinity() }
    math.sum_of_pairs(shifts, normal, (x, n) => bell(x - n))
  })

  squares = math.dot(normal, normal)
  expect report.log_likelihood.is_near(-squares / 2.0, 2e-4)
  for index, interval in report.intervals {
    for end in [interval.lower, interval.upper] {
      (x, n) = (end.reached - nearest, normal[index])
      overlap = max(x * n + squares - n * n, 0.0)
      best = bell(x - n) - overlap * overlap / (squares - n * n) / 2.0
      expect end.label == :crossing and (report.log_likelihood - best).is_near(drop, 5e-4)
    }
  }
}
