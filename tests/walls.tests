// Models whose best fit leans on a wall that runs across several parameters, so it can't be a
// bound.
import likelihood { Parameter, Report, profile }
import math
import ./helpers { runs }

// The last class has what's left of the shares, and was never seen.
fn profile_shares(counts: [F64]) -> Report {
  start = 1.0 / F64(counts.size + 1)
  parameters =
    List.filled_by(counts.size, i => Parameter { name: "p{i}", start, lower: 0.0, upper: 1.0 })
  profile(parameters, p => {
    if math.sum(p) > 1.0 { F64.nan() } else { math.sum_of_pairs(counts, p, (n, x) => n * x.ln()) }
  })
}

test "shares that can't add up to more than 1 are refitted along that wall" {
  report = profile_shares([13.0, 3.0, 3.0])
  expect runs(report.intervals[1], 0.0418, 0.3601) and runs(report.intervals[2], 0.0418, 0.3601)
}
