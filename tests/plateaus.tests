// Models with a parameter that stops mattering as it grows, while their rounding error doesn't stop
// growing. A negative binomial turns into a Poisson in this way, and a Student's t into a normal.
import likelihood { Derived, profile }
import math
import ./helpers { expect_sound, no_limit, positive, runs }

// This is how a textbook writes it. Its first two terms are huge and nearly equal if the size is.
fn count_score(counts: [F64], mean: F64, size: F64) -> F64 {
  math.sum_of(counts, y => {
    (y + size).ln_gamma()
      - size.ln_gamma()
      + size * (size / (size + mean)).ln()
      + y * (mean / (size + mean)).ln()
  })
}

const tallies: List<F64> =
  [3, 2, 1, 4, 3, 3, 0, 0, 4, 5, 2, 2, 5, 2, 1, 3, 4, 6, 2, 2].map(count => F64(count))

fn same_size(p: [F64]) -> F64 { p[1] }

test "counts that are no more spread out than a Poisson's leave the size unbounded" {
  parameters = [positive("mean", 3.0), positive("size", 5.0)]
  derived = [Derived { name: "same_size", formula: same_size }]
  report = profile(parameters, p => count_score(tallies, p[0], p[1]), derived)
  expect_sound(report, parameters, p => count_score(tallies, p[0], p[1]), derived)

  [mean, size, same] = report.intervals else panic("there are three")
  expect report.log_likelihood.is_near(-0.3644, 0.001)
  expect runs(mean, 2.035, 3.518) and runs(size, 2.815, no_limit) and runs(same, 2.815, no_limit)
}
