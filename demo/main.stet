// An enzyme's speed rises with the dose and then levels off. These doses were too low to show
// where, so the data pins down the initial slope, but neither of the two parameters that make it.
import likelihood { Derived, Parameter }
import math

const readings: List<(F64, F64)> = [(1.0, 1.05), (2.0, 1.98), (3.0, 2.95), (4.0, 3.8)]

fn log_likelihood(p: [F64]) -> F64 {
  (top_speed, half_dose, noise) = (p[0], p[1], p[2])
  math.sum_of(readings, ((dose, speed)) => {
    error = (speed - top_speed * dose / (half_dose + dose)) / noise
    -error * error / 2.0 - noise.ln()
  })
}

fn initial_slope(p: [F64]) -> F64 { p[0] / p[1] }

fn main() {
  parameters = [
    Parameter { name: "top_speed", start: 40.0, lower: 0.0 },
    Parameter { name: "half_dose", start: 40.0, lower: 0.0 },
    Parameter { name: "noise", start: 0.1, is_fixed: true },
  ]

  derived = [Derived { name: "initial_slope", formula: initial_slope }]
  report = likelihood.profile(parameters, log_likelihood, derived)
  Console.print(likelihood.summary(report))

  Console.print(
    "The drop in log-likelihood along top_speed, out of {report.required_drop.to_fixed(2)}:"
  )
  for point in report.intervals[0].curve {
    drop = report.log_likelihood - point.log_likelihood
    bar = "#".repeat((drop * 25.0).round().to_int_clamped(0, 50))
    Console.print("{point.value.to_fixed(1).pad_start(12)}  {drop.to_fixed(2)} {bar}".trim_end())
  }
}
