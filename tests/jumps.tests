// Scores that jump, as at a change point, or where a model returns a penalty for what it forbids.
import likelihood { profile }
import ./helpers { ends_at, free, pooled_score, runs }

test "a variance that a penalty keeps from going negative has limits on both sides" {
  studies = [(0.89, 0.2), (0.52, 0.023), (-0.05, 0.2), (0.32, 0.03), (0.53, 0.18)]
  report = profile([free("mean", 0.4), free("between", 0.05)], p => {
    if p[1] < 0.0 { -1e10 } else { pooled_score(studies, p[0], p[1]) }
  })

  [mean, between] = report.intervals else panic("there are two")
  expect ends_at(between.upper, 0.1446)
  expect between.lower.label == :crossing and between.lower.reached.is_near(0.0, 1e-9)
  expect runs(mean, 0.206, 0.6647)
}
