// Which parameters are reported as making up for another.
import likelihood { Derived, End, Options, Parameter, profile }
import ./helpers { bell, free, positive, z }

fn names(end: End) -> List<Text> { end.compensations.map(compensation => compensation.name) }

// Each has a standard error of 1 in its own units. The second has a correlation of 0.6 with the
// first, the third has one of -0.8, and the last has none.
fn correlated(p: [F64]) -> F64 {
  bell(p[0]) + bell((p[1] / 1e6 - 0.6 * p[0]) / 0.8) + bell((p[2] + 0.8 * p[0]) / 0.6) + bell(p[3])
}

const four: List<Parameter> = [free("a", 0.0), free("b", 0.0), free("c", 0.0), free("d", 0.0)]

test "in a linear model the strengths are the correlations, whatever the units" {
  a = profile(four, correlated).intervals[0]
  expect names(a.lower) == ["c", "b"] and names(a.upper) == ["c", "b"]
  [c, b] = a.upper.compensations else panic("there are two")
  expect c.strength.is_near(0.8, 1e-3) and c.shift.is_near(-0.8 * z, 1e-3)
  expect b.strength.is_near(0.6, 1e-3) and b.shift.is_near(0.6e6 * z, 1e3)
  expect a.lower.compensations[0].shift.is_near(0.8 * z, 1e-3)
}

test "weak ones can be left out" {
  report = profile(four, correlated, options: Options { least_strength: 0.7 })
  expect names(report.intervals[0].upper) == ["c"]
}

test "a parameter that moves and comes back is reported" {
  report =
    profile([free("a", 0.0), free("b", 0.0)], p => bell(p[0]) + bell(p[1] - p[0] * (z - p[0])))
  expect names(report.intervals[0].upper) == ["b"]
}

test "an unbounded parameter names its partner, and no bystander" {
  parameters = [
    positive("a", 2.0),
    positive("b", 3.0),
    free("c", 1.0),
    free("d", 1.0),
    free("ignored", 1.0),
    Parameter { name: "fixed", start: 1.0, is_fixed: true },
  ]

  report =
    profile(parameters, p => bell((p[0] * p[1] - 6.0 * p[5]) * 5.0) + bell(p[2] + p[3] - 2.0))
  for index, partner in ["b", "a", "d", "c"] {
    interval = report.intervals[index]
    expect names(interval.lower) == [partner] and names(interval.upper) == [partner]
  }

  expect names(report.intervals[4].upper) == [] and names(report.intervals[5].upper) == []
}

fn difference(p: [F64]) -> F64 { p[3] - p[0] }

test "a derived quantity lists the parameters that carried it" {
  report = profile(four, p => bell(p[0]) + bell(p[1]) + bell(p[2]) + bell(p[3] / 2.0), [
    Derived { name: "gap", formula: difference },
  ])
  expect names(report.intervals[4].upper) == ["d", "a"]
}
