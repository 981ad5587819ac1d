// The table that people read has to say what the report does.
import likelihood { End, Interval, Label, Parameter, Report, profile, summary }
import random
import ./helpers { bell }

// Returns the estimate, the lower limit and the upper limit of a table with one interval.
fn shown(table: Str) -> (Text, Text, Text) {
  [_, lower, upper] = table.lines().map(line => line.words().list()) else panic("two rows")
  (lower[1], lower[3], upper[1])
}

test "a limit is told from its estimate although the other end is open" {
  report = profile([Parameter { name: "year", start: 2019.4 }], p => {
    bell(min(p[0] - 2019.4, 0.0) / 0.1)
  })

  expect shown(summary(report)) == ("2019.4", "2019.204", "none")
}

fn number(text: Str) -> F64 { text.to_float() else panic("{text} isn't a number") }

test "each limit's distance from its estimate can be read off, however lopsided the interval is" {
  var rng = random.new(each(0..300))
  estimate = rng.normal() * F64.powi(10.0, rng.between(-20, 20))
  ends = [-1.0, 1.0].map(side => End {
    label: [Label.crossing, Label.bound, Label.open(:out_of_reach)][rng.below(3)],
    reached: estimate + side * estimate.abs() * F64.pow(10.0, 6.0 - 18.0 * rng.float()),
  })

  (middle, lower, upper) = shown(summary(Report {
    parameters: [estimate],
    log_likelihood: 0.0,
    is_improved: false,
    restarts: 0,
    required_drop: 2.0,
    tolerance: 1e-4,
    intervals: [Interval { name: "x", estimate, lower: ends[0], upper: ends[1], curve: [] }],
  }))

  for (end, text) in [(ends[0], lower), (ends[1], upper)] {
    if end.limit() is some(limit) {
      expect ((number(text) - number(middle)) / (limit - estimate)).is_near(1.0, 0.1)
    } else {
      expect text == "none"
    }
  }
}
