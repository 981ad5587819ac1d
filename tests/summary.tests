// The table that people read has to say what the report does.
import likelihood { Parameter, profile, summary }
import ./helpers { bell }

// Returns the estimate, the lower limit and the upper limit of a table with one interval.
fn shown(table: Str) -> (Text, Text, Text) {
  [_, lower, upper] = table.lines().map(line => line.words().list()) else panic("two rows")
  (lower[1], lower[3], upper[1])
}

test "a limit is told from its estimate although the other end is open" {
  report = profile([Parameter { name: "year", start: 2019.4 }], p => {
    bell(min(p[0] - 2019.4, 0.0) / 0.1)
  })

  expect shown(summary(report)) == ("2019.4", "2019.2", "none")
}
