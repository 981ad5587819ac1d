// Writes a report as a table for people to read.
import unicode
import ./report { End, Interval, Report }

// Returns a row for each end of each interval that was asked for. An open end shows no limit, so
// that it can't be mistaken for one.
pub fn summary(report: Report) -> Text {
  var rows: List<List<Text>> = [["", "estimate", "end", "limit", "ended by", "compensated by"]]
  for interval in report.intervals {
    if interval.lower.label == :open(:not_asked) { continue }

    (lower, upper) = (digits_for(interval, interval.lower), digits_for(interval, interval.upper))
    estimate = rounded(interval.estimate, max(lower, upper))
    rows.push([interval.name, "{estimate}", "lower"] + cells(interval.lower, lower))
    rows.push(["", "", "upper"] + cells(interval.upper, upper))
  }

  table = unicode.format_table(rows, [])
  if report.is_cut_short { table + "Stopped after {report.calls} calls.\n" } else { table }
}

fn cells(end: End, digits: Size) -> List<Text> {
  reached = rounded(end.reached, digits)
  movers = end.compensations
    .map(mover => "{mover.name} {if mover.shift > 0.0 { "up" } else { "down" }}")
    .join(", ")
  match end.label {
    :crossing => ["{reached}", "crossing", movers]
    :bound => ["{reached}", "bound", movers]
    :open(reason) => ["none", "open at {reached} ({reason.name.replace("_", " ")})", movers]
  }
}

// Returns 4, or enough more to tell an end of a narrow or lopsided interval from its estimate.
fn digits_for(interval: Interval, end: End) -> Size {
  if not interval.estimate.is_finite() { return 4 }

  width = interval.upper.reached - interval.lower.reached
  if width == 0.0 {
    return if end.label == :open(:out_of_calls) { 4 } else { 17 }
  }

  // A limit's own distance may be far less than the width, and gets at least two digits.
  distance = ((end.limit() else interval.estimate) - interval.estimate).abs()
  span = if distance == 0.0 { width } else { min(width, 10.0 * distance) }
  4 + (interval.estimate.abs() / span).log10().to_int_clamped(0, 13)
}

// Rounds to that many significant digits.
fn rounded(value: F64, digits: Size) -> F64 {
  (all, exponent) = value.decimal_digits() else return value
  excess = "{all.abs()}".size - digits
  if excess <= 0 { return value }
  if excess > 17 { panic("a float prints with at most 17 digits") }

  unit = Int.pow(10, excess)
  F64.from_decimal(all.sign() * ((all.abs() + unit / 2) / unit), exponent + excess)
}
