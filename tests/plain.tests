// A slow and plain way to profile a model that's a straight line once one parameter, its shape, is
// given. It tries a fine grid of shapes, and shares no code with the package.
import math
import ./helpers { drop }

// The least-squares line for one shape.
pub data Line {
  shape: F64,
  intercept: F64,
  slope: F64,
  // The sum of the squared residuals.
  misfit: F64,
  count: F64,
  mean_x: F64,
  squares_x: F64,
}

pub fn fit_line(shape: F64, xs: [F64], ys: [F64]) -> Line {
  count = F64(xs.size)
  mean_x = math.sum(xs) / count
  mean_y = math.sum(ys) / count
  squares_x = math.sum_of(xs, x => (x - mean_x).powi(2))
  slope = math.sum_of_pairs(xs, ys, (x, y) => (x - mean_x) * (y - mean_y)) / squares_x
  misfit = math.sum_of_pairs(xs, ys, (x, y) => (y - mean_y - slope * (x - mean_x)).powi(2))
  Line { shape, intercept: mean_y - slope * mean_x, slope, misfit, count, mean_x, squares_x }
}

// The best score, and the lines whose misfit is small enough to be above the cutoff.
pub data GoodLines { best: F64, max_misfit: F64, lines: List<Line> }

// The spread of the readings is fitted too, unless it's known.
pub fn good_lines(lines: [Line], known_spread: F64?) -> GoodLines {
  top = lines.min_by(line => line.misfit) else panic("no lines")
  spread = known_spread else (top.misfit / top.count).sqrt()
  max_misfit = if known_spread is none {
    top.misfit * (2.0 * drop / top.count).exp()
  } else {
    top.misfit + 2.0 * drop * spread * spread
  }

  best = -top.misfit / (2.0 * spread * spread) - top.count * spread.ln()
  GoodLines { best, max_misfit, lines: lines.filter(line => line.misfit <= max_misfit) }
}

// The grid has to be in order.
pub fn GoodLines.shapes(self) -> (F64, F64) { (@lines[0].shape, @lines[@lines.size - 1].shape) }

// Returns the limits of a * intercept + b * slope.
pub fn GoodLines.limits(self, a: F64, b: F64) -> (F64, F64) {
  var lower = F64.infinity(), upper = -F64.infinity()
  for line in @lines {
    center = a * line.intercept + b * line.slope
    variance = a * a / line.count + (b - a * line.mean_x).powi(2) / line.squares_x
    half = ((@max_misfit - line.misfit) * variance).sqrt()
    (lower, upper) = (min(lower, center - half), max(upper, center + half))
  }

  (lower, upper)
}
