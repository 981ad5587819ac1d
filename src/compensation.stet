// Works out which parameters made up for a quantity as it was walked to an end.
import ./report { Compensation, Interval, Point, have_parameters, is_same_end }
import ./summit { Summit }

// Fills in the compensations of every end. The parameters' intervals come first.
internal fn add_compensations(edit intervals: [Interval], summit: Summit, least: F64) {
  proved require intervals.size >= summit.size()
  proved require every interval in intervals { have_parameters(interval.curve, summit.size()) }
  claim every i in 0..intervals.size { is_same_otherwise(intervals[i], (old intervals)[i]) }

  for walked in 0..intervals.size {
    interval = intervals[walked]
    below = interval.curve.filter(point => point.value < interval.estimate)
    above = interval.curve.filter(point => point.value > interval.estimate)
    (lower, upper) = (
      along(below, walked, intervals, summit, least),
      along(above, walked, intervals, summit, least),
    )
    intervals[walked].lower.compensations = lower
    intervals[walked].upper.compensations = upper
  }
}

pub spec fn is_same_otherwise(a: Interval, b: Interval) -> Bool {
  identical(a.estimate, b.estimate)
    and identical(a.curve, b.curve)
    and is_same_end(a.lower, b.lower)
    and is_same_end(a.upper, b.upper)
}

fn along(
  points: [Point],
  walked: Size,
  intervals: [Interval],
  summit: Summit,
  least: F64,
) -> List<Compensation> {
  proved require intervals.size >= summit.size() and have_parameters(points, summit.size())

  var found = List<Compensation>()
  for index, estimate in summit.best.values {
    if index == walked { continue }
    shift = points.map(point => point.parameters[index] - estimate).max_by(change => change.abs())
      else 0.0
    if shift == 0.0 { continue }

    own = intervals[index]
    strength =
      shift.abs() / (error_bar(own, shift) else summit.cutoff_depth() * summit.region.scales[index])
    if strength >= least { found.push(Compensation { name: own.name, shift, strength }) }
  }

  found.sort_by(compensation => -compensation.strength)
  found
}

// Returns the distance from the estimate to a crossing, on the side of the shift if there's one
// there. A bound or an open end says nothing of how large a move is, as it may be anywhere.
fn error_bar(interval: Interval, shift: F64) -> F64? {
  ends = if shift > 0.0 {
    [interval.upper, interval.lower]
  } else {
    [interval.lower, interval.upper]
  }

  end = try ends.first_where(end => end.label == :crossing and end.reached != interval.estimate)
  (end.reached - interval.estimate).abs()
}
