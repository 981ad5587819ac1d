// Looks between a curve's points, for the lesser peaks and the kinks that its walk stepped over.
import ./climb { climb }
import ./refit { Request }
import ./region { Region, Trial, have_values, score_at }
import ./summit { Summit }
import ./vectors { Vector, moved }
import ./walk { Walk }

// A place from which a refit may do better than one that followed the summit's own ridge.
pub type Lead =
  // A lesser peak. Its required drop is what's left down to the real summit's cutoff.
  | peak(Summit)
  // Parameters that are past a kink, or at the other end of a level ridge. There's no peak there,
  // but there may be one once another quantity is held at its limit.
  | foothold(Vector)
  // The parameters at a curve's end. They're usually on the cutoff, and so don't contradict a limit
  // that they're past, but a fit between the two may. Or they're on another branch of a formula.
  | tip(Vector)

pub spec fn Lead.suits(self, summit: Summit) -> Bool {
  match self {
    :peak(peak) => identical(peak.region.ranges, summit.region.ranges)
    :foothold(values) | :tip(values) => values.size == summit.size()
  }
}

pub spec fn all_suit(leads: [Lead], summit: Summit) -> Bool {
  every lead in leads { lead.suits(summit) }
}

pub spec fn have_real_peaks<E>(leads: [Lead], objective: fn([F64]) -> F64 fails E) -> Bool {
  every lead in leads { lead.is_real(objective) }
}

pub spec fn Lead.is_real<E>(self, objective: fn([F64]) -> F64 fails E) -> Bool {
  if self is :peak(peak) { peak.best.is_real(objective) } else { true }
}

// The straight line between two fits is scored in this many parts.
const parts = 16

// Where that shows a rise, the curve is refitted halfway, and so on up to this many times.
const max_splits = 4

// Adds the leads that a walk passed after the point at `first`.
internal fn add_leads<E>(
  edit leads: List<Lead>,
  summit: Summit,
  walk: Walk,
  first: Size,
  objective: fn([F64]) -> F64 fails E,
) {
  proved require walk.suits(summit) and first < walk.path.size and all_suit(leads, summit)
  claim if succeeds { all_suit(leads, summit) }
  claim if succeeds and have_real_peaks(old leads, objective) { have_real_peaks(leads, objective) }

  path = walk.path.map(Trial.of)
  var curve: List<Trial> = [path[first]]
  for i in first + 1..path.size {
    invariant all_suit(leads, summit) and have_values(curve, summit.size())

    line = score_line(summit, path[i - 1], path[i], objective)

    // Along a level ridge a line only dips because it cuts a corner, and refits there are slow.
    if are_level(summit, path[max(i - 2, 0)..=i]) and not has_hump(summit, line) {
      curve.push(path[i])
      continue
    }

    if is_kinked(summit, line) { leads.push(:foothold(path[i].values)) }
    curve.append(retrace(summit, walk, line, max_splits, objective))
  }

  for hill in find_hills(curve, least_rise(summit)) {
    peak = climb_hill(summit, walk, hill, objective) else continue
    if not is_known(leads, summit, peak.best, objective) { leads.push(:peak(peak)) }
  }

  if first < path.size - 1 { leads.push(:tip(walk.last().parameters)) }
}

fn least_rise(summit: Summit) -> F64 {
  max(summit.effort.tolerance, 30.0 * summit.effort.usual_noise)
}

fn are_level(summit: Summit, trials: [Trial]) -> Bool {
  trials.all(trial => summit.are_level(trial.score, trials[0].score))
}

// Returns true if a line is somewhere higher than both of its ends.
fn has_hump(summit: Summit, line: [Trial]) -> Bool {
  proved require line.size == parts + 1

  line.any(trial => trial.score > max(line[0].score, line[parts].score) + least_rise(summit))
}

// Returns evenly spaced trials from one fit to another, including both.
fn score_line<E>(
  summit: Summit,
  from: Trial,
  to: Trial,
  objective: fn([F64]) -> F64 fails E,
) -> List<Trial> {
  proved require from.values.size == to.values.size == summit.size()
  claim if succeeds {
    result.size == parts + 1 and have_values(result, summit.size())
  }

  change = moved(to.values, from.values, -1.0)
  var line: List<Trial> = [from]
  for k in 1..parts {
    values = moved(from.values, change, F64(k) / F64(parts))
    line.push(score_at(summit.region.ranges, values, objective))
  }

  line + [to]
}

// Returns the curve's points after a line's start, with more of them wherever the line rises. The
// line alone won't do, since it also dips and rises where the ridge bends away from it.
fn retrace<E>(
  summit: Summit,
  walk: Walk,
  line: [Trial],
  splits: Size,
  objective: fn([F64]) -> F64 fails E,
) -> List<Trial> {
  proved require walk.suits(summit) and line.size == parts + 1 and have_values(line, summit.size())
  claim if succeeds { have_values(result, summit.size()) }
  decreases splits

  (from, guess, to) = (line[0], line[parts / 2], line[parts])
  if splits == 0 or find_hills(line, least_rise(summit)).is_empty() { return [to] }

  var near = walk.quantity.at(from.values)
  far = walk.quantity.at(to.values)

  // There's no halfway from an infinite estimate, so the line's own middle stands for it.
  if not near.is_finite() { near = 2.0 * walk.quantity.at(guess.values) - far }
  span = (far / 2.0 - near / 2.0).abs()
  request = Request {
    value: walk.quantity.range.confine(near / 2.0 + far / 2.0),
    side: walk.side,
    span,
    slack: span / 4.0,
    guesses: [guess.values, from.values, to.values],
    directions: copy walk.quantity.directions,
  }

  refit = walk.quantity.hold(summit, request, objective)
  if not refit.point.is_settled { return [to] }

  middle = Trial.of(refit.point)
  var points = List<Trial>()
  for half in [
    score_line(summit, from, middle, objective),
    score_line(summit, middle, to, objective),
  ] {
    // allow(deep-input): it's never deeper than max_splits.
    points.append(retrace(summit, walk, half, splits - 1, objective))
  }

  points
}

// Returns true if a line that keeps to the ridge turns sharply upward. The differences of a smooth
// score die away as their order rises, and those at a kink grow.
fn is_kinked(summit: Summit, line: [Trial]) -> Bool {
  proved require line.size == parts + 1

  floor = min(line[0].score, line[parts].score) - summit.required_drop / 10.0
  if line.any(trial => trial.score < floor) { return false }

  turns = differences(line.map(trial => trial.score), 2)
  sharpest = turns.max_by(turn => turn.abs()) else return false
  sharpest > 3.0 * least_rise(summit)
    and differences(turns, 4).any(rest => rest.abs() > sharpest / 4.0)
}

fn differences(values: [F64], order: Size) -> Vector {
  proved require order <= values.size
  claim result.size == values.size - order

  var rest = copy values
  for _ in 0..order { rest = moved(rest[1..], rest[..rest.size - 1], -1.0) }
  rest
}

data Hill { foot: Trial, top: Trial }

// Returns each place where the scores rise by more than `least`, up to where they stop rising.
fn find_hills(trials: [Trial], least: F64) -> List<Hill> {
  claim every hill in result {
    any trial in trials { identical(trial, hill.foot) }
  }

  claim every hill in result {
    any trial in trials { identical(trial, hill.top) }
  }

  var hills = List<Hill>(), foot = 0
  for i, trial in trials {
    if trial.score < trials[foot].score { foot = i }
    is_rising = trials.get(i + 1) is some(next) and next.score > trial.score
    if not is_rising and trial.score > trials[foot].score + least {
      hills.push(Hill { foot: trials[foot], top: trial })
      foot = i
    }
  }

  hills
}

// Returns a hill's peak, if it has one of its own that fits well.
fn climb_hill<E>(
  summit: Summit,
  walk: Walk,
  hill: Hill,
  objective: fn([F64]) -> F64 fails E,
) -> Summit? {
  proved require walk.suits(summit)
    and hill.foot.values.size == hill.top.values.size == summit.size()
  claim if succeeds and result is some(peak) { identical(peak.region.ranges, summit.region.ranges) }
  claim if succeeds and result is some(peak) { peak.best.is_real(objective) }

  region = Region.around(summit.region.ranges, hill.top, objective)
  axes = region.axes(summit.effort.probe_length())
  foot = walk.quantity.at(hill.foot.values)
  var fit = climb(region, hill.top, axes, summit.effort, objective)

  // It may have jumped a narrow valley to the summit, so it's tried again behind a wall. If it then
  // heads for the wall, the valley was only a poor refit.
  if summit.are_level(summit.best.score, fit.best.score)
      and not is_past(walk, fit.best.values, foot) {
    fit = climb(region, hill.top, axes, summit.effort, values => {
      if is_past(walk, values, foot) { objective(values) } else { -F64.infinity() }
    })

    halfway = foot / 2.0 + walk.quantity.at(hill.top.values) / 2.0
    if not is_past(walk, fit.best.values, halfway) { return none }
  }

  top = score_at(region.ranges, fit.best.values, objective)
  required_drop = summit.required_drop - (summit.best.score - top.score)
  peak = Summit.new(region, top, fit.directions, required_drop, summit.effort)
  if summit.is_good_fit(peak.point(walk.quantity.at(peak.best.values)), objective) {
    peak
  } else {
    none
  }
}

fn is_past(walk: Walk, parameters: [F64], value: F64) -> Bool {
  walk.is_past(walk.quantity.at(parameters), value)
}

// Returns true if there's no valley between this peak and one of the leads.
fn is_known<E>(
  leads: [Lead],
  summit: Summit,
  peak: Trial,
  objective: fn([F64]) -> F64 fails E,
) -> Bool {
  proved require all_suit(leads, summit) and peak.values.size == summit.size()

  for lead in leads {
    :peak(known) = lead else continue
    floor = min(known.best.score, peak.score) - least_rise(summit)
    if score_line(summit, known.best, peak, objective).all(trial => trial.score >= floor) {
      return true
    }
  }

  false
}
