// Climbs along the crest of a thin, curved ridge, where any straight step soon falls off the side.
//
// Some of the parameters that make the ridge lead, and the others follow. With the leaders held
// still there's no ridge, so the followers are soon fitted, which puts a trial back on the crest.
import ./newton { ascend }
import ./parameters { Range }
import ./region { Region, Search, Trial, nudged, score_at }
import ./vectors { Vector, have_size, isolate, moved, scaled, spread, toward }

type Role = leader | follower | bystander

data Crest {
  // Its scales are those at the ridge, which may be nothing like the summit's.
  region: Region,
  // One for each parameter.
  roles: List<Role>,
  probe_length: F64,
  negligible: F64,
} where roles.size == region.ranges.size

// A straight step of a standard error loses more than this where a ridge is too curved to climb.
const steep_fall = 30.0

// Does nothing unless the directions show such a ridge. Otherwise it replaces them too, and returns
// true.
internal fn climb_crest<E>(
  edit search: Search,
  edit directions: List<Vector>,
  negligible: F64,
  objective: fn([F64]) -> F64 fails E,
) -> Bool {
  proved require search.region.is_spanned_by(directions)
  claim if succeeds { search.region.is_spanned_by(directions) }

  start = copy search.best
  stride = stride_off_ridge(search, directions, objective) else return false
  region = Region.around(search.region.ranges, start, objective)
  roles = find_roles(region, directions, search.probe_length)
  if not roles.has(:follower) { return false }

  // The directions may only be out of date, which Newton's method soon mends on a straight ridge.
  crest = Crest { region, roles, probe_length: search.probe_length, negligible }
  top = crest.top(start.values, start.values, objective)
  ahead = crest.top(moved(top.values, stride, 1.0), top.values, objective)
  behind = crest.top(moved(top.values, stride, -1.0), top.values, objective)
  shortcut = score_at(region.ranges, toward(ahead.values, behind.values, 0.5), objective)
  if not (top.score - shortcut.score > steep_fall) { return false }

  _ = search.try_at(crest.refit(top.values, top.values, objective).values, objective)
  for index, role in roles {
    if role == :leader {
      crest.lead(edit search, index, 100.0 * spread(directions, index), objective)
    }
  }

  directions = crest.directions_at(search.best, objective)
  true
}

// Returns a long step along the longest of the directions, if that falls steeply. It's at most a
// tenth of any parameter, since every ridge bends over more than that.
fn stride_off_ridge<E>(
  search: Search,
  directions: [Vector],
  objective: fn([F64]) -> F64 fails E,
) -> Vector? {
  proved require have_size(directions, search.size())
  claim if succeeds and result is some(stride) { stride.size == search.size() }

  (region, best) = (search.region, search.best)
  longest = try directions.max_by(direction => length_in_scales(region, direction))
  if not (length_in_scales(region, longest) > 10.0 * thin * search.probe_length) { return none }

  steps = min(1.0 / search.probe_length, region.steps_across(best.values, longest) / 10.0)
  ahead = score_at(region.ranges, moved(best.values, longest, steps), objective)
  behind = score_at(region.ranges, moved(best.values, longest, -steps), objective)
  if 2.0 * best.score - ahead.score - behind.score > steep_fall {
    scaled(longest, steps)
  } else {
    none
  }
}

fn length_in_scales(region: Region, step: [F64]) -> F64 {
  proved require step.size == region.ranges.size

  var length = 0.0
  for i, range in region.ranges {
    if range.is_free() { length = max(length, step[i].abs() / region.scales[i]) }
  }

  length
}

// A parameter is on a ridge if the others' help lets it move this many times further than alone.
const thin = 30.0

// Each parameter that's on a ridge leads, unless holding the earlier leaders has taken it off.
fn find_roles(region: Region, directions: [Vector], probe_length: F64) -> List<Role> {
  proved require have_size(directions, region.ranges.size)
  claim result.size == region.ranges.size

  var roles = List.filled(region.ranges.size, Role.bystander), rest = copy directions
  for i, range in region.ranges {
    far = thin * probe_length * region.scales[i]
    if not (range.is_free() and spread(directions, i) > far) { continue }
    if rest.is_empty() or spread(rest, i) <= far {
      roles[i] = :follower
    } else {
      roles[i] = :leader
      isolate(edit rest, i)
      _ = rest.remove(0)
    }
  }

  roles
}

const max_moves = 30

// Moves one leader by Newton's method, with the rest refitted at each trial. It's first probed over
// this distance.
fn Crest.lead<E>(
  self,
  edit search: Search,
  index: Size,
  distance: F64,
  objective: fn([F64]) -> F64 fails E,
) {
  proved require index < search.size() == @region.ranges.size

  var length = min(distance, max(search.best.values[index].abs(), @region.scales[index]) / 10.0)
  for _ in 0..max_moves {
    center = copy search.best
    ahead = @rise(edit search, center, index, length, objective)
    behind = @rise(edit search, center, index, -length, objective)
    (slope, bend) = ((ahead - behind) / 2.0, -(ahead + behind))

    // It goes no more than three probes, however little the crest bends.
    steps = if bend.is_finite() { slope / max(bend, slope.abs() / 3.0) } else { 0.0 }
    if steps.abs() > 0.0 {
      _ = @rise(edit search, center, index, steps * length, objective)
    }

    // No gain only means a peak if the probes were short enough to see it.
    if search.best.score - center.score > @negligible {
      length *= if steps.abs() > 0.1 { steps.abs() } else { 0.1 }
    } else if bend < 0.01 {
      break
    } else {
      length /= 4.0
    }
  }
}

// Moves a leader this far from the center, and returns the gain.
fn Crest.rise<E>(
  self,
  edit search: Search,
  center: Trial,
  index: Size,
  distance: F64,
  objective: fn([F64]) -> F64 fails E,
) -> F64 {
  proved require index < search.size()
    and center.values.size == search.size() == @region.ranges.size

  trial = @refit(nudged(center.values, index, distance), center.values, objective)
  search.try_at(trial.values, objective) - center.score
}

// Fits the followers first, or else the other parameters would be ruined to make up for them.
fn Crest.refit<E>(self, values: [F64], near: [F64], objective: fn([F64]) -> F64 fails E) -> Trial {
  proved require values.size == near.size == @region.ranges.size
  claim if succeeds { result.values.size == values.size }

  top = @top(values, near, objective)
  if not top.score.is_finite() { return top }
  ascend(
    @region.holding(top.values, i => @roles[i] == :leader),
    top,
    @probe_length,
    @negligible,
    objective,
  )
}

// Fits the followers to the leaders' values. They start from where they are in `near`.
fn Crest.top<E>(self, values: [F64], near: [F64], objective: fn([F64]) -> F64 fails E) -> Trial {
  proved require values.size == near.size == @region.ranges.size
  claim if succeeds { result.values.size == values.size }

  guess = List.filled_by(values.size, i => if @roles[i] == :follower {
    near[i]
  } else {
    @region.ranges[i].confine(values[i])
  })

  across = @region.holding(guess, i => @roles[i] != :follower)
  foot = find_score(across, guess, objective)
  if not foot.score.is_finite() { return foot }
  ascend(across, foot, @probe_length, @negligible, objective)
}

// Far down a ridge's side there may be no score, so this looks further and further along each axis.
fn find_score<E>(region: Region, guess: [F64], objective: fn([F64]) -> F64 fails E) -> Trial {
  proved require guess.size == region.ranges.size
  claim if succeeds { result.values.size == guess.size }

  first = score_at(region.ranges, guess, objective)
  if first.score.is_finite() { return first }
  for power in 0..20 {
    for axis in region.axes(F64.powi(4.0, power)) {
      for side in [-1.0, 1.0] {
        trial = score_at(region.ranges, moved(guess, axis, side), objective)
        if trial.score.is_finite() { return trial }
      }
    }
  }

  first
}

// Returns a direction for each parameter. A leader's runs along the crest, and is long enough to
// show the next climb that there's a ridge.
fn Crest.directions_at<E>(
  self,
  center: Trial,
  objective: fn([F64]) -> F64 fails E,
) -> List<Vector> {
  proved require center.values.size == @region.ranges.size
  claim if succeeds { @region.is_spanned_by(result) }

  here = Crest { ..self, region: Region.around(@region.ranges, center, objective) }
  var directions = here.region.axes(@probe_length)
  for edit direction in directions {
    probe = moved(center.values, direction, 100.0 / @probe_length)
    ahead = here.top(probe, center.values, objective)
    along = moved(ahead.values, center.values, -1.0)
    if length_in_scales(here.region, along) > thin and ahead.score > center.score - 0.01 {
      direction = along
    }
  }

  directions
}
