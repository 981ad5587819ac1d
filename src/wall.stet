// Climbs along a wall that slants across several parameters, as one does where shares add up to 1.
//
// A simplex that's squeezed against such a wall goes flat and stops. One that lies in it doesn't.
import ./region { Region, Search, nudged, score_at }
import ./simplex { crawl }
import ./vectors { Vector, have_size, moved }

// A wall is crossed by moving one parameter by `outward`, at most. Past it, the score is `floor` or
// less.
data Wall { index: Size, outward: F64, floor: F64 }

// Does nothing unless the search's best point is against a wall.
internal fn crawl_along_wall<E>(
  edit search: Search,
  negligible: F64,
  objective: fn([F64]) -> F64 fails E,
) {
  (region, from) = (copy search.region, copy search.best.values)
  wall = find_wall(search, objective) else return
  foot = wall.meet(region, from, objective) else return

  var edges = List<Vector>()
  for index, range in region.ranges {
    if index == wall.index or not range.is_free() { continue }
    if wall.meet_beside(region, from, index, objective) is some(other) {
      edges.push(moved(other, foot, -1.0))
    }
  }

  // The simplex keeps a hair away from the wall, so that rounding doesn't take it across.
  corner = score_at(region.ranges, nudged(foot, wall.index, -1e-9 * wall.outward), objective)
  crawl(edit search, corner, edges, negligible, objective)
}

// A bound isn't a wall, and nor is zero. Closing in on either may be dividing by almost nothing.
fn find_wall<E>(search: Search, objective: fn([F64]) -> F64 fails E) -> Wall? {
  claim if succeeds and result is some(wall) { wall.index < search.size() }

  (region, best) = (search.region, search.best)
  for index, range in region.ranges {
    scale = region.scales[index]
    for side in [-1.0, 1.0] {
      beside = nudged(best.values, index, side * 1e-4 * min(scale, best.values[index].abs()))
      if not (range.low < beside[index] < range.high) { continue }

      // The model may return a penalty there, in place of no score.
      score = score_at(region.ranges, beside, objective).score
      if score < best.score - 1.0 {
        return Wall { index, outward: side * scale, floor: score / 2.0 + best.score / 2.0 }
      }
    }
  }

  none
}

// Returns the last values before the wall, in line with these, or none if it isn't near.
fn Wall.meet<E>(self, region: Region, from: [F64], objective: fn([F64]) -> F64 fails E) -> Vector? {
  proved require @index < from.size == region.ranges.size
  claim if succeeds and result is some(values) { values.size == from.size }

  var before = -@outward / 2.0, after = @outward
  if @is_past(region, from, before, objective) { return none }
  if not @is_past(region, from, after, objective) { return none }
  for _ in 0..45 {
    middle = (before + after) / 2.0
    if @is_past(region, from, middle, objective) { after = middle } else { before = middle }
  }

  nudged(from, @index, before)
}

// Does the same a short way along another parameter, on whichever side has room.
fn Wall.meet_beside<E>(
  self,
  region: Region,
  from: [F64],
  index: Size,
  objective: fn([F64]) -> F64 fails E,
) -> Vector? {
  proved require @index < from.size == region.ranges.size and index < from.size
  claim if succeeds and result is some(values) { values.size == from.size }

  range = region.ranges[index]
  for fraction in [0.1, -0.1] {
    beside = nudged(from, index, fraction * region.scales[index])
    if not (range.low < beside[index] < range.high) { continue }
    if @meet(region, beside, objective) is some(values) { return values }
  }

  none
}

fn Wall.is_past<E>(
  self,
  region: Region,
  from: [F64],
  distance: F64,
  objective: fn([F64]) -> F64 fails E,
) -> Bool {
  proved require @index < from.size == region.ranges.size

  score_at(region.ranges, nudged(from, @index, distance), objective).score <= @floor
}
