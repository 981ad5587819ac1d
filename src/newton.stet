// Plans and takes the steps of Newton's method inside the bounds.
//
// Derivatives are taken along a set of directions, which each plan turns toward the score's own
// axes. A long, thin ridge then looks round, and isn't mistaken for a summit.
import math
import ./parameters { free_count }
import ./probe { Probe, cross_bend, growth_limit, ideal_bend, measure }
import ./region { Region, Search, Trial, rounding_of, score_at }
import ./vectors {
  Eigenpair, Vector, combined, eigenpairs, have_size, isolate, moved, scaled, spread,
}

pub data Plan {
  step: Vector,
  // How much higher the score should be after the step.
  gain: F64,
  // True if the directions already suited the score, so that a small gain means a summit.
  is_reliable: Bool,
}

spec fn are_steps(probes: [Probe], size: Int) -> Bool {
  every probe in probes { probe.step.size == size }
}

spec fn are_axes(axes: [Eigenpair], size: Int) -> Bool {
  every axis in axes { axis.vector.size == size }
}

// A bound is near if it's within this many probes.
const near = 4.0

// A direction that bends this many times less than the ideal hasn't been measured well.
const shallow = 64.0

// Measures the score around the search's best point, and improves the directions. There's one of
// them for each free parameter. A quick plan trusts that they're still independent, and so takes a
// number of trials that's linear in their count, and not quadratic.
internal fn plan<E>(
  edit search: Search,
  edit directions: List<Vector>,
  is_quick: Bool,
  objective: fn([F64]) -> F64 fails E,
) -> Plan {
  proved require search.region.is_spanned_by(directions)
  claim if succeeds {
    search.region.is_spanned_by(directions) and result.step.size == search.size()
  }

  center = copy search.best
  region = copy search.region
  edge_count = separate_edges(edit directions, region, center.values)
  ideal = ideal_bend(search, center.score)
  var outcome = Plan { step: List.filled(center.values.size, 0.0), gain: 0.0, is_reliable: true }
  var unturned = List<Vector>(), probes = List<Probe>()
  for k, direction in directions {
    invariant unturned.size + probes.size == k and outcome.step.size == search.size()
    invariant have_size(unturned, search.size()) and are_steps(probes, search.size())

    probe = measure(edit search, center, direction, objective) else {
      unturned.push(direction)
      outcome.is_reliable = false
      continue
    }

    // A parameter that's pressed against a bound goes there, and takes no other part in the step.
    room = room_toward(region, center.values, probe.step, probe.slope())
    if k < edge_count
        and room < near
        and room * max(probe.bend(), ideal / shallow) <= probe.slope().abs() {
      length = approach(search, center, probe, room, objective)
      outcome.step = moved(outcome.step, probe.step, length.copysign(probe.slope()) * overshoot)
      outcome.gain += length * probe.slope().abs()
      unturned.push(probe.step)
    } else {
      probes.push(probe)
    }
  }

  var bends = measure_bends(edit search, center, probes, is_quick, objective)
  var axes = eigenpairs(bends, rounding_of(center.score))
  while find_blocked(region, center, probes, axes, ideal) is some(k) {
    invariant unturned.size + probes.size == directions.size
    invariant have_size(unturned, search.size()) and are_steps(probes, search.size())
    invariant bends.size == probes.size and have_size(bends, probes.size)
    invariant axes.size == probes.size and are_axes(axes, probes.size)

    unturned.push(probes.remove(k).step)
    strike_out(edit bends, k)
    axes = eigenpairs(bends, rounding_of(center.score))
  }

  steps = probes.map(probe => probe.step)
  weights = newton_weights(probes, axes, ideal, center.score)
  outcome.step = moved(outcome.step, combined(steps, weights, center.values.size), 1.0)
  outcome.gain += math.dot(weights, probes.map(probe => probe.slope())) / 2.0

  turned = axes.map(axis => Eigenpair {
    value: axis.value,
    vector: combined(steps, axis.vector, center.values.size),
  })

  prove turned.size == probes.size and are_axes(turned, search.size())
  if not turned.all(axis => is_well_measured(axis, ideal, region, center.values)) {
    outcome.is_reliable = false
  }

  directions = unturned + resized(turned, ideal, region, center.values)
  outcome
}

// Removes a row and a column from a square matrix.
fn strike_out(edit matrix: List<Vector>, index: Size) {
  proved require index < matrix.size and have_size(matrix, matrix.size)
  claim matrix.size == (old matrix).size - 1 and have_size(matrix, matrix.size)

  _ = matrix.remove(index)
  for edit row in matrix { _ = row.remove(index) }
}

// Returns how many steps to take uphill, toward a bound that's `room` steps away. Beside a bound
// that has no score, the model may be dividing by almost nothing. So that one is approached by
// halves, and only while there's something to gain.
fn approach<E>(
  search: Search,
  center: Trial,
  probe: Probe,
  room: F64,
  objective: fn([F64]) -> F64 fails E,
) -> F64 {
  proved require center.values.size == probe.step.size == search.size()

  if room == 0.0 { return 0.0 }
  at_bound = moved(center.values, probe.step, room.copysign(probe.slope()) * overshoot)
  if score_at(search.region.ranges, at_bound, objective).score.is_finite() { return room }
  if room * probe.slope().abs() > ideal_bend(search, center.score) / 100.0 {
    room / 2.0
  } else {
    0.0
  }
}

// An axis has to bend the right way and by enough, unless it's too long to be stretched any more.
fn is_well_measured(axis: Eigenpair, ideal: F64, region: Region, from: [F64]) -> Bool {
  proved require from.size == axis.vector.size == region.ranges.size

  axis.value >= ideal / shallow
    or (axis.value >= -ideal / shallow and growth_limit(region, from, axis.vector) <= 2.0)
}

// Returns a direction along each axis, stretched toward the ideal bend.
fn resized(axes: [Eigenpair], ideal: F64, region: Region, from: [F64]) -> List<Vector> {
  proved require from.size == region.ranges.size and are_axes(axes, from.size)
  claim result.size == axes.size and have_size(result, from.size)

  var curved = List<Vector>(), flat = List<Vector>()
  for axis in axes {
    limit = growth_limit(region, from, axis.vector)
    direction = scaled(axis.vector, min((ideal / axis.value.abs()).sqrt(), min(limit, 100.0)))
    is_flat = axis.value.abs() < 1e-6 * ideal and limit <= 2.0
    if is_flat { flat.push(direction) } else { curved.push(direction) }
  }

  straighten(edit curved, flat, region, from)
  curved + flat
}

// Takes the flat directions out of the others. The score can't tell the difference, but without it
// a step would drag along parameters that have no reason to move.
fn straighten(edit directions: [Vector], flat: [Vector], region: Region, from: [F64]) {
  proved require from.size == region.ranges.size
  proved require have_size(directions, from.size) and have_size(flat, from.size)
  claim have_size(directions, from.size)

  var done = List<Vector>()
  for direction in flat {
    var rest = copy direction
    for earlier in done { rest = region.without(from, rest, earlier) }
    for edit other in directions { other = region.without(from, other, rest) }
    done.push(rest)
  }
}

// A step to a bound goes a little too far, so that it's confined to exactly the bound.
const overshoot = 1.0 + 1e-9

fn room_toward(region: Region, from: [F64], step: [F64], sign: F64) -> F64 {
  proved require from.size == step.size == region.ranges.size

  (forward, back) = region.room(from, step)
  if sign > 0.0 { forward } else { back }
}

// Gives each parameter that's near a bound one direction, which alone moves it. Those directions
// come first, and this returns how many there are.
fn separate_edges(edit directions: [Vector], region: Region, from: [F64]) -> Size {
  proved require from.size == region.ranges.size and region.is_spanned_by(directions)
  claim region.is_spanned_by(directions)

  var edges = List<Size>()
  for i, range in region.ranges {
    invariant edges.size <= free_count(region.ranges[..i]) and every edge in edges { edge < i }

    if not range.is_free() { continue }
    if min(from[i] - range.low, range.high - from[i]) < near * spread(directions, i) {
      edges.push(i)
    }
  }

  for k, edge in edges {
    isolate(edit directions[k..], edge)
    for j in 0..k { directions[j][edge] = 0.0 }
  }

  edges.size
}

// Returns the negated matrix of second derivatives. A pair that can't be measured, because the
// model has no score there, is taken to be independent. That only makes for a poorer step.
fn measure_bends<E>(
  edit search: Search,
  center: Trial,
  probes: [Probe],
  is_quick: Bool,
  objective: fn([F64]) -> F64 fails E,
) -> List<Vector> {
  proved require center.values.size == search.size() and are_steps(probes, search.size())
  claim if succeeds {
    result.size == probes.size and have_size(result, probes.size)
  }

  var bends = List.filled(probes.size, List.filled(probes.size, 0.0))
  for i, probe in probes {
    bends[i][i] = probe.bend()
    if is_quick { continue }
    for j in 0..i {
      bend = cross_bend(edit search, center, probe, probes[j], objective) else 0.0
      (bends[i][j], bends[j][i]) = (bend, bend)
    }
  }

  bends
}

// Returns how many of each probe's steps lead to the top. It goes uphill even where the score
// curves upward, and it's cautious where the score hardly curves.
fn newton_weights(probes: [Probe], axes: [Eigenpair], ideal: F64, score: F64) -> Vector {
  proved require are_axes(axes, probes.size)
  claim result.size == probes.size

  slopes = probes.map(probe => probe.slope())
  distances = axes.map(axis => {
    slope = math.dot(axis.vector, slopes)
    if slope.abs() <= rounding_of(score) {
      0.0
    } else {
      slope / max(axis.value.abs(), ideal / shallow)
    }
  })

  combined(axes.map(axis => axis.vector), distances, probes.size)
}

// Finds a probe that the step would push through a bound that it's already on.
fn find_blocked(
  region: Region,
  center: Trial,
  probes: [Probe],
  axes: [Eigenpair],
  ideal: F64,
) -> Size? {
  proved require center.values.size == region.ranges.size
  proved require are_steps(probes, center.values.size) and are_axes(axes, probes.size)
  claim if result is some(k) { k < probes.size }

  for k, weight in newton_weights(probes, axes, ideal, center.score) {
    if room_toward(region, center.values, probes[k].step, weight) < min(weight.abs(), 0.01) {
      return k
    }
  }

  none
}

const max_halvings = 40
const max_doublings = 20

// Takes as much of the planned step as helps, and goes further if that helps more than expected.
internal fn follow<E>(
  edit search: Search,
  center: Trial,
  next: Plan,
  negligible: F64,
  objective: fn([F64]) -> F64 fails E,
) {
  proved require center.values.size == next.step.size == search.size()

  var length = min(1.0, search.region.room(center.values, next.step).0 * overshoot)
  for _ in 0..max_halvings {
    if next.gain == 0.0 { break }
    score = search.try_step(center.values, next.step, length, objective)
    length /= 2.0
    if score > center.score or length * next.gain <= negligible { break }
  }

  // The best point may be a probe, as it is at a saddle, where the plan is to stay put.
  if search.best.score - center.score <= max(1.1 * next.gain, negligible) { return }
  for _ in 0..max_doublings {
    reached = copy search.best
    step = moved(reached.values, center.values, -1.0)
    length = min(1.0, search.region.room(reached.values, step).0 * overshoot)
    if search.try_step(reached.values, step, length, objective) <= reached.score + negligible {
      break
    }
  }
}

const max_ascents = 30

// Takes steps for as long as they gain anything. It costs far less than a climb, but makes sure of
// nothing, and may stray into noise.
internal fn ascend<E>(
  region: Region,
  start: Trial,
  probe_length: F64,
  negligible: F64,
  objective: fn([F64]) -> F64 fails E,
) -> Trial {
  proved require start.values.size == region.ranges.size
  claim if succeeds { result.values.size == start.values.size }

  var search = Search { region, best: start, probe_length, margin: negligible / 100.0 }
  var directions = region.axes(probe_length)
  for _ in 0..max_ascents {
    center = copy search.best
    next = plan(edit search, edit directions, false, objective)
    follow(edit search, center, next, negligible, objective)
    if search.best.score - center.score <= max(negligible, rounding_of(center.score)) { break }
  }

  search.best
}
