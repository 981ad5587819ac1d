// What's true of a survey's tracks, for its proofs.
part of survey

spec fn Leg.suits(self, summit: Summit) -> Bool {
  @walk.suits(summit) and @walk.justifies(summit, @end)
}

spec fn Track.suits(self, summit: Summit) -> Bool {
  :walked(legs) = self else return true
  legs[0].suits(summit) and legs[1].suits(summit)
}

spec fn all_fit(tracks: [Track], summit: Summit) -> Bool {
  every track in tracks { track.suits(summit) }
}

spec fn Leg.is_like(self, other: Leg) -> Bool {
  identical(@walk.quantity.source, other.walk.quantity.source)
    and identical(@walk.side, other.walk.side)
}

// Says that two lists of tracks are for the same quantities.
spec fn are_alike(tracks: [Track], others: [Track]) -> Bool {
  tracks.size == others.size and every i in 0..tracks.size {
    match (tracks[i], others[i]) {
      (:walked(a), :walked(b)) => a[0].is_like(b[0]) and a[1].is_like(b[1])
      else => identical(tracks[i], others[i])
    }
  }
}

spec fn Leg.ends_like(self, other: Leg) -> Bool {
  identical(@walk, other.walk) and identical(@end, other.end)
}

// Says that they also have the same curves and the same ends.
spec fn end_alike(tracks: [Track], others: [Track]) -> Bool {
  tracks.size == others.size and every i in 0..tracks.size {
    match (tracks[i], others[i]) {
      (:walked(a), :walked(b)) => a[0].ends_like(b[0]) and a[1].ends_like(b[1])
      else => identical(tracks[i], others[i])
    }
  }
}

spec fn Leg.is_withdrawn_from(self, other: Leg) -> Bool {
  identical(@walk, other.walk) and (identical(@end, other.end) or @end.label is :open(_))
}

// Says that each track is as it was, or has had an end left open, or has only its estimate left.
spec fn are_left_of(tracks: [Track], others: [Track], summit: Summit) -> Bool {
  tracks.size == others.size and every i in 0..tracks.size {
    match (tracks[i], others[i]) {
      (:walked(a), :walked(b)) => a[0].is_withdrawn_from(b[0]) and a[1].is_withdrawn_from(b[1])
      (:unwalked(_, _), :unmoving(_)) => i >= summit.size()
      (:unwalked(_, _), _) => true
      else => identical(tracks[i], others[i])
    }
  }
}

spec fn Track.walks(self, source: Source) -> Bool {
  :walked(legs) = self else return false
  identical(legs[0].walk.quantity.source, source)
    and identical(legs[1].walk.quantity.source, source)
    and legs[0].walk.side == -1.0
    and legs[1].walk.side == 1.0
}

spec fn Track.is_for_parameter(self, summit: Summit, index: Int) -> Bool {
  0 <= index < summit.size()
    and if summit.region.ranges[index].is_free() {
      self is :unwalked(_, _) or @walks(:parameter(index))
    } else {
      self is :unmoving(_)
    }
}

spec fn Track.is_for_derived(self, summit: Summit, derived: Derived) -> Bool {
  match self {
    :unmoving(_) => summit.directions.is_empty()
    :unwalked(_, _) => true
    :walked(_) => @walks(:derived(derived))
  }
}

spec fn Track.points(self, summit: Summit) -> [Point] {
  match self {
    :unmoving(value) | :unwalked(value, _) => [summit.point(value)]
    :walked(legs) => legs[0].walk.path.reversed() + legs[1].walk.path[1..]
  }
}

spec fn Leg.admits(self, parameters: [F64]) -> Bool {
  @end.label is :open(_)
    or if @walk.quantity.at(parameters) returns value { not @walk.is_past(value, @end.reached) }
}

spec fn Track.admits(self, parameters: [F64]) -> Bool {
  :walked(legs) = self else return true
  legs[0].admits(parameters) and legs[1].admits(parameters)
}

// Rule 6.
spec fn agree(tracks: [Track], summit: Summit) -> Bool {
  every track in tracks {
    every point in track.points(summit) {
      if summit.zone(point.log_likelihood) == :inside {
        every other in tracks { other.admits(point.parameters) }
      }
    }
  }
}

spec fn Leg.is_searched(self) -> Bool { @searched == @walk.path.size - 1 }

spec fn Track.is_searched(self) -> Bool {
  :walked(legs) = self else return true
  legs[0].is_searched() and legs[1].is_searched()
}

spec fn Leg.has_followed(self, leads: [Lead]) -> Bool {
  @end.label is :open(_) or @end.reached == @walk.bound() or @followed >= leads.size
}

spec fn Track.has_followed(self, leads: [Lead]) -> Bool {
  :walked(legs) = self else return true
  legs[0].has_followed(leads) and legs[1].has_followed(leads)
}

spec fn Track.is_shown_by(self, summit: Summit, interval: Interval) -> Bool {
  identical(interval.curve, @points(summit)) and match self {
    :unmoving(value) => identical(interval.estimate, value)
      and interval.lower.label is :bound
      and interval.upper.label is :bound
    :unwalked(value, reason) => identical(interval.estimate, value)
      and is_same_end(interval.lower, End { label: :open(reason), reached: value })
      and is_same_end(interval.upper, End { label: :open(reason), reached: value })
    :walked(legs) => identical(interval.estimate, legs[0].walk.path[0].value)
      and is_same_end(interval.lower, legs[0].end)
      and is_same_end(interval.upper, legs[1].end)
  }
}

// An end can only change by using up a step, or by giving up its limit. So a survey has to end.
spec fn Leg.changes_left(self) -> Int {
  claim result >= 0

  2 * max(@walk.steps_left + 1, 0) + if @end.label is :open(_) { 0 } else { 1 }
}

spec fn Track.changes_left(self) -> Int {
  claim result >= 0

  :walked(legs) = self else return 0
  legs[0].changes_left() + legs[1].changes_left()
}

spec fn changes_left(tracks: [Track]) -> Int { tracks.sum(track => track.changes_left()) }

spec fn are_for(tracks: [Track], summit: Summit, derived: [Derived]) -> Bool {
  tracks.size == summit.size() + derived.size
    and every i in 0..summit.size() { tracks[i].is_for_parameter(summit, i) }
    and every k in 0..derived.size { tracks[summit.size() + k].is_for_derived(summit, derived[k]) }
}

// Says that a report can be made of these tracks.
spec fn are_ready(tracks: [Track], summit: Summit, derived: [Derived]) -> Bool {
  all_fit(tracks, summit) and are_for(tracks, summit, derived) and agree(tracks, summit)
}

spec fn is_report_on(report: Report, tracks: [Track], summit: Summit) -> Bool {
  identical(report.parameters, summit.best.values)
    and identical(report.log_likelihood, summit.best.score)
    and identical(report.required_drop, summit.required_drop)
    and identical(report.tolerance, summit.effort.tolerance)
    and report.intervals.size == tracks.size
    and every i in 0..tracks.size { tracks[i].is_shown_by(summit, report.intervals[i]) }
}

proof fn still_ready(tracks: [Track], before: [Track], summit: Summit, derived: [Derived]) {
  require all_fit(tracks, summit), are_left_of(tracks, before, summit)
  require are_ready(before, summit, derived)
  claim are_ready(tracks, summit, derived)

  still_agree(tracks, before, summit)
}

proof fn still_agree(tracks: [Track], before: [Track], summit: Summit) {
  require all_fit(before, summit), agree(before, summit), are_left_of(tracks, before, summit)
  claim agree(tracks, summit)

  prove every i in 0..tracks.size {
    every point in tracks[i].points(summit) {
      if summit.zone(point.log_likelihood) == :inside {
        every other in tracks { other.admits(point.parameters) }
      }
    }
  } by {
    still_admitted(tracks, before, summit, i)
  }
}

proof fn still_admitted(tracks: [Track], before: [Track], summit: Summit, at: Int) {
  require all_fit(before, summit), agree(before, summit), are_left_of(tracks, before, summit)
  require 0 <= at < tracks.size
  claim every point in tracks[at].points(summit) {
    if summit.zone(point.log_likelihood) == :inside {
      every other in tracks { other.admits(point.parameters) }
    }
  } by {
    if summit.zone(point.log_likelihood) == :inside {
      if tracks[at] is :walked(_) {
        prove identical(tracks[at].points(summit), before[at].points(summit))
        admitted_by_less(tracks, before, summit, point.parameters)
      } else {
        // All that's left is the summit, which was on the curve before.
        center = if before[at] is :walked(legs) { legs[0].walk.path.size - 1 } else { 0 }
        prove identical(Trial.of(before[at].points(summit)[center]), summit.best)
      }
    }
  }
}

proof fn admitted_by_less(tracks: [Track], before: [Track], summit: Summit, values: [F64]) {
  require are_left_of(tracks, before, summit), every track in before { track.admits(values) }
  claim every track in tracks { track.admits(values) }
}

proof fn report_admits(
  report: Report,
  tracks: [Track],
  summit: Summit,
  parameters: [Parameter],
  derived: [Derived],
  values: [F64],
) {
  require are_ranges_of(parameters, summit.region.ranges), values.size == parameters.size
  require are_for(tracks, summit, derived), is_report_on(report, tracks, summit)
  require every track in tracks { track.admits(values) }
  claim admits(report, parameters, derived, values)

  prove every i, parameter in parameters {
    can_move(parameter) == summit.region.ranges[i].is_free()
  }

  prove if parameters.any(parameter => can_move(parameter)) { not summit.directions.is_empty() }
}

proof fn report_is_sound(
  report: Report,
  tracks: [Track],
  summit: Summit,
  parameters: [Parameter],
  derived: [Derived],
) {
  require are_ranges_of(parameters, summit.region.ranges)
  require all_fit(tracks, summit), are_for(tracks, summit, derived), agree(tracks, summit)
  require is_report_on(report, tracks, summit)
  claim is_sound(report, parameters, derived)

  prove every i in 0..tracks.size {
    every point in report.intervals[i].curve {
      if is_good(report, point) { admits(report, parameters, derived, point.parameters) }
    }
  } by {
    curve_is_admitted(report, tracks, summit, parameters, derived, i)
  }
}

proof fn curve_is_admitted(
  report: Report,
  tracks: [Track],
  summit: Summit,
  parameters: [Parameter],
  derived: [Derived],
  at: Int,
) {
  require are_ranges_of(parameters, summit.region.ranges), 0 <= at < tracks.size
  require are_for(tracks, summit, derived),
    agree(tracks, summit),
    is_report_on(report, tracks, summit)
  require have_parameters(report.intervals[at].curve, summit.size())
  claim every point in report.intervals[at].curve {
    if is_good(report, point) { admits(report, parameters, derived, point.parameters) }
  } by {
    if is_good(report, point) {
      report_admits(report, tracks, summit, parameters, derived, point.parameters)
    }
  }
}

spec fn Track.is_real<E>(self, summit: Summit, objective: fn([F64]) -> F64 fails E) -> Bool {
  :walked(legs) = self else return true
  summit.can_show_all(legs[0].walk.path, objective)
    and summit.can_show_all(legs[1].walk.path, objective)
}

spec fn are_real<E>(tracks: [Track], summit: Summit, objective: fn([F64]) -> F64 fails E) -> Bool {
  every track in tracks { track.is_real(summit, objective) }
}
