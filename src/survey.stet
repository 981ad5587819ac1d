// Traces the intervals that are asked for around one summit.
part tracks

import ./budget { OutOfCalls }
import ./compensation { add_compensations }
import ./derived { Derived }
import ./inputs { inputs_of }
import ./options { Options }
import ./parameters { Parameter, are_ranges_of }
import ./peak { Peak }
import ./problem { Problem, find_wanted }
import ./promises {
  admits, can_move, ends_with_curve, has_true_bounds, is_centered, is_complete, is_good, is_sound,
}
import ./quantity { Quantity, Source }
import ./region { Trial }
import ./report { End, Interval, Point, Reason, Report, have_parameters, is_same_end }
import ./summit { Summit }
import ./terrain { Lead, add_leads, all_suit, have_real_peaks }
import ./vectors { moved, scaled, toward }
import ./walk { Walk }

// A walk that has ended, and how.
data Leg {
  walk: Walk,
  end: End,
  // The path has been searched for leads as far as this point.
  searched: Size = 0,
  // How many of the survey's leads this end has been tried against.
  followed: Size = 0,
} where searched < walk.path.size

type Track =
  | unmoving(F64)
  // It has only its estimate to show, for this reason.
  | unwalked(F64, Reason)
  // The legs to the lower end and the upper end.
  | walked([Leg; 2])

// The report is as if the summit were the caller's start.
internal fn survey<E>(
  summit: Summit,
  parameters: [Parameter],
  derived: [Derived],
  options: Options,
  objective: fn([F64]) -> F64 fails E | OutOfCalls,
) -> Report {
  proved require are_ranges_of(parameters, summit.region.ranges)
  claim if succeeds { is_sound(result, parameters, derived) }
  claim if succeeds {
    identical(result.log_likelihood, summit.best.score)
      and identical(result.parameters, summit.best.values)
      and identical(result.tolerance, summit.effort.tolerance)
      and identical(result.required_drop, summit.required_drop)
  }

  claim if succeeds {
    every interval in result.intervals { summit.can_show_all(interval.curve, objective) }
  }

  names = parameters.map(parameter => parameter.name) + derived.map(quantity => quantity.name)
  wanted = find_wanted(names, options.only)
  (traced, peaks, is_cut_short) = finish_in_order(summit, wanted, derived, options, objective)
  spec whole = traced
  var tracks = traced
  unwanted = List.filled_by(tracks.size, i => Size(i)).filter(index => not wanted.has(index))
  set_aside(summit, edit tracks, unwanted, :not_asked)
  proof still_ready(tracks, whole, summit, derived)

  report = report_on(summit, tracks, parameters, derived, names, options)
  if report.intervals[parameters.size..].first_where(has_no_value) is some(interval) {
    fail Problem.bad_derived(interval.name)
  }

  Report { ..report, is_cut_short, peaks }
}

// Returns true if a derived quantity that was asked for is NaN at the best fit, or was finished
// without a finite value.
fn has_no_value(interval: Interval) -> Bool {
  labels = [interval.lower.label, interval.upper.label]
  if labels.has(:open(:not_asked)) { return false }
  if labels.has(:open(:out_of_calls)) { return interval.estimate.is_nan() }
  not interval.curve.any(point => point.value.is_finite())
}

// Also returns the lesser peaks, and whether the calls ran out. The tracks and the peaks are then
// as they were when the last quantity was finished, since no curve that's newer has had its checks.
fn finish_in_order<E>(
  summit: Summit,
  wanted: [Size],
  derived: [Derived],
  options: Options,
  objective: fn([F64]) -> F64 fails E | OutOfCalls,
) -> (List<Track>, List<Peak>, Bool) {
  proved require every index in wanted { index < summit.size() + derived.size }
  claim if succeeds {
    are_ready(result.0, summit, derived) and are_real(result.0, summit, objective)
  }

  var tracks = first_tracks(summit, derived), leads = List<Lead>()
  var finished = copy tracks, peaks = List<Peak>()
  for done, index in wanted {
    invariant are_ready(tracks, summit, derived) and are_real(tracks, summit, objective)
    invariant are_ready(finished, summit, derived) and are_real(finished, summit, objective)
    invariant all_suit(leads, summit) and have_real_peaks(leads, objective)

    finish(
      summit,
      edit tracks,
      edit leads,
      index,
      derived,
      options,
      objective,
    ) catch OutOfCalls(cut) {
      spec whole = finished
      withdraw_unfinished(summit, edit finished, cut.fits + fits_on(tracks, leads), objective)
      proof still_ready(finished, whole, summit, derived)
      prove are_real(finished, summit, objective)

      spec withdrawn = finished
      set_aside(summit, edit finished, wanted[done..], :out_of_calls)
      proof still_ready(finished, withdrawn, summit, derived)
      return (finished, peaks, true)
    }

    peaks = leads.filter_map(peak_of)

    // A copy doubles the memory, so it's only kept if it may be needed.
    if options.max_calls is not none { finished = tracks }
  }

  (tracks, peaks, false)
}

fn peak_of(lead: Lead) -> Peak? {
  :peak(peak) = lead else return none
  factor = peak.cutoff_depth() / peak.effort.probe_length()
  Peak {
    parameters: peak.best.values,
    log_likelihood: peak.best.score,
    axes: peak.directions.map(axis => scaled(axis, factor)),
  }
}

// Returns the points of the walks, and the peaks that they've passed.
fn fits_on(tracks: [Track], leads: [Lead]) -> List<Point> {
  var fits = List<Point>()
  for track in tracks {
    if track is :walked([down, up]) { fits.extend(down.walk.path + up.walk.path) }
  }

  for lead in leads {
    if lead is :peak(peak) { fits.push(peak.point(0.0)) }
  }

  fits
}

// Leaves open each end that the search would move for one of these fits, if it had any calls left.
fn withdraw_unfinished<E>(
  summit: Summit,
  edit tracks: [Track],
  fits: [Point],
  objective: fn([F64]) -> F64 fails E | OutOfCalls,
) {
  proved require all_fit(tracks, summit)
  claim if succeeds {
    all_fit(tracks, summit) and are_left_of(tracks, old tracks, summit)
  }

  good_fits = fits.filter(fit => summit.zone(fit.log_likelihood) == :inside)
  if good_fits.any(fit => fit.parameters.size != summit.best.values.size) {
    panic("a fit has every parameter")
  }

  for edit track in tracks {
    :walked(legs) = edit track else continue
    legs[0].withdraw_if_unfinished(summit, good_fits, objective)
    legs[1].withdraw_if_unfinished(summit, good_fits, objective)
  }
}

fn Leg.withdraw_if_unfinished<E>(
  edit self,
  summit: Summit,
  good_fits: [Point],
  objective: fn([F64]) -> F64 fails E | OutOfCalls,
) {
  proved require @suits(summit) and have_parameters(good_fits, summit.size())
  claim if succeeds { @suits(summit) and @is_withdrawn_from(old self) }

  // Rule 15.
  claim if succeeds {
    every fit in good_fits { @admits(fit.parameters) or @is_only_refined_by(fit) }
  }

  contrary = good_fits.filter(fit => not @is_only_refined_by(fit))
  var moving = copy self
  is_unfinished = moving.reopen(summit, contrary, objective) catch OutOfCalls(_) { true }
  if is_unfinished {
    @end = End { label: :open(:out_of_calls), reached: @walk.last().value }
  }
}

// A limit at a jump isn't worth giving up for a fit that places the jump more finely.
fn Leg.is_only_refined_by(self, fit: Point) -> Bool {
  @walk.is_short_of_jump(@walk.quantity.at(fit.parameters))
}

// Walks the quantity at `index`, and checks every end so far against every curve so far.
fn finish<E>(
  summit: Summit,
  edit tracks: [Track],
  edit leads: List<Lead>,
  index: Size,
  derived: [Derived],
  options: Options,
  objective: fn([F64]) -> F64 fails E | OutOfCalls,
) {
  proved require index < tracks.size
    and all_fit(tracks, summit)
    and are_for(tracks, summit, derived)
  proved require all_suit(leads, summit)
  claim if succeeds {
    are_ready(tracks, summit, derived) and all_suit(leads, summit)
  }

  claim if succeeds and have_real_peaks(old leads, objective) { have_real_peaks(leads, objective) }
  claim if succeeds
      and are_real(old tracks, summit, objective)
      and have_real_peaks(old leads, objective) {
    are_real(tracks, summit, objective)
  }

  for needed in tracks_needed(summit, tracks, index, derived) {
    walk(summit, edit tracks, edit leads, needed, derived, options, objective)
  }

  reconcile(summit, edit tracks, edit leads, options, objective)
}

fn first_tracks(summit: Summit, derived: [Derived]) -> List<Track> {
  claim are_ready(result, summit, derived) and every track in result { track is not :walked(_) }

  values = summit.best.values
  List.filled_by(values.size + derived.size, index => {
    (estimate, can_move) = if index < values.size {
      (values[index], summit.region.ranges[index].is_free())
    } else {
      (derived[index - values.size].formula(values), not summit.directions.is_empty())
    }

    if can_move { Track.unwalked(estimate, :not_asked) } else { Track.unmoving(estimate) }
  })
}

// Returns the positions of the quantities that have to be walked for the one at `index`, which is
// last. The curves of a formula's parameters may show what its own can't, such as a pole.
fn tracks_needed(summit: Summit, tracks: [Track], index: Size, derived: [Derived]) -> List<Size> {
  proved require index < tracks.size and tracks.size >= summit.size()
  claim every needed in result { needed < tracks.size }

  count = summit.best.values.size
  var needed = List<Size>()
  if derived.get(index - count) is some(source)
      and tracks[..count].any(track => track is :unwalked(_, _)) {
    for position, is_input in inputs_of(summit, source) {
      if is_input { needed.push(position) }
    }
  }

  needed + [index]
}

// Leaves each of these quantities with only its estimate. A fixed parameter keeps its interval.
fn set_aside(summit: Summit, edit tracks: [Track], indexes: [Size], reason: Reason) {
  proved require all_fit(tracks, summit) and every index in indexes { index < tracks.size }
  claim all_fit(tracks, summit) and are_left_of(tracks, old tracks, summit)

  for index in indexes {
    if index < summit.best.values.size and tracks[index] is :unmoving(_) { continue }
    tracks[index] = :unwalked(tracks[index].estimate(), reason)
  }
}

// Walks the quantity at `index`, unless it has been walked or can't move.
fn walk<E>(
  summit: Summit,
  edit tracks: [Track],
  edit leads: List<Lead>,
  index: Size,
  derived: [Derived],
  options: Options,
  objective: fn([F64]) -> F64 fails E | OutOfCalls,
) {
  proved require index < tracks.size
    and all_fit(tracks, summit)
    and are_for(tracks, summit, derived)
  proved require all_suit(leads, summit)
  claim if succeeds {
    all_fit(tracks, summit) and are_for(tracks, summit, derived) and all_suit(leads, summit)
  }

  claim if succeeds and are_real(old tracks, summit, objective) {
    are_real(tracks, summit, objective)
  }

  claim if succeeds and have_real_peaks(old leads, objective) { have_real_peaks(leads, objective) }

  :unwalked(estimate, _) = tracks[index] else return
  quantity = if derived.get(index - summit.best.values.size) is some(source) {
    if estimate.is_nan() { fail Problem.bad_derived(source.name) }
    Quantity.of_derived(summit, source, summit.best.values)
  } else {
    Quantity.of_parameter(summit, index)
  }

  tracks[index] = walk_both_ways(summit, quantity, options, objective)
  if tracks[index].ridge_foot() is some(lead) { leads.push(lead) }
}

// An end that moves makes its curve longer, which may bear on all the others. So this goes round
// until none does. It adds the leads that the curves give.
fn reconcile<E>(
  summit: Summit,
  edit tracks: [Track],
  edit leads: List<Lead>,
  options: Options,
  objective: fn([F64]) -> F64 fails E | OutOfCalls,
) {
  proved require all_fit(tracks, summit) and all_suit(leads, summit)
  claim if succeeds {
    all_fit(tracks, summit) and all_suit(leads, summit) and are_alike(tracks, old tracks)
  }

  claim if succeeds { agree(tracks, summit) }
  claim if succeeds and have_real_peaks(old leads, objective) { have_real_peaks(leads, objective) }
  claim if succeeds
      and are_real(old tracks, summit, objective)
      and have_real_peaks(old leads, objective) {
    are_real(tracks, summit, objective)
  }

  // Rule 8. All of each curve has been searched, and each limit has been tried against each lead.
  claim if succeeds {
    every track in tracks { track.is_searched() and track.has_followed(leads) }
  }

  loop {
    invariant if have_real_peaks(old leads, objective) { have_real_peaks(leads, objective) }
    invariant if are_real(old tracks, summit, objective) and have_real_peaks(old leads, objective) {
      are_real(tracks, summit, objective)
    }

    invariant all_fit(tracks, summit) and all_suit(leads, summit) and are_alike(tracks, old tracks)
    decreases changes_left(tracks)

    if reopen_contradicted(summit, edit tracks, objective) { continue }
    spec checked = tracks
    gather_leads(summit, edit tracks, edit leads, objective)
    prove if are_real(checked, summit, objective) { are_real(tracks, summit, objective) }
    if not follow_leads(summit, edit tracks, leads, options, objective) {
      proof still_agree(tracks, checked, summit)
      return
    }
  }
}

fn report_on(
  summit: Summit,
  tracks: [Track],
  parameters: [Parameter],
  derived: [Derived],
  names: [Text],
  options: Options,
) -> Report {
  proved require are_ranges_of(parameters, summit.region.ranges) and names.size == tracks.size
  proved require all_fit(tracks, summit)
    and are_for(tracks, summit, derived)
    and agree(tracks, summit)
  claim is_sound(result, parameters, derived)
  claim is_report_on(result, tracks, summit)

  var intervals = List.filled_by(tracks.size, i => tracks[i].interval(summit, names[i]))
  add_compensations(edit intervals, summit, options.least_strength)
  report = Report {
    parameters: summit.best.values,
    log_likelihood: summit.best.score,
    is_improved: false,
    restarts: 0,
    required_drop: summit.required_drop,
    tolerance: summit.effort.tolerance,
    intervals,
  }

  proof report_is_sound(report, tracks, summit, parameters, derived)
  report
}

fn walk_both_ways<E>(
  summit: Summit,
  quantity: Quantity,
  options: Options,
  objective: fn([F64]) -> F64 fails E | OutOfCalls,
) -> Track {
  proved require quantity.suits(summit.region.ranges)
  claim if succeeds { result.suits(summit) and result.walks(quantity.source) }
  claim if succeeds { result.is_real(summit, objective) }

  var down = Walk.new(summit, quantity, -1.0, options)
  var up = Walk.new(summit, quantity, 1.0, options)
  (lower, upper) = (down.run(summit, objective), up.run(summit, objective)) catch OutOfCalls(cut) {
    fail cut.having(down.path + up.path)
  }

  :walked([Leg { walk: down, end: lower }, Leg { walk: up, end: upper }])
}

// One walk may find a good fit that lies past another's limit, on a ridge that the other never saw.
// Each such limit is walked on from there. Returns whether there were any.
fn reopen_contradicted<E>(
  summit: Summit,
  edit tracks: [Track],
  objective: fn([F64]) -> F64 fails E,
) -> Bool {
  proved require all_fit(tracks, summit)
  claim if succeeds { all_fit(tracks, summit) }
  claim if succeeds {
    changes_left(tracks) + Int(result) <= changes_left(old tracks)
  }

  claim if succeeds and are_real(old tracks, summit, objective) {
    are_real(tracks, summit, objective)
  }

  claim if succeeds { are_alike(tracks, old tracks) }
  claim if succeeds and not result { identical(tracks, old tracks) and agree(tracks, summit) }

  points = tracks.flat_map(track => track.curve(summit))
  good_fits = points.filter(point => summit.zone(point.log_likelihood) == :inside)
  prove every track in tracks {
    every point in track.points(summit) {
      any other in points { identical(point, other) }
    }
  }

  prove if are_real(tracks, summit, objective) { summit.can_show_all(points, objective) }
  prove if are_real(tracks, summit, objective) { summit.can_show_all(good_fits, objective) }
  var has_reopened = false
  for done, edit track in tracks {
    invariant all_fit(tracks, summit) and are_alike(tracks, old tracks)
    invariant if are_real(old tracks, summit, objective) { are_real(tracks, summit, objective) }
    invariant if not has_reopened {
      identical(tracks, old tracks) and every i in 0..done {
        every fit in good_fits { tracks[i].admits(fit.parameters) }
      }
    }

    invariant changes_left(tracks) + Int(has_reopened) <= changes_left(old tracks)

    :walked(legs) = edit track else continue
    if legs[0].reopen(summit, good_fits, objective) { has_reopened = true }
    if legs[1].reopen(summit, good_fits, objective) { has_reopened = true }
  }

  has_reopened
}

// Adds the leads from the parts of the curves that are new.
fn gather_leads<E>(
  summit: Summit,
  edit tracks: [Track],
  edit leads: List<Lead>,
  objective: fn([F64]) -> F64 fails E,
) {
  proved require all_fit(tracks, summit) and all_suit(leads, summit)
  claim if succeeds { all_fit(tracks, summit) and all_suit(leads, summit) }
  claim if succeeds { changes_left(tracks) == changes_left(old tracks) }
  claim if succeeds {
    end_alike(tracks, old tracks) and every track in tracks { track.is_searched() }
  }

  claim if succeeds and have_real_peaks(old leads, objective) { have_real_peaks(leads, objective) }

  for done, edit track in tracks {
    invariant all_fit(tracks, summit) and all_suit(leads, summit)
    invariant if have_real_peaks(old leads, objective) { have_real_peaks(leads, objective) }
    invariant end_alike(tracks, old tracks) and every i in 0..done { tracks[i].is_searched() }
    invariant changes_left(tracks) == changes_left(old tracks)

    :walked(legs) = edit track else continue
    legs[0].gather(summit, edit leads, objective)
    legs[1].gather(summit, edit leads, objective)
  }
}

fn Leg.gather<E>(
  edit self,
  summit: Summit,
  edit leads: List<Lead>,
  objective: fn([F64]) -> F64 fails E,
) {
  proved require @walk.suits(summit) and all_suit(leads, summit)
  claim if succeeds { all_suit(leads, summit) }
  claim if succeeds { @ends_like(old self) and @is_searched() }
  claim if succeeds and have_real_peaks(old leads, objective) { have_real_peaks(leads, objective) }

  add_leads(edit leads, summit, @walk, @searched, objective)
  @searched = @walk.path.size - 1
}

// Tries each limit against each lead that's new to it. Returns whether any was reopened.
fn follow_leads<E>(
  summit: Summit,
  edit tracks: [Track],
  leads: [Lead],
  options: Options,
  objective: fn([F64]) -> F64 fails E | OutOfCalls,
) -> Bool {
  proved require all_fit(tracks, summit) and all_suit(leads, summit)
  claim if succeeds { all_fit(tracks, summit) }
  claim if succeeds {
    changes_left(tracks) + Int(result) <= changes_left(old tracks)
  }

  claim if succeeds
      and are_real(old tracks, summit, objective)
      and have_real_peaks(leads, objective) {
    are_real(tracks, summit, objective)
  }

  claim if succeeds { are_alike(tracks, old tracks) }
  claim if succeeds and not result {
    end_alike(tracks, old tracks) and every i in 0..tracks.size {
      tracks[i].has_followed(leads) and tracks[i].is_searched() == (old tracks)[i].is_searched()
    }
  }

  var has_reopened = false
  for done, edit track in tracks {
    invariant if are_real(old tracks, summit, objective) and have_real_peaks(leads, objective) {
      are_real(tracks, summit, objective)
    }

    invariant if not has_reopened {
      end_alike(tracks, old tracks) and every i in 0..tracks.size {
        (i >= done or tracks[i].has_followed(leads))
          and tracks[i].is_searched() == (old tracks)[i].is_searched()
      }
    }

    :walked(legs) = edit track else continue
    if legs[0].follow(summit, leads, options, objective) { has_reopened = true }
    if legs[1].follow(summit, leads, options, objective) { has_reopened = true }
  }

  has_reopened
}

fn Leg.follow<E>(
  edit self,
  summit: Summit,
  leads: [Lead],
  options: Options,
  objective: fn([F64]) -> F64 fails E | OutOfCalls,
) -> Bool {
  proved require @suits(summit) and all_suit(leads, summit)
  claim if succeeds {
    @suits(summit) and @is_like(old self) and @has_followed(leads)
  }

  claim if succeeds
      and summit.can_show_all(old @walk.path, objective)
      and have_real_peaks(leads, objective) {
    summit.can_show_all(@walk.path, objective)
  }

  claim if succeeds and not result { @ends_like(old self) and @searched == old @searched }
  claim if succeeds { @changes_left() + Int(result) <= (old self).changes_left() }

  var has_reopened = false
  while @may_be_too_narrow() and leads.get(@followed) is some(lead) {
    decreases (@changes_left(), max(leads.size - @followed, 0))

    @followed += 1
    good_fits = @good_fits_from(summit, lead, options, objective)
    has_moved = @reopen(summit, good_fits, objective) catch OutOfCalls(cut) {
      fail cut.having(good_fits)
    }

    if has_moved { has_reopened = true }
  }

  has_reopened
}

fn Leg.may_be_too_narrow(self) -> Bool { @end.limit() is some(limit) and limit != @walk.bound() }

// Returns true if a bound or a penalty stopped the walk while its score was still good.
fn Leg.is_blocked(self, summit: Summit) -> Bool {
  @end.label == :bound
    or (@end.label == :crossing
      and @walk.quantity.source is :derived(_)
      and summit.zone(@walk.last().log_likelihood) == :inside)
}

// Returns true if another curve's end is clearly past this one. If this is blocked it only has to
// draw level, since a product that's zero all along one factor's bound may go on where the other
// factor changes sign.
fn Leg.is_challenged_by(self, summit: Summit, tip: [F64]) -> Bool {
  if tip == @walk.last().parameters { return false }

  excess = @walk.side * (@walk.quantity.at(tip) - @end.reached)
  if @is_blocked(summit) { excess >= -@walk.short_step() } else { excess > @walk.short_step() }
}

// Goes from a lead toward this end, and returns any good fits that it finds past it.
fn Leg.good_fits_from<E>(
  self,
  summit: Summit,
  lead: Lead,
  options: Options,
  objective: fn([F64]) -> F64 fails E | OutOfCalls,
) -> List<Point> {
  proved require @walk.suits(summit) and lead.suits(summit)
  claim if succeeds { have_parameters(result, summit.size()) }
  claim if succeeds and lead.is_real(objective) { summit.can_show_all(result, objective) }

  fits: List<Point> = match lead {
    :foothold(start) => [@walk.refit_beyond(summit, start, objective)]
    :tip(start) if @is_challenged_by(summit, start) => [
      @walk.step_beyond(summit, start, objective),
      @walk.just_inside(summit, start, objective),
    ]
    :tip(start) if @walk.is_bent_toward(summit, start) => [
      @walk.pull_beyond(summit, start, objective),
    ]
    // The quantity may be infinite all along that curve, so this starts partway to this one's end.
    :tip(start) if not @walk.path[0].value.is_finite() => [
      @walk.pull_beyond(summit, toward(start, @walk.last().parameters, 0.3), objective),
    ]
    :tip(_) => []
    :peak(peak) => @descend_from(summit, peak, options, objective)
  }

  var good_fits = List<Point>()
  for fit in fits {
    if not @walk.is_past(fit.value, @end.reached) or @walk.is_short_of_jump(fit.value) { continue }
    is_sure = summit.is_good_fit(fit, objective) catch OutOfCalls(cut) { fail cut.having(fits) }
    if is_sure { good_fits.push(fit) }
  }

  good_fits
}

// Returns the fits on a walk from a lesser peak toward this end, and some refits just past the end.
fn Leg.descend_from<E>(
  self,
  summit: Summit,
  peak: Summit,
  options: Options,
  objective: fn([F64]) -> F64 fails E | OutOfCalls,
) -> List<Point> {
  proved require @walk.suits(summit) and identical(peak.region.ranges, summit.region.ranges)
  claim if succeeds { have_parameters(result, summit.size()) }
  claim if succeeds and peak.best.is_real(objective) {
    every fit in result { Trial.of(fit).is_real(objective) }
  }

  var descent = Walk.new(peak, @walk.quantity.around(peak), @walk.side, options)
  _ = descent.run(peak, objective) catch OutOfCalls(cut) { fail cut.having(descent.path) }

  // The descent may stray onto the summit's ridge, so the straight way is tried as well.
  distance = @end.reached - descent.path[0].value
  straight = if distance.is_finite() {
    moved(peak.best.values, descent.quantity.tangent(peak), distance)
  } else {
    moved(peak.best.values, moved(@walk.last().parameters, summit.best.values, -1.0), 1.0)
  }

  var fits = copy descent.path
  {
    fits.push(@walk.refit_beyond(summit, descent.last().parameters, objective))
    fits.push(@walk.refit_beyond(summit, straight, objective))
  } catch OutOfCalls(cut) {
    fail cut.having(fits)
  }

  fits
}

// Walks on from the furthest of some good fits, if it contradicts this end. Returns whether the
// end has changed.
fn Leg.reopen<E>(
  edit self,
  summit: Summit,
  good_fits: [Point],
  objective: fn([F64]) -> F64 fails E,
) -> Bool {
  proved require @suits(summit) and have_parameters(good_fits, summit.size())
  claim if succeeds { @suits(summit) and @is_like(old self) }
  claim if succeeds and not result {
    every fit in good_fits { @admits(fit.parameters) }
  }

  claim if succeeds
      and summit.can_show_all(old @walk.path, objective)
      and summit.can_show_all(good_fits, objective) {
    summit.can_show_all(@walk.path, objective)
  }

  claim if succeeds {
    if result { @changes_left() < (old self).changes_left() } else { identical(self, old self) }
  }

  was_blocked = @is_blocked(summit)
  has_leapt = match @end.label {
    :crossing | :bound => @may_be_too_narrow() and @walk.leap(summit, good_fits, objective)
    :open(_) if @walk.is_at_infinity() => @walk.land(summit, good_fits, objective)
    :open(reason) if @walk.may_have_missed_a_fall(summit, reason) => {
      lower = summit.best.score - summit.required_drop / 4.0
      @walk.leap(summit, good_fits.filter(fit => fit.log_likelihood < lower), objective)
    }
    :open(_) => false
  }

  if not has_leapt { return @withdraw(good_fits) }

  if was_blocked { @walk.slow_down() }
  @end = @walk.run(summit, objective)
  @followed = 0
  true
}

// Gives up a limit if a good fit is still past it, as one is that the walk had no steps left to
// reach, or at which a derived quantity is infinite. Returns whether it did.
fn Leg.withdraw(edit self, good_fits: [Point]) -> Bool {
  limit = @end.limit() else return false
  if not good_fits.any(fit => @walk.is_past(@walk.quantity.at(fit.parameters), limit)) {
    return false
  }

  reason: Reason = if @walk.steps_left < 0 { :out_of_steps } else { :out_of_reach }
  @end = End { label: :open(reason), reached: @walk.last().value }
  true
}

// Returns the near end of a ridge that's open at its other end.
fn Track.ridge_foot(self) -> Lead? {
  :walked(legs) = self else return none
  if legs.all(leg => leg.end.limit() is not none) { return none }
  near = try legs.first_where(leg => leg.end.label == :crossing)
  :foothold(near.walk.last().parameters)
}

fn Track.estimate(self) -> F64 {
  match self {
    :unmoving(value) | :unwalked(value, _) => value
    :walked(legs) => legs[0].walk.path[0].value
  }
}

fn Track.curve(self, summit: Summit) -> List<Point> {
  proved require @suits(summit)
  claim have_parameters(result, summit.size()) and identical(result, @points(summit))

  match self {
    :unmoving(value) | :unwalked(value, _) => [summit.point(value)]
    :walked([down, up]) => down.walk.path.reversed() + up.walk.path[1..]
  }
}

fn Track.interval(self, summit: Summit, name: Str) -> Interval {
  proved require @suits(summit)
  claim @is_shown_by(summit, result)

  estimate = @estimate()
  (lower, upper) = match self {
    :unmoving(_) =>
      (End { label: :bound, reached: estimate }, End { label: :bound, reached: estimate })
    :unwalked(_, reason) => (
      End { label: :open(reason), reached: estimate },
      End { label: :open(reason), reached: estimate },
    )
    :walked([down, up]) => (down.end, up.end)
  }

  Interval { name, estimate, lower, upper, curve: @curve(summit) }
}
