// Walks one quantity away from the summit, until something ends its interval on that side.
//
// It strides outward until a refit falls below the cutoff, and then closes in on the crossing. A
// refit that scores well proves its point, but one that scores badly may only have missed a better
// fit. So a low score is always tried again, from other starts, before it ends an interval.
part labels, landing

import ./cliff { Cliff, find_cliff }
import ./climb { has_run_off }
import ./derived { Derived, judge_stall, press_to_bounds }
import ./options { Options }
import ./quantity { Quantity }
import ./refit { Refit, Request, guesses_along }
import ./region { Region, Trial, score_at }
import ./report { End, Label, Point, Reason, have_parameters }
import ./summit { Summit }
import ./vectors { Vector, have_size, moved, scaled, toward }

pub type Walk {
  pub readonly quantity: Quantity,
  // This is 1 for the upper end, and -1 for the lower.
  pub readonly side: F64,
  // The summit, and then each point that's no lower than the cutoff, going outward.
  pub readonly path: List<Point>,
  // The nearest point past the path that's below the cutoff.
  outside: Point? = none,
  // The directions of the path's last refit.
  directions: List<Vector>,
  // Past this value, the walk only goes on while the score is still falling.
  horizon: F64,
  // The option of that name.
  reach: F64,
  stride: F64,
  // How much deeper each point should be than the last.
  pace: F64,
  // How many steps in a row have missed the depth that interpolation led us to expect.
  surprises: Size = 0,
  // A leap may take this to -1, since even a walk that has used its last step can make one.
  pub readonly steps_left: Int,
} where path.size > 0

// Says that a walk began at this summit, and that its lists have the sizes that the model needs.
pub spec fn Walk.suits(self, summit: Summit) -> Bool {
  @quantity.suits(summit.region.ranges)
    and have_parameters(@path, summit.size())
    and @quantity.at(summit.best.values) returns _
    and identical(@path[0], summit.point(@quantity.at(summit.best.values)))
    and (@outside?.parameters.size else summit.size()) == summit.size()
    and @directions.size == @quantity.directions.size
    and have_size(@directions, summit.size())
}

spec fn Walk.can_ask(self, summit: Summit, request: Request) -> Bool {
  request.has_size(summit.size()) and request.directions.size == @quantity.directions.size
}

spec fn Walk.can_use(self, summit: Summit, refit: Refit) -> Bool {
  refit.point.parameters.size == summit.size()
    and refit.directions.size == @quantity.directions.size
    and have_size(refit.directions, summit.size())
}

internal fn Walk.new(summit: Summit, take quantity: Quantity, side: F64, options: Options) -> Walk {
  proved require quantity.suits(summit.region.ranges)
  claim result.suits(summit)
    and identical(result.quantity, quantity)
    and identical(result.side, side)

  estimate = quantity.at(summit.best.values)
  var walk = Walk {
    side,
    path: [summit.point(estimate)],
    directions: quantity.directions,
    horizon: estimate,
    reach: options.reach,
    stride: 0.0,
    pace: summit.cutoff_depth() / F64(options.points_per_side),
    steps_left: options.max_steps,
    quantity,
  }

  walk.set_out_from(summit, estimate)
  walk
}

// Sets the horizon and the stride by the quantity's size at this value.
fn Walk.set_out_from(edit self, summit: Summit, value: F64) {
  size = max(value.abs(), @quantity.scale)
  @horizon = value + @side * @reach * size
  @stride = min(@quantity.standard_error(summit), size) * @pace
}

internal fn Walk.run<E>(edit self, summit: Summit, objective: fn([F64]) -> F64 fails E) -> End {
  proved require @suits(summit)
  claim if succeeds { @suits(summit) and @path.size >= old @path.size }
  claim if succeeds { @justifies(summit, result) }
  claim if succeeds { @explains(summit, result.label) }
  claim identical(@quantity, old @quantity) and identical(@side, old @side)
  claim if succeeds { @steps_left <= old @steps_left }
  claim if succeeds and summit.can_show_all(old @path, objective) {
    summit.can_show_all(@path, objective)
  }

  loop {
    decreases max(@steps_left + 1, 0)

    end = @end_or_step(summit, objective) else continue
    if @end_unless_at_cliff(summit, end, objective) is some(final) { return final }
  }
}

fn Walk.end_or_step<E>(edit self, summit: Summit, objective: fn([F64]) -> F64 fails E) -> End? {
  proved require @suits(summit)
  claim if succeeds { @suits(summit) and @path.size >= old @path.size }
  claim if succeeds and result is some(end) { @justifies(summit, end) }
  claim if succeeds and result is some(end) { @explains(summit, end.label) }
  claim identical(@quantity, old @quantity) and identical(@side, old @side)
  claim if succeeds { @steps_left <= old @steps_left }
  claim if succeeds and result is none { 0 < old @steps_left and @steps_left < old @steps_left }
  claim if succeeds and summit.can_show_all(old @path, objective) {
    summit.can_show_all(@path, objective)
  }

  if @is_bound(@last().value) { return @end(:bound) }
  if @is_out_of_reach(summit) { return @end_out_of_reach(summit, objective) }
  if @steps_left <= 0 { return @end(:open(:out_of_steps)) }
  @steps_left -= 1
  @step(summit, objective)
}

// Moves on to the furthest of some points that are above the cutoff, if that's past the path's end.
// Returns whether it did.
internal fn Walk.leap<E>(
  edit self,
  summit: Summit,
  good_fits: [Point],
  objective: fn([F64]) -> F64 fails E,
) -> Bool {
  proved require @suits(summit) and have_parameters(good_fits, summit.size())
  claim if succeeds { @suits(summit) and @path.size >= old @path.size }
  claim if succeeds {
    if result {
      0 <= old @steps_left and @steps_left < old @steps_left
    } else {
      identical(self, old self)
    }
  }

  claim if succeeds
      and summit.can_show_all(old @path, objective)
      and summit.can_show_all(good_fits, objective) {
    summit.can_show_all(@path, objective)
  }

  if @steps_left < 0 { return false }

  candidates =
    good_fits.map(fit => Point { ..fit, value: @quantity.at(fit.parameters), is_settled: false })
  landing = candidates.filter(point => point.value.is_finite()).max_by(point => @side * point.value)
    else return false
  if not @is_past(landing.value, @last().value) { return false }

  // After a leap across powers of ten, the old stride and directions are out of all proportion.
  // After a short one, the path's own directions suit better than the summit's.
  is_short = (landing.value - @last().value).abs() < @length() / 4.0
  var directions = if is_short { copy @directions } else { copy @quantity.directions }
  ratio = landing.value / @last().value
  if ratio > 0.0 and not (0.01 < ratio < 100.0) {
    @stride = landing.value.abs() / 10.0
    directions = @quantity.axes_at(summit, Trial.of(landing), objective)
  }

  request = Request { ..@request(summit, landing.value), guesses: [landing.parameters], directions }

  @alight(summit, landing, request, objective)
  true
}

// Adds a good fit to the path, or the refit that's asked for if that's good too.
fn Walk.alight<E>(
  edit self,
  summit: Summit,
  landing: Point,
  request: Request,
  objective: fn([F64]) -> F64 fails E,
) {
  proved require @suits(summit) and @can_ask(summit, request)
  proved require landing.parameters.size == summit.size() and @steps_left >= 0
  claim if succeeds { @suits(summit) and @path.size >= old @path.size }
  claim if succeeds { @steps_left == old @steps_left - 1 }
  claim if succeeds
      and summit.can_show_all(old @path, objective)
      and summit.can_show(landing, objective) {
    summit.can_show_all(@path, objective)
  }

  refit = @quantity.hold(summit, request, objective)
  is_usable =
    @is_past(refit.point.value, @last().value) and summit.is_good_fit(refit.point, objective)
  @path.push(if is_usable { refit.point } else { landing })
  @directions = refit.directions

  // Another walk may only have placed the same jump more finely.
  if not @is_beside_jump() { @outside = none }
  @surprises = 0
  @steps_left -= 1
}

// Makes the next stride no longer than the last. A long stride has a soft spring, which would let a
// refit slip back to the bound or the jump that it has just got past.
pub fn Walk.slow_down(edit self) {
  previous = @path.get(@path.size - 2) else return
  @stride = min(@stride, (@last().value - previous.value).abs())
}

// Returns true if a walk that ended open may have stopped before the score's real fall. From far
// out on a ridge the way back in looks level, and noise can cut a walk short anywhere.
pub fn Walk.may_have_missed_a_fall(self, summit: Summit, reason: Reason) -> Bool {
  is_still_on_top = summit.are_level(summit.best.score, @last().log_likelihood)
  match reason {
    :out_of_reach => is_still_on_top or not @is_past(@last().value, @horizon)
    :stalled => is_still_on_top
    :out_of_steps | :no_score | :unsettled | :not_asked | :out_of_calls => false
  }
}

// Refits a value that's just past the path's end, from another start.
internal fn Walk.refit_beyond<E>(
  self,
  summit: Summit,
  start: [F64],
  objective: fn([F64]) -> F64 fails E,
) -> Point {
  proved require @suits(summit) and start.size == summit.size()
  claim if succeeds { result.parameters.size == summit.size() }
  claim if succeeds { Trial.of(result).is_real(objective) }

  distance = max(@length(), @quantity.scale / 1000.0)
  margin = 1e-4 * min(distance, @stride)
  request = @request_past(start, margin, min(distance, 5.0 * @stride))
  @quantity.hold(summit, request, objective).point
}

// Does the same a short step further out, with a spring that's too stiff to slip back.
internal fn Walk.step_beyond<E>(
  self,
  summit: Summit,
  start: [F64],
  objective: fn([F64]) -> F64 fails E,
) -> Point {
  proved require @suits(summit) and start.size == summit.size()
  claim if succeeds { result.parameters.size == summit.size() }
  claim if succeeds { Trial.of(result).is_real(objective) }

  request = @request_past(start, @short_step() / 2.0, @short_step())
  @quantity.hold(summit, request, objective).point
}

// Does the same from a start that's well short of there. It soon gives up, since it usually ends
// where the walk did, and on a ridge it would take long to get there.
internal fn Walk.pull_beyond<E>(
  self,
  summit: Summit,
  start: [F64],
  objective: fn([F64]) -> F64 fails E,
) -> Point {
  proved require @suits(summit) and start.size == summit.size()
  claim if succeeds { result.parameters.size == summit.size() }
  claim if succeeds { Trial.of(result).is_real(objective) }

  request = @request_past(start, @short_step(), 1000.0 * @short_step())
  @quantity.hold(summit, Request { ..request, max_iterations: 8 }, objective).point
}

// Returns the fit that's a little way from these parameters toward the summit, with no refit.
internal fn Walk.just_inside<E>(
  self,
  summit: Summit,
  parameters: [F64],
  objective: fn([F64]) -> F64 fails E,
) -> Point {
  proved require @suits(summit) and parameters.size == summit.size()
  claim if succeeds { result.parameters.size == summit.size() }
  claim if succeeds { Trial.of(result).is_real(objective) }

  trial = score_at(summit.region.ranges, toward(parameters, summit.best.values, 1e-3), objective)
  Point {
    value: @quantity.at(trial.values),
    log_likelihood: trial.score,
    parameters: trial.values,
    is_settled: false,
  }
}

// Returns true if the quantity curves toward this end on the way from the summit to these
// parameters. Its formula may then have a second branch there, which the walk never met.
internal fn Walk.is_bent_toward(self, summit: Summit, parameters: [F64]) -> Bool {
  proved require parameters.size == summit.size()

  estimate = @path[0].value
  straight = 1000.0 * (@quantity.at(toward(summit.best.values, parameters, 1e-3)) - estimate)
  @side * (@quantity.at(parameters) - estimate - straight) > 20.0 * @short_step()
}

// Returns a distance that's small beside the walk, but that a score can tell from none.
pub fn Walk.short_step(self) -> F64 { 1e-3 * max(@length(), @quantity.scale) }

fn Walk.request_past(self, start: [F64], margin: F64, span: F64) -> Request {
  Request {
    value: @quantity.range.confine(@last().value + @side * margin),
    side: @side,
    span,
    slack: margin / 2.0,
    guesses: [start],
    directions: @quantity.directions,
  }
}

pub fn Walk.last(self) -> read Point { @path[@path.size - 1] }

// Returns the summit, or the point after it if the quantity is infinite there.
fn Walk.first(self) -> read Point {
  if @path[0].value.is_finite() or @path.size == 1 { @path[0] } else { @path[1] }
}

// Returns how far the walk has come. From an infinite estimate, the scale stands for that.
fn Walk.length(self) -> F64 {
  if @path[0].value.is_finite() { (@last().value - @path[0].value).abs() } else { @quantity.scale }
}

pub fn Walk.bound(self) -> F64 {
  if @side > 0.0 { @quantity.range.high } else { @quantity.range.low }
}

fn Walk.is_bound(self, value: F64) -> Bool { value == @bound() and value.is_finite() }

pub fn Walk.is_past(self, value: F64, other: F64) -> Bool {
  if @side > 0.0 { value > other } else { value < other }
}

fn Walk.end(self, label: Label) -> End { End { label, reached: @last().value } }

fn Walk.is_out_of_reach(self, summit: Summit) -> Bool {
  proved require @suits(summit)
  claim if result { @has_gone_far(summit) }

  last = @last()

  // Another parameter is heading for the end of the floats, where it could no longer compensate.
  if has_run_off(summit.region, summit.best.values, last.parameters, @directions) { return true }
  if @outside is not none { return false }
  if not (last.value + @side * 2.0 * @stride).is_finite() and not @bound().is_finite() {
    return true
  }

  previous = @path.get(@path.size - 2) else return false
  @is_past(last.value, @horizon) and @is_level(summit, previous, last)
}

// Returns true if a step between these points made hardly any progress toward the cutoff.
fn Walk.is_level(self, summit: Summit, from: Point, to: Point) -> Bool {
  depth = summit.depth(to.log_likelihood)
  wanted = min(@pace, summit.cutoff_depth() - depth)
  depth - summit.depth(from.log_likelihood) < wanted / 20.0
}

fn Walk.step<E>(edit self, summit: Summit, objective: fn([F64]) -> F64 fails E) -> End? {
  proved require @suits(summit)
  claim if succeeds { @suits(summit) and @path.size >= old @path.size }
  claim if succeeds and result is some(end) { @justifies(summit, end) }
  claim if succeeds and result is some(end) { @explains(summit, end.label) }
  claim identical(@quantity, old @quantity) and identical(@side, old @side)
  claim if succeeds { @steps_left <= old @steps_left }
  claim if succeeds and summit.can_show_all(old @path, objective) {
    summit.can_show_all(@path, objective)
  }

  is_cornered = @is_cornered(summit)
  value = @next_value(summit, is_cornered)
  request = @request(summit, value)
  var refit = @quantity.hold(summit, request, objective)
  first_zone = summit.zone(refit.point.log_likelihood)
  if copy @quantity.source is :derived(derived) {
    progress = @side * (refit.point.value - @last().value)
    if progress <= 0.0
        or (first_zone == :inside and not refit.is_reached and progress <= request.slack) {
      // Even a slight advance may be the one that reached a bound.
      if progress > 0.0 { @advance(summit, value, refit) }
      pressed = press_to_bounds(summit, derived, @side, @last(), objective)
      if @leap(summit, [pressed], objective) { return none }
      return judge_stall(summit, derived, @side, @last(), objective)
    }
  }

  if first_zone == :on_cutoff or (first_zone == :outside and is_cornered) {
    @challenge(summit, edit refit, objective)
  }

  if summit.zone(refit.point.log_likelihood) != :outside
      and not @is_beside_jump()
      and summit.is_too_noisy(refit.point, objective) {
    // The stride fell just short of the bound, so the next one finds out whether that stops it.
    if @outside is none and 0.0 < (@bound() - value).abs() < (value - @last().value).abs() / 10.0 {
      @stride *= 2.0
      return none
    }

    refit = @second_opinion(summit, request, refit.point, objective)
      else return @end_in_noise(summit, objective)
  }

  @note_surprise(summit, refit.point)
  match summit.zone(refit.point.log_likelihood) {
    :inside => @advance(summit, value, refit)
    :on_cutoff => {
      label = judge_drop(summit, refit.point, objective)
      @advance(summit, value, refit)
      return @end(label)
    }
    :outside => {
      @outside = refit.point
      if is_cornered {
        // A spring may have missed a little, but this was the second try at that value.
        below = Point { ..refit.point, value }
        @outside = below
        return @end_at_cliff(below)
      }
    }
  }

  none
}

// A derived quantity that's about to be left open may only have been stopped by a jump in the
// score. That's a crossing, unless some refit gets a little past the jump, and then the walk goes
// on.
fn Walk.end_unless_at_cliff<E>(
  edit self,
  summit: Summit,
  end: End,
  objective: fn([F64]) -> F64 fails E,
) -> End? {
  proved require @suits(summit)
  claim if succeeds { @suits(summit) and @path.size >= old @path.size }
  claim identical(@quantity, old @quantity) and identical(@side, old @side)
  claim if succeeds {
    match result {
      none => 0 <= old @steps_left and @steps_left < old @steps_left
      some(other) => (identical(other, end) and identical(self, old self))
        or (@is_cliff_end(summit, other) and @steps_left == old @steps_left)
    }
  }

  claim if succeeds and summit.can_show_all(old @path, objective) {
    summit.can_show_all(@path, objective)
  }

  :derived(derived) = copy @quantity.source else return end
  if end.label is not :open(_) or not @last().value.is_finite() { return end }
  if summit.region.is_at_wall(@last().parameters, objective) { return end }
  cliff = find_cliff(summit, derived, @side, @last(), objective) else return end

  rivals = @refit_past(summit, cliff, objective)
  further = rivals.filter(rival => {
    @side * (rival.value - cliff.top.value) > 1e-4 * @short_step()
      and summit.zone(rival.log_likelihood) != :outside
  })

  if further.max_by(rival => @side * rival.value) is some(rival) {
    if end.label == :open(:out_of_reach) or not summit.is_good_fit(rival, objective) { return end }
    if not @leap(summit, [rival], objective) { return end }
    @slow_down()
    return none
  }

  var cornered = copy self
  if @is_past(cliff.top.value, @last().value) { cornered.path.push(cliff.top) }
  below = Point { ..cliff.foot, is_settled: rivals.any(rival => rival.is_settled) }
  cornered.outside = below

  // The formula may have jumped too.
  if not ((below.value - cornered.last().value).abs() <= cornered.widest_cliff()) { return end }
  self = cornered
  @end(if below.is_settled { :crossing } else { :open(:unsettled) })
}

// Aims thorough refits a little past a cliff: from its far side, from the path and from the summit.
fn Walk.refit_past<E>(
  self,
  summit: Summit,
  cliff: Cliff,
  objective: fn([F64]) -> F64 fails E,
) -> List<Point> {
  proved require @suits(summit) and cliff.beyond.size == summit.size()
  claim if succeeds { have_parameters(result, summit.size()) }
  claim if succeeds {
    every point in result { Trial.of(point).is_real(objective) }
  }

  // The first has a spring so stiff that it may never settle, so the others aim further out.
  step = @short_step()
  close = @request_past(cliff.beyond, step / 10.0, step / 5.0)
  wide = @request_past(cliff.beyond, 10.0 * step, 20.0 * step)
  along = @request_past(@last().parameters, 10.0 * step, 20.0 * step)
  var points = List<Point>()
  for request in [close, wide, along, @from_summit(close)] {
    points.push(@quantity.hold(summit, Request { ..request, is_thorough: true }, objective).point)
  }

  points
}

// While the score is falling, the other parameters may only have drifted out along a ridge. So this
// refits a noisy point from the summit. The result will do if it's quiet and about as good, or if
// the two refits agree and the noise is too small to be the reason.
fn Walk.second_opinion<E>(
  self,
  summit: Summit,
  request: Request,
  noisy: Point,
  objective: fn([F64]) -> F64 fails E,
) -> Refit? {
  proved require @suits(summit) and @can_ask(summit, request)
  claim if succeeds and result is some(refit) { @can_use(summit, refit) }
  claim if succeeds and result is some(refit) { Trial.of(refit.point).is_real(objective) }

  if @is_level(summit, @last(), noisy) { return none }

  refit = @quantity.hold(summit, @from_summit(request), objective)
  if not (refit.is_reached and @is_past(refit.point.value, @last().value)) { return none }

  margin = 10.0 * summit.effort.tolerance
  loss = noisy.log_likelihood - refit.point.log_likelihood
  is_usable = if summit.is_too_noisy(refit.point, objective) {
    loss.abs() < margin
      and (summit.distant_noise(Trial.of(refit.point), objective) else 0.0) < margin
  } else {
    loss < summit.required_drop / 100.0
  }

  if is_usable { refit } else { none }
}

// Ends a walk that rounding lets go no further. One that was closing in on its bound ends there.
fn Walk.end_in_noise<E>(self, summit: Summit, objective: fn([F64]) -> F64 fails E) -> End {
  proved require @suits(summit)

  if @outside is some(below) and @is_bound(below.value) {
    return End { label: :bound, reached: @bound() }
  }

  @end_out_of_reach(summit, objective)
}

// The floats may have given out as a derived quantity closed in on a bound that has no score.
fn Walk.end_out_of_reach<E>(self, summit: Summit, objective: fn([F64]) -> F64 fails E) -> End {
  proved require @suits(summit)

  if @quantity.source is :derived(derived) {
    end = judge_stall(summit, derived, @side, @last(), objective)
    if end.label == :bound { return end }
  }

  @end(:open(:out_of_reach))
}

// Labels a point that's on the cutoff. It's a crossing unless something else held the refit back.
fn judge_drop<E>(summit: Summit, point: Point, objective: fn([F64]) -> F64 fails E) -> Label {
  proved require point.parameters.size == summit.size()
  claim if succeeds {
    result is not :bound and (result is not :crossing or point.is_settled)
  }

  claim if succeeds {
    result is :crossing
      or (result is :open(:unsettled) and not point.is_settled)
      or (result is :open(:no_score) and Region.is_at_wall returned true)
  }

  if not point.is_settled { return :open(:unsettled) }

  // A wall that the best fit leans on is part of the model. One that's only met on the way may be
  // an overflow, which would keep the other parameters from compensating.
  is_hemmed_in = summit.region.is_at_wall(point.parameters, objective)
    and not summit.region.is_at_wall(summit.best.values, objective)
  if is_hemmed_in { :open(:no_score) } else { :crossing }
}

// Ends a walk whose score falls past the cutoff all at once.
fn Walk.end_at_cliff(self, below: Point) -> End {
  claim if not below.log_likelihood.is_finite() { result.label is :bound | :open(:no_score) }

  // Every value short of the bound fits, as with a rate that may be tiny but not zero.
  if @is_bound(below.value) { return End { label: :bound, reached: below.value } }
  if not below.log_likelihood.is_finite() { return @end(:open(:no_score)) }
  @end(if below.is_settled { :crossing } else { :open(:unsettled) })
}

// A cliff is located to this fraction of its distance from the estimate.
const resolution = 1e-9

fn Walk.widest_cliff(self) -> F64 { resolution * max(@length(), @quantity.scale) }

// Returns true if the walk is only placing a jump more finely. Where two jumps meet, they'd be
// taken for noise.
fn Walk.is_beside_jump(self) -> Bool {
  outside = @outside else return false
  outside.log_likelihood.is_finite()
    and outside.value != @bound()
    and 0.0 < @side * (outside.value - @last().value) <= @widest_cliff()
}

// Returns true if a fit at this value would only place the walk's jump more finely. Moving on to
// each such fit that a lead gives could use up all of the steps.
pub fn Walk.is_short_of_jump(self, value: F64) -> Bool {
  @is_beside_jump() and @outside is some(outside) and @is_past(outside.value, value)
}

// Returns true if the path has come so close to the outside point that there must be a cliff.
fn Walk.is_cornered(self, summit: Summit) -> Bool {
  claim if result { @is_at_edge() }

  outside = @outside else return false
  last = @last()
  middle = last.value / 2.0 + outside.value / 2.0
  if middle == last.value or middle == outside.value { return true }

  // A cliff that would be a crossing has to be sheer as far as the floats can tell. Seen from far
  // out on a ridge, any slope looks like one at first.
  is_crossing = outside.log_likelihood.is_finite() and outside.value != @bound()
  gap = (outside.value - last.value).abs()
  widest = @widest_cliff()
  if not (gap <= widest) or (is_crossing and gap > resolution * widest) { return false }

  // On a logarithmic scale the score may still be falling smoothly, however small the gap is.
  previous = @path.get(@path.size - 2) else return true
  fall = previous.log_likelihood - last.log_likelihood
  fall * (gap / (last.value - previous.value).abs()) < summit.effort.tolerance / 1000.0
}

fn Walk.next_value(self, summit: Summit, is_cornered: Bool) -> F64 {
  claim if is_cornered and @outside is some(outside) { identical(result, outside.value) }

  last = @last()
  depth = summit.depth(last.log_likelihood)
  outside = @outside else {
    var distance = @stride
    if @path.get(@path.size - 2) is some(previous) {
      // If the cutoff is within a stride, aim for it.
      deepening = depth - summit.depth(previous.log_likelihood)
      to_cutoff = (last.value - previous.value).abs() * (summit.cutoff_depth() - depth) / deepening
      if 0.0 < to_cutoff < 1.3 * distance { distance = to_cutoff }
    }

    value = @quantity.range.confine(last.value + @side * distance)
    return if value == last.value { value.nextafter(@bound()) } else { value }
  }

  // The outside point may have been a poor refit from far away, so it's retried now and then.
  if is_cornered or @surprises % 8 == 3 { return outside.value }

  aim = min(depth + @pace, summit.cutoff_depth())
  fraction = (aim - depth) / (summit.depth(outside.log_likelihood) - depth)
  value = last.value + fraction * (outside.value - last.value)
  is_between = @is_past(value, last.value) and @is_past(outside.value, value)
  if @surprises == 0 and is_between { value } else { last.value / 2.0 + outside.value / 2.0 }
}

// Guesses that the parameters stay where they are, or else carry on the way they were going.
fn Walk.request(self, summit: Summit, value: F64) -> Request {
  proved require @suits(summit)
  claim @can_ask(summit, result)

  last = @last()
  distance = value - last.value
  var guesses: List<Vector> = [last.parameters]
  for neighbor in [@path.get(@path.size - 2), @outside] {
    other = neighbor else continue
    change =
      scaled(moved(other.parameters, last.parameters, -1.0), distance / (other.value - last.value))
    guesses.append(guesses_along(summit.region, last.parameters, change))
  }

  if @path.size == 1 {
    guesses.push(moved(last.parameters, @quantity.tangent(summit), distance))
  }

  var gap = distance.abs()
  if @outside is some(outside) and outside.value != value {
    gap = min(gap, (outside.value - value).abs())
  }

  // Very short steps don't get a very short span, since a stiff spring makes for a slow refit.
  span = max(distance.abs(), min(@stride, 1000.0 * distance.abs()))
  Request { value, side: @side, span, slack: gap / 20.0, guesses, directions: @directions }
}

// Returns a request for the same value that makes no use of the path so far.
fn Walk.from_summit(self, request: Request) -> Request {
  Request {
    ..request,
    span: (request.value - @first().value).abs(),
    is_thorough: true,
    guesses: [@first().parameters],
    directions: @quantity.directions,
  }
}

// Refits the same value thoroughly, both from where it is and from the summit, and keeps the best.
fn Walk.challenge<E>(self, summit: Summit, edit refit: Refit, objective: fn([F64]) -> F64 fails E) {
  proved require @suits(summit) and @can_use(summit, refit)
  claim if succeeds { @can_use(summit, refit) }
  claim if succeeds and Trial.of(old refit.point).is_real(objective) {
    Trial.of(refit.point).is_real(objective)
  }

  last = @last()
  value = refit.point.value
  tolerance = summit.effort.tolerance

  // A rival mustn't win by stopping short, so its slack is worth much less than the tolerance.
  fall = max(last.log_likelihood - refit.point.log_likelihood, tolerance)
  slack = (value - last.value).abs() * min(tolerance / fall, 0.5) / 10.0

  // Past a jump that slants, another parameter may only have to make room.
  var guesses: List<Vector> = [refit.point.parameters]
  if @is_beside_jump() {
    for nudge in summit.region.axes(1e-3) + summit.region.axes(-1e-3) {
      guesses.push(moved(last.parameters, nudge, 1.0))
    }
  }

  in_place = Request {
    ..@request(summit, value),
    slack,
    is_thorough: true,
    guesses,
    directions: refit.directions,
  }

  from_summit = @from_summit(in_place)
  rivals = [in_place, from_summit].map(request => @quantity.hold(summit, request, objective))
  refit.point.is_settled = rivals[0].point.is_settled
  for rival in take rivals {
    gain = rival.point.log_likelihood - refit.point.log_likelihood
    if rival.is_reached and gain > tolerance / 2.0 { refit = rival }
  }
}

fn Walk.note_surprise(edit self, summit: Summit, point: Point) {
  outside = @outside else return
  last = @last()
  (near, far) = (summit.depth(last.log_likelihood), summit.depth(outside.log_likelihood))
  expected = near + (far - near) * (point.value - last.value) / (outside.value - last.value)
  miss = (summit.depth(point.log_likelihood) - expected).abs()
  is_expected = far.is_finite() and miss < min(expected - near, far - expected) / 2.0
  if is_expected { @surprises = 0 } else { @surprises += 1 }
}

// Adds a refit to the path. `asked` is the value that it was for, which it may have missed a
// little.
fn Walk.advance(edit self, summit: Summit, asked: F64, take refit: Refit) {
  proved require @suits(summit) and @can_use(summit, refit)
  claim @suits(summit)
  claim identical(@path, old @path + [refit.point])

  covered = if refit.is_reached { asked } else { refit.point.value }
  last = @last()
  match @outside {
    none => {
      deepening =
        (summit.depth(refit.point.log_likelihood) - summit.depth(last.log_likelihood)).abs()
      paced = (refit.point.value - last.value).abs() * @pace / deepening
      @stride = paced.clamp(@stride / 4.0, @stride * 3.0)
    }
    some(outside)
        if not @is_past(outside.value, covered)
          or not @is_past(outside.value, refit.point.value) => {
      @outside = none
      @surprises = 0
      @stride /= 2.0
    }
    some(_) => {}
  }

  @directions = refit.directions
  @path.push(refit.point)
}
