// Brings a walk in from an infinite estimate, where it has no size to stride by.
part of walk

// Returns true if the walk has yet to find a finite value, and is heading toward them.
pub fn Walk.is_at_infinity(self) -> Bool { @side * @last().value == -F64.infinity() }

// Traces the curve as far as a good fit where the quantity is finite, so that the walk can go on
// from there. Returns whether there was one.
internal fn Walk.land<E>(
  edit self,
  summit: Summit,
  good_fits: [Point],
  objective: fn([F64]) -> F64 fails E,
) -> Bool {
  proved require @suits(summit) and have_parameters(good_fits, summit.size())
  claim if succeeds { @suits(summit) and @path.size >= old @path.size }
  claim identical(@quantity.source, old @quantity.source) and identical(@side, old @side)
  claim if succeeds {
    if result {
      0 <= old @steps_left and @steps_left < old @steps_left
    } else {
      identical(self, old self)
    }
  }

  claim if succeeds and summit.can_show_all(old @path, objective) {
    summit.can_show_all(@path, objective)
  }

  :derived(derived) = copy @quantity.source else return false
  goal = find_goal(summit, derived, good_fits, objective) else return false
  count = (summit.cutoff_depth() / @pace).round().to_int_clamped(1, max(@steps_left, 1))
  var has_landed = false
  for left in reverse 0..count {
    values = toward(goal, summit.best.values, F64(left) / F64(count))
    if @land_at(summit, derived, values, objective) { has_landed = true }
  }

  has_landed
}

// Returns the good fit where the quantity is smallest in size. One where it's huge would put the
// horizon past what the formula can work out.
fn find_goal<E>(
  summit: Summit,
  derived: Derived,
  good_fits: [Point],
  objective: fn([F64]) -> F64 fails E,
) -> Vector? {
  proved require have_parameters(good_fits, summit.size())
  claim if succeeds and result is some(values) { values.size == summit.size() }

  // Each curve may leave it infinite, as where it divides by two rates that are both zero. So a
  // running blend of the fits is tried too.
  var candidates = copy good_fits, blend = copy summit.best.values
  for fit in good_fits {
    invariant blend.size == summit.size() and have_parameters(candidates, summit.size())

    blend = toward(blend, fit.parameters, 0.3)
    candidates.push(derived.point_at(summit, blend, objective))
  }

  good = candidates.filter(fit => summit.zone(fit.log_likelihood) == :inside)
  finite = good.filter(fit => derived.formula(fit.parameters).is_finite())
  finite.min_by(fit => derived.formula(fit.parameters).abs())?.parameters
}

// Moves on to these parameters if they fit well and are further, and measures the quantity there.
// Returns whether it did.
fn Walk.land_at<E>(
  edit self,
  summit: Summit,
  derived: Derived,
  values: [F64],
  objective: fn([F64]) -> F64 fails E,
) -> Bool {
  proved require @suits(summit) and values.size == summit.size()
  proved require identical(@quantity.source, :derived(derived))
  claim if succeeds { @suits(summit) and @path.size >= old @path.size }
  claim identical(@quantity.source, old @quantity.source) and identical(@side, old @side)
  claim if succeeds {
    if result {
      0 <= old @steps_left and @steps_left < old @steps_left
    } else {
      identical(self, old self)
    }
  }

  claim if succeeds and summit.can_show_all(old @path, objective) {
    summit.can_show_all(@path, objective)
  }

  if @steps_left < 0 { return false }
  landing = derived.point_at(summit, values, objective)
  if not (landing.value.is_finite() and @is_past(landing.value, @last().value)) { return false }
  if summit.zone(landing.log_likelihood) != :inside { return false }

  @quantity = Quantity.of_derived(summit, derived, landing.parameters)
  @set_out_from(summit, landing.value)
  request = Request {
    value: landing.value,
    side: @side,
    span: @stride,
    slack: @stride / 20.0,
    guesses: [landing.parameters],
    directions: @quantity.directions,
  }

  @alight(summit, landing, request, objective)
  true
}
