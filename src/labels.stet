// What has to be true of a walk for its end to get each label.
part of walk

pub spec fn Walk.justifies(self, summit: Summit, end: End) -> Bool {
  last = @path.last() else return false
  match end.label {
    :crossing =>
      identical(end.reached, last.value) and (is_at_cutoff(summit, last) or @has_cliff(summit))
    :bound if @quantity.source is :derived(_) => summit.region.is_against_bound(last.parameters)
    :bound => end.reached == (if @side > 0.0 { @quantity.range.high } else { @quantity.range.low })
      and end.reached.is_finite()
      and (last.value == end.reached or @outside?.value == end.reached)
    :open(_) => identical(end.reached, last.value)
  }
}

// This also looks at what was found out on the way, which the walk doesn't keep.
spec fn Walk.explains(self, summit: Summit, label: Label) -> Bool {
  match label {
    :open(:out_of_steps) => @steps_left <= 0
    :open(:stalled) => judge_stall returned End { label: :open(:stalled), .. }
    :open(:unsettled) => not @last().is_settled or (@is_at_edge() and @outside?.is_settled == false)
    :open(:no_score) => @has_fall_to_nothing()
      or Region.is_at_wall returned true
      or judge_stall returned End { label: :open(:no_score), .. }
    :open(:out_of_reach) => @has_gone_far(summit)
      or Summit.is_too_noisy returned true
      or judge_stall returned End { label: :open(:out_of_reach), .. }
    :crossing | :bound => true
    :open(:not_asked | :out_of_calls) => false
  }
}

spec fn excess_drop(summit: Summit, point: Point) -> F64 {
  summit.best.score - point.log_likelihood - summit.required_drop
}

spec fn is_at_cutoff(summit: Summit, point: Point) -> Bool {
  point.is_settled
    and not (excess_drop(summit, point) < -summit.effort.tolerance)
    and excess_drop(summit, point) <= summit.effort.tolerance
}

// Says that the outside point is the next float to the path's end, or else within a billionth of
// the walk's length or of the quantity's scale. From an infinite estimate, only the scale counts.
spec fn Walk.is_at_edge(self) -> Bool {
  below = @outside else return false
  last = @last().value
  length = if @path[0].value.is_finite() { (last - @path[0].value).abs() } else { @quantity.scale }
  middle = last / 2.0 + below.value / 2.0
  middle == last
    or middle == below.value
    or (below.value - last).abs() <= 1e-9 * max(length, @quantity.scale)
}

spec fn Walk.has_cliff(self, summit: Summit) -> Bool {
  below = @outside else return false
  @is_at_edge()
    and below.is_settled
    and below.log_likelihood.is_finite()
    and not (excess_drop(summit, below) <= summit.effort.tolerance)
}

// Says that a walk ends at a jump, with the label that the refit past it has earned.
spec fn Walk.is_cliff_end(self, summit: Summit, end: End) -> Bool {
  identical(end.reached, @last().value) and match end.label {
    :crossing => @has_cliff(summit)
    :open(:unsettled) => @is_at_edge() and @outside?.is_settled == false
    else => false
  }
}

spec fn Walk.has_fall_to_nothing(self) -> Bool {
  below = @outside else return false
  @is_at_edge() and not below.log_likelihood.is_finite()
}

// Says that the floats have given out, or that the walk is past its horizon with no fall ahead.
spec fn Walk.has_gone_far(self, summit: Summit) -> Bool {
  last = @last()
  is_far = @is_past(last.value, @horizon) or not (last.value + @side * 2.0 * @stride).is_finite()
  (@outside is none and is_far)
    or (@suits(summit)
      and has_run_off(summit.region, summit.best.values, last.parameters, @directions))
}
