// What's true of a join's reports and intervals, for its proofs.
part of join

// Says that an interval's finished ends are those that a report has at `index`, and that the
// report's best fit is as good as the joined one's.
spec fn comes_from(interval: Interval, report: Report, index: Int, joined: Report) -> Bool {
  own = report.intervals.get(index) else return false
  is_current = not (report.log_likelihood < joined.log_likelihood - joined.tolerance)
  interval.name == own.name
    and is_no_narrower(interval, own)
    and (is_left_open(interval.lower) or (is_current and interval.lower.label == own.lower.label))
    and (is_left_open(interval.upper) or (is_current and interval.upper.label == own.upper.label))
}

spec fn is_left_open(end: End) -> Bool { end.label is :open(:not_asked | :out_of_calls) }

spec fn has_sizes(report: Report, parameters: [Parameter], derived: [Derived]) -> Bool {
  report.parameters.size == parameters.size
    and report.intervals.size == parameters.size + derived.size
    and every interval in report.intervals { have_parameters(interval.curve, parameters.size) }
    and are_peaks_in(report.peaks, parameters.size)
}

spec fn are_peaks_in(peaks: [Peak], size: Int) -> Bool {
  every peak in peaks { peak.parameters.size == size and have_size(peak.axes, size) }
}

spec fn is_among(values: [F64], fits: [Point]) -> Bool {
  any fit in fits { identical(fit.parameters, values) }
}

// Says that each good fit on a curve is the best fit, or is one of these.
spec fn shows_only(curve: [Point], fits: [Point], base: Report) -> Bool {
  every point in curve {
    if is_good(base, point) {
      identical(point.parameters, base.parameters) or is_among(point.parameters, fits)
    }
  }
}

spec fn allows(interval: Interval, index: Size, derived: [Derived], values: [F64]) -> Bool {
  if index < values.size { return not rules_out(interval, values[index]) }
  quantity = derived.get(index - values.size) else return false
  if quantity.formula(values) returns value { not rules_out(interval, value) }
}

// Says that the interval at `index` is fit for a report that has the best fit of `base`.
spec fn stands(
  interval: Interval,
  index: Size,
  base: Report,
  derived: [Derived],
  fits: [Point],
) -> Bool {
  is_centered(base, interval)
    and shows_only(interval.curve, fits, base)
    and allows(interval, index, derived, base.parameters)
    and every fit in fits { allows(interval, index, derived, fit.parameters) }
}

// Says that an interval has the same labels as it had, but for any that were withdrawn.
spec fn keeps_labels(interval: Interval, before: Interval) -> Bool {
  interval.name == before.name
    and (interval.lower.label == before.lower.label or interval.lower.label is :open(:out_of_calls))
    and (interval.upper.label == before.upper.label or interval.upper.label is :open(:out_of_calls))
}

// Says that an interval rules out nothing that it didn't before.
spec fn is_no_narrower(interval: Interval, before: Interval) -> Bool {
  (interval.lower.label is :open(_)
      or identical(interval.lower.reached, before.lower.reached)
      or interval.lower.reached < before.lower.reached)
    and (interval.upper.label is :open(_)
      or identical(interval.upper.reached, before.upper.reached)
      or interval.upper.reached > before.upper.reached)
}

proof fn all_admit(report: Report, parameters: [Parameter], derived: [Derived], values: [F64]) {
  require report.intervals.size == parameters.size + derived.size, values.size == parameters.size
  require every i, interval in report.intervals { allows(interval, i, derived, values) }
  claim admits(report, parameters, derived, values)
}

proof fn all_stand(
  report: Report,
  base: Report,
  parameters: [Parameter],
  derived: [Derived],
  fits: [Point],
) {
  require report.intervals.size == parameters.size + derived.size
  require base.parameters.size == parameters.size, have_parameters(fits, parameters.size)
  require identical(report.log_likelihood, base.log_likelihood),
    identical(report.parameters, base.parameters)
  require identical(report.required_drop, base.required_drop),
    identical(report.tolerance, base.tolerance)
  require every i, interval in report.intervals { stands(interval, i, base, derived, fits) }
  claim admits_good_fits(report, parameters, derived)
  claim every interval in report.intervals { is_centered(report, interval) }

  all_admit(report, parameters, derived, base.parameters)

  // Any other good fit on a curve is one of `fits`, which every interval allows.
  prove every fit in fits { admits(report, parameters, derived, fit.parameters) } by {
    all_admit(report, parameters, derived, fit.parameters)
  }
}
