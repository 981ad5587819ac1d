// What the caller says about a model's parameters, and the values that this allows.

pub data Parameter {
  name: Text,
  // Its value in the fit that the search starts from.
  start: F64,
  lower: F64 = -F64.infinity(),
  upper: F64 = F64.infinity(),
  // A fixed parameter keeps its start in every call of the model.
  is_fixed: Bool = false,
}

// This is false if the start or either bound is NaN.
internal fn Parameter.has_valid_start(self) -> Bool {
  @start.is_finite() and @lower <= @start <= @upper
}

// Returns true if each value is within its parameter's bounds, and each fixed one is at its start.
pub fn are_allowed(parameters: [Parameter], values: [F64]) -> Bool {
  values.size == parameters.size and every i, parameter in parameters {
    parameter.lower <= values[i] <= parameter.upper
      and (not parameter.is_fixed or values[i] == parameter.start)
  }
}

// The values that a parameter may take. They're all the same if it can't move.
pub data Range { low: F64, high: F64 }

fn Parameter.range(self) -> Range {
  if @is_fixed { Range { low: @start, high: @start } } else { Range { low: @lower, high: @upper } }
}

pub spec fn are_ranges_of(parameters: [Parameter], ranges: [Range]) -> Bool {
  ranges.size == parameters.size and every i, parameter in parameters {
    identical(ranges[i].low, if parameter.is_fixed { parameter.start } else { parameter.lower })
      and identical(
        ranges[i].high,
        if parameter.is_fixed { parameter.start } else { parameter.upper },
      )
  }
}

pub fn ranges_of(parameters: [Parameter]) -> List<Range> {
  claim are_ranges_of(parameters, result)

  parameters.map(parameter => parameter.range())
}

pub fn starts_of(parameters: [Parameter]) -> List<F64> {
  parameters.map(parameter => parameter.start)
}

pub fn Range.is_free(self) -> Bool { @low < @high }

pub spec fn free_count(ranges: [Range]) -> Int { ranges.count(range => range.is_free()) }

// Returns the nearest value in the range.
pub fn Range.confine(self, value: F64) -> F64 {
  if @is_free() { value.clamp(@low, @high) } else { @low }
}

// Returns the nearest values that are in their ranges, or none if one of them has overflowed.
pub fn confine(ranges: [Range], values: [F64]) -> List<F64>? {
  require values.size == ranges.size
  claim if result is some(confined) { confined.size == ranges.size }

  confined = List.filled_by(ranges.size, i => ranges[i].confine(values[i]))
  if confined.all(value => value.is_finite()) { confined } else { none }
}

// Whatever values a search comes up with, confining them moves no fixed parameter and breaks no
// bound.
pub proof fn confining_is_safe(parameters: [Parameter], values: [F64]) {
  require values.size == parameters.size,
    every parameter in parameters { parameter.has_valid_start() }

  claim if confine(ranges_of(parameters), values) returns some(confined) {
    are_allowed(parameters, confined)
  }
}
