const ranges: List<Range> = [
  Parameter { name: "free", start: 1.0 }.range(),
  Parameter { name: "bounded", start: 1.0, lower: 0.0, upper: 2.0 }.range(),
  Parameter { name: "fixed", start: 1.0, is_fixed: true }.range(),
]

test "values are brought inside their bounds, and a fixed one is put back" {
  expect confine(ranges, [-9.0, -9.0, -9.0]) == [-9.0, 0.0, 1.0]
  expect confine(ranges, [9.0, 9.0, F64.nan()]) == [9.0, 2.0, 1.0]
  expect confine(ranges, [0.5, 0.5, 1.0]) == [0.5, 0.5, 1.0]
}

test "a value that has overflowed is refused" {
  expect confine(ranges, [each(F64.infinity(), F64.nan()), 1.0, 1.0]) is none
}

test "a start has to be finite and within its bounds" {
  expect Parameter { name: "a", start: 0.0, lower: 0.0, upper: 0.0 }.has_valid_start()
  expect not Parameter {
    name: "a",
    start: each(-1.0, F64.nan(), F64.infinity()),
    lower: 0.0,
  }.has_valid_start()

  expect not Parameter { name: "a", start: 0.0, upper: each(-1.0, F64.nan()) }.has_valid_start()
}
