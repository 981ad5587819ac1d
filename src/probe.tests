import ./parameters { Range }

// Its gradient at the origin is (3, -1), and its bends are 4 and 2, with 1 across.
fn bowl(x: [F64]) -> F64 {
  3.0 * x[0] - x[1] - 2.0 * x[0] * x[0] - x[1] * x[1] - x[0] * x[1]
}

fn search_from_origin(low: F64, high: F64) -> Search {
  Search {
    region: Region { ranges: [Range { low, high }, Range { low, high }], scales: [1.0, 1.0] },
    best: Trial { values: [0.0, 0.0], score: 0.0 },
  }
}

test "a quadratic is measured exactly, from any first step, and from one side at a bound" {
  var search = search_from_origin(each(-9.0, 0.0), 9.0)
  center = copy search.best
  a = measure(edit search, center, [each(1e-12, -0.01, 1e6), 0.0], bowl) else panic("no probe")
  b = measure(edit search, center, [0.0, 1.0], bowl) else panic("no probe")
  across = cross_bend(edit search, center, a, b, bowl) else panic("no bend")

  expect 1e-5 < a.bend() < 1e-3
  expect (a.slope() / a.step[0]).is_near(3.0, 1e-9) and (b.slope() / b.step[1]).is_near(-1.0, 1e-9)
  expect (a.bend() / a.step[0].powi(2)).is_near(4.0, 1e-9)
  expect (across / a.step[0] / b.step[1]).is_near(1.0, 1e-9)
}

test "a side that has no score is left alone" {
  var search = search_from_origin(-9.0, 9.0)
  center = copy search.best
  probe =
    measure(edit search, center, [1.0, 0.0], x => if x[0] > 0.0 { F64.nan() } else { bowl(x) })
  expect probe is some(found) and (found.slope() / found.step[0]).is_near(3.0, 1e-9)
  expect measure(edit search, center, [1.0, 0.0], _ => F64.nan()) is none
}

test "a step along a flat direction stops growing" {
  var search = search_from_origin(-F64.infinity(), F64.infinity())
  center = copy search.best
  expect measure(edit search, center, [0.125, 0.0], _ => 0.0)?.step == [1.0, 0.0]
}
