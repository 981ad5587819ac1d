const unbounded = Range { low: -F64.infinity(), high: F64.infinity() }
const unit = Range { low: 0.0, high: 1.0 }

test "a scale is found whatever the parameter's units" {
  error = each(1e-9, 1.0, 1e12)
  mean = each(0.0, 5.0, -1e3)
  region = Region.around(
    [unbounded],
    Trial { values: [mean], score: 0.0 },
    x => -((x[0] - mean) / error).powi(2) / 2.0,
  )
  expect error / 2.01 < region.scales[0] < error * 2.01
}

test "a parameter that the score ignores has its own size for a scale" {
  region = Region.around([unbounded, unit], Trial { values: [-30.0, 0.0], score: 2.0 }, _ => 2.0)
  expect region.scales == [30.0, 1.0]
}

test "room is measured to the first bound on each side" {
  region = Region { ranges: [unit, unit, unbounded], scales: [1.0, 1.0, 1.0] }
  expect region.room([0.5, 0.25, 0.0], [0.125, -0.125, 9.0]) == (2.0, 4.0)
  expect region.room([0.0, 1.0, 0.0], [0.0, 0.0, 1.0]) == (F64.infinity(), F64.infinity())
}

test "a search keeps its best trial, and never one without a score" {
  var search = Search {
    region: Region { ranges: [unit], scales: [1.0] },
    best: Trial { values: [0.0], score: 0.0 },
  }

  expect search.try_at([7.0], x => x[0]) == 1.0
  expect search.try_at([0.5], x => x[0]) == 0.5
  expect search.try_at([0.2], _ => F64.nan()) == -F64.infinity()
  expect search.best == Trial { values: [1.0], score: 1.0 }
}
