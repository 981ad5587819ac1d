expect [0.0, 1.5, -12.3456, 99_999.0, 1.23456e-200].map(x => rounded(x, 4))
  == [0.0, 1.5, -12.35, 100_000.0, 1.235e-200]

test "a narrow interval gets the digits that it needs" {
  (lower, upper) =
    (End { label: :crossing, reached: 2026.12341 }, End { label: :crossing, reached: 2026.12562 })
  digits = digits_for(Interval { name: "year", estimate: 2026.124, lower, upper, curve: [] }, lower)
  expect cells(lower, digits)[0] == "2026.12341"
}

expect cells(End { label: :open(:no_score), reached: 2.0 }, 4)
  == ["none", "open at 2 (no score)", ""]
