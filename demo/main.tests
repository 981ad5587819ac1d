import system { FakeStdout }

test "the demo finds the slope, and leaves the top speed open" {
  var stdout = FakeStdout.new()
  code = with Console = edit stdout { main() }
  expect code == 0
  lines = stdout.out.utf8_lossy().lines().map(line => line.words().list().join(" "))
  expect lines[1] == "top_speed 36.31 lower 14.3 crossing half_dose down"
  expect lines[2] == "upper none open at 87760000 (out of reach) half_dose up"
  expect lines[7] == "initial_slope 1.063 lower 0.9404 crossing half_dose up, top_speed up"
}
