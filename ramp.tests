import ./helpers { run }

test "a ramp rounds up between its ends, and is level after them" {
  ramp = Ramp.up_to(run(103, 20), [run(100, 10)], tolerance: 0)
  expect [100, 101, 102, 103, 104].map(speed => ramp.distance_at(speed)) == [0, 14, 17, 20, 20]
}

test "the slowest measurement's ramp starts from standing still" {
  ramp = Ramp.up_to(run(500, 100), [run(500, 100), run(900, 300)], tolerance: 0)
  expect [0, 1, 5, 6, 250].map(speed => ramp.distance_at(speed)) == [0, 1, 1, 2, 50]
}

test "a ramp starts from the longest of its own payload's slower runs" {
  measured = run(1000, 600)
  others = [run(500, 180), run(750, 200, payload: 80), run(400, 200), run(1000, 590)]
  expect Ramp.up_to(measured, others, tolerance: 0)
    == Ramp { start_speed: 500, start_distance: 200, end_speed: 1000, run: measured }
}

test "a ramp ends at the slowest speed within the tolerance, and starts on the curve" {
  measured = run(1000, 600)
  others = [run(995, 400), run(990, 410), run(980, 300), run(500, 160), measured]
  expect Ramp.up_to(measured, others, tolerance: 10)
    == Ramp { start_speed: 980, start_distance: 410, end_speed: 990, run: measured }
}

test "a lucky short stop has a level ramp" {
  measured = run(1000, 150)
  expect Ramp.up_to(measured, [run(500, 200)], tolerance: 0)
    == Ramp { start_speed: 500, start_distance: 150, end_speed: 1000, run: measured }
}

test "the largest values don't overflow" {
  ramp = Ramp.up_to(run(1_000_000_000, 1_000_000_000), [], tolerance: 0)
  expect ramp.distance_at(999_999_999) == 999_999_999
}
