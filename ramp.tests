import ./helpers { run }

test "a ramp rounds up between its ends, and is level after them" {
  ramp = Ramp.up_to(run(103, 20), [run(100, 10)])
  expect [100, 101, 102, 103, 104].map(speed => ramp.distance_at(speed)) == [0, 14, 17, 20, 20]
}

test "the slowest measurement's ramp starts from standing still" {
  ramp = Ramp.up_to(run(500, 100), [run(500, 100), run(900, 300)])
  expect [0, 1, 5, 6, 250].map(speed => ramp.distance_at(speed)) == [0, 1, 1, 2, 50]
}

test "a ramp starts from the longest of its own payload's slower runs" {
  measured = run(1000, 600)
  others = [run(500, 180), run(750, 200, payload: 80), run(400, 200), run(1000, 590)]
  expect Ramp.up_to(measured, others)
    == Ramp { start_speed: 500, start_distance: 200, run: measured }
}

test "a lucky short stop has a level ramp" {
  measured = run(1000, 150)
  expect Ramp.up_to(measured, [run(500, 200)])
    == Ramp { start_speed: 500, start_distance: 150, run: measured }
}

test "the largest values don't overflow" {
  ramp = Ramp.up_to(run(1_000_000_000, 1_000_000_000), [])
  expect ramp.distance_at(999_999_999) == 999_999_999
}
