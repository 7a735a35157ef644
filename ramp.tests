import ./tests/support/helpers { run, timed }

fn ramp_to(
  quantity: Quantity,
  last: Measurement,
  others: [Measurement],
  tolerance: MillimetresPerSecond,
) -> Ramp {
  ramps_for(quantity, others + [last], tolerance)[others.size]
}

test "a ramp rounds up between its ends, and is level after them" {
  ramp = ramp_to(:distance, run(103, 20), [run(100, 10)], tolerance: 0)
  expect [100, 101, 102, 103, 104].map(speed => ramp.amount_at(speed)) == [0, 14, 17, 20, 20]
}

test "the slowest measurement's ramp starts from standing still" {
  ramp = ramp_to(:distance, run(500, 100), [run(500, 100), run(900, 300)], tolerance: 0)
  expect [0, 1, 5, 6, 250].map(speed => ramp.amount_at(speed)) == [0, 1, 1, 2, 50]
}

test "a ramp starts from the longest of its own payload's slower runs" {
  measured = run(1000, 600)
  others = [run(500, 180), run(750, 200, payload: 80), run(400, 200), run(1000, 590)]
  expect ramp_to(:distance, measured, others, tolerance: 0)
    == Ramp { start_speed: 500, start_amount: 200, end_speed: 1000, end_amount: 600, run: measured }
}

test "a ramp ends at the slowest speed within the tolerance, and starts on the curve" {
  measured = run(1000, 600)
  others = [run(995, 400), run(990, 410), run(980, 300), run(500, 160), measured]
  expect ramp_to(:distance, measured, others, tolerance: 10)
    == Ramp { start_speed: 980, start_amount: 410, end_speed: 990, end_amount: 600, run: measured }
}

test "a lucky short stop has a level ramp" {
  measured = run(1000, 150)
  expect ramp_to(:distance, measured, [run(500, 200)], tolerance: 0)
    == Ramp { start_speed: 500, start_amount: 150, end_speed: 1000, end_amount: 150, run: measured }
}

test "a ramp of time starts from the longest time, which needn't be the longest stop" {
  others = [timed(500, 200, 300), timed(400, 100, 400)]
  ramp = ramp_to(:time, timed(1000, 600, 900), others, tolerance: 0)
  expect [500, 501, 750, 1000].map(speed => ramp.amount_at(speed)) == [0, 401, 650, 900]
}

test "a ramp of time that's full by the slowest speed above 0 is level all the way down" {
  others =
    each([timed(500, 150, 400), timed(900, 400, 800)], [timed(0, 0, 0), timed(500, 150, 400)])
  ramp = ramp_to(:time, timed(510, 160, 520), others, tolerance: 10)
  expect [0, 1, 500, 510].map(speed => ramp.amount_at(speed)) == [520, 520, 520, 520]
}

test "the largest values don't overflow" {
  ramp = ramp_to(:distance, run(1_000_000_000, 1_000_000_000), [], tolerance: 0)
  expect ramp.amount_at(999_999_999) == 999_999_999
}
