// What the envelope should be, in terms of a table's rows alone. Only claims use this file, and it
// calls none of the package's code, so that one slip can't change both.

import ./measurement { Measurement }

// Whether a distance is on or above every payload's curve at some speed. A curve is made of
// straight lines, from standing still through the longest stop so far at each measured speed.
pub spec fn clears_curves(distance: Int, rows: [Measurement], speed: Int) -> Bool {
  distance >= 0 and every run in rows { clears_curve_to(run, distance, rows, speed) }
}

// The same for the stretch of a curve that leads up to a run, and for that run's own stop.
pub spec fn clears_curve_to(
  run: Measurement,
  distance: Int,
  rows: [Measurement],
  speed: Int,
) -> Bool {
  if speed >= run.speed { return distance >= run.distance }

  from = speed_before(rows, run.payload, run.speed)
  low = longest_stop(rows, run.payload, from)
  high = longest_stop(rows, run.payload, run.speed)
  speed <= from
    or distance * (run.speed - from) >= low * (run.speed - speed) + high * (speed - from)
}

// The next slower speed that was measured with a payload, or 0.
pub spec fn speed_before(rows: [Measurement], payload: Int, speed: Int) -> Int {
  claim result >= 0
  claim every run in rows {
    if run.payload == payload and run.speed < speed { run.speed <= result }
  }

  claim result == 0 or any run in rows {
    run.payload == payload and run.speed < speed and run.speed == result
  }

  run = rows.last() else return 0
  earlier = speed_before(rows[..rows.size - 1], payload, speed)
  if run.payload == payload and run.speed < speed { max(earlier, run.speed) } else { earlier }
}

// The longest stop that was measured with a payload at this speed or a lower one, or 0.
pub spec fn longest_stop(rows: [Measurement], payload: Int, speed: Int) -> Int {
  claim result >= 0
  claim every run in rows {
    if run.payload == payload and run.speed <= speed { run.distance <= result }
  }

  claim result == 0 or any run in rows {
    run.payload == payload and run.speed <= speed and run.distance == result
  }

  run = rows.last() else return 0
  earlier = longest_stop(rows[..rows.size - 1], payload, speed)
  if run.payload == payload and run.speed <= speed { max(earlier, run.distance) } else { earlier }
}
