// What the envelope should be, in terms of a table's rows alone. Only claims use this file, and it
// calls none of the package's code, so that one slip can't change both.

import ./measurement { Measurement }

// Whether a distance is on or above every payload's curve at some speed. A curve is made of
// straight lines, from standing still through the longest stop so far at each measured speed.
pub spec fn clears_curves(distance: Int, rows: [Measurement], speed: Int) -> Bool {
  distance >= 0 and every run in rows { clears_curve_to(run, distance, rows, speed) }
}

// The same for the stretch of a curve that leads up to a run, and for that run's own stop.
pub spec fn clears_curve_to(
  run: Measurement,
  distance: Int,
  rows: [Measurement],
  speed: Int,
) -> Bool {
  if speed >= run.speed { return distance >= run.distance }

  from = speed_before(rows, run.payload, run.speed)
  low = longest_stop(rows, run.payload, from)
  high = longest_stop(rows, run.payload, run.speed)
  speed <= from
    or distance * (run.speed - from) >= low * (run.speed - speed) + high * (speed - from)
}

// Whether a run is the one to name for a blocked speed.
pub spec fn is_blocking(run: Measurement, rows: [Measurement], speed: Int) -> Bool {
  rows.has(run) and every other in rows { not is_named_before(other, run, rows, speed) }
}

// The higher line is named, before rounding. A tie goes to the slower run, and then the larger
// payload.
pub spec fn is_named_before(
  run: Measurement,
  other: Measurement,
  rows: [Measurement],
  speed: Int,
) -> Bool {
  ours = line_height(run, rows, speed)
  theirs = line_height(other, rows, speed)
  lead = ours.numerator * theirs.denominator - theirs.numerator * ours.denominator
  wins_tie = run.speed < other.speed or (run.speed == other.speed and run.payload > other.payload)
  lead > 0 or (lead == 0 and wins_tie)
}

// An exact number of millimetres.
pub spec data Height { numerator: Int, denominator: Int }

// A run's line is 0 up to its payload's next slower speed, and level from its own speed on. In
// between it rises from the longest slower stop, or is level if that's longer than its own.
pub spec fn line_height(run: Measurement, rows: [Measurement], speed: Int) -> Height {
  from = speed_before(rows, run.payload, run.speed)
  if speed >= run.speed { return Height { numerator: run.distance, denominator: 1 } }
  if speed <= from { return Height { numerator: 0, denominator: 1 } }

  low = min(longest_stop(rows, run.payload, run.speed - 1), run.distance)
  Height {
    numerator: low * (run.speed - speed) + run.distance * (speed - from),
    denominator: run.speed - from,
  }
}

// The next slower speed that was measured with a payload, or 0.
pub spec fn speed_before(rows: [Measurement], payload: Int, speed: Int) -> Int {
  claim result >= 0
  claim every run in rows {
    if run.payload == payload and run.speed < speed { run.speed <= result }
  }

  claim result == 0 or any run in rows {
    run.payload == payload and run.speed < speed and run.speed == result
  }

  run = rows.last() else return 0
  earlier = speed_before(rows[..rows.size - 1], payload, speed)
  if run.payload == payload and run.speed < speed { max(earlier, run.speed) } else { earlier }
}

// The longest stop that was measured with a payload at this speed or a lower one, or 0.
pub spec fn longest_stop(rows: [Measurement], payload: Int, speed: Int) -> Int {
  claim result >= 0
  claim every run in rows {
    if run.payload == payload and run.speed <= speed { run.distance <= result }
  }

  claim result == 0 or any run in rows {
    run.payload == payload and run.speed <= speed and run.distance == result
  }

  run = rows.last() else return 0
  earlier = longest_stop(rows[..rows.size - 1], payload, speed)
  if run.payload == payload and run.speed <= speed { max(earlier, run.distance) } else { earlier }
}

// A payload's curve depends only on which runs were measured with it.
pub proof fn same_runs_same_curve(
  run: Measurement,
  distance: Int,
  a: [Measurement],
  b: [Measurement],
  speed: Int,
) {
  require every other in a { other.payload != run.payload or b.has(other) }
  require every other in b { other.payload != run.payload or a.has(other) }

  claim clears_curve_to(run, distance, a, speed) == clears_curve_to(run, distance, b, speed)

  from = speed_before(a, run.payload, run.speed)
  prove from == speed_before(b, run.payload, run.speed)
}
