// What the envelope should be, in terms of a table's rows alone. Only claims use this file, and it
// calls none of the package's code, so that one slip can't change both.

import ../measurement { Measurement, Quantity }
import ./tables { is_first_on_a_tie }

// Whether a distance or a time is on or above every payload's curve at some speed. A curve is made
// of straight lines through a point at each measured speed. That point is the longest stop from
// that speed plus the tolerance, or from any lower speed. Below the slowest speed above 0, distance
// rises from standing still, and time is level.
pub spec fn clears_curves(
  quantity: Quantity,
  amount: Int,
  rows: [Measurement],
  tolerance: Int,
  speed: Int,
) -> Bool {
  amount >= 0 and every run in rows {
    clears_curve_to(quantity, run, amount, rows, tolerance, speed)
  }
}

// The same for the stretch of a curve that leads up to a run's speed, and for its point there.
pub spec fn clears_curve_to(
  quantity: Quantity,
  run: Measurement,
  amount: Int,
  rows: [Measurement],
  tolerance: Int,
  speed: Int,
) -> Bool {
  high = longest_stop(quantity, rows, run.payload, run.speed + tolerance)
  from = speed_before(rows, run.payload, run.speed)
  if speed >= run.speed or (quantity == :time and from == 0) { return amount >= high }

  low = stop_before(quantity, rows, tolerance, run.payload, run.speed)
  speed <= from or amount * (run.speed - from) >= low * (run.speed - speed) + high * (speed - from)
}

// Whether a run is the one to name for a blocked speed.
pub spec fn is_blocking(
  quantity: Quantity,
  run: Measurement,
  rows: [Measurement],
  tolerance: Int,
  speed: Int,
) -> Bool {
  rows.has(run) and every other in rows {
    not is_named_before(quantity, other, run, rows, tolerance, speed)
  }
}

// The higher line is named, before rounding.
pub spec fn is_named_before(
  quantity: Quantity,
  run: Measurement,
  other: Measurement,
  rows: [Measurement],
  tolerance: Int,
  speed: Int,
) -> Bool {
  ours = line_height(quantity, run, rows, tolerance, speed)
  theirs = line_height(quantity, other, rows, tolerance, speed)
  lead = ours.numerator * theirs.denominator - theirs.numerator * ours.denominator
  lead > 0 or (lead == 0 and is_first_on_a_tie(run, other))
}

// An exact number of millimetres or milliseconds.
pub spec data Height { numerator: Int, denominator: Int }

// A run's line is level from the speed that it counts from, and 0 up to its payload's next slower
// one. In between it rises from the curve's point there, or is level if that's above its own stop.
// A line of time that counts from the slowest speed above 0, or from 0, is level all the way down.
pub spec fn line_height(
  quantity: Quantity,
  run: Measurement,
  rows: [Measurement],
  tolerance: Int,
  speed: Int,
) -> Height {
  to = counts_from(run, rows, tolerance)
  from = speed_before(rows, run.payload, to)
  if speed >= to or (quantity == :time and from == 0) {
    return Height { numerator: measured(quantity, run), denominator: 1 }
  }

  if speed <= from { return Height { numerator: 0, denominator: 1 } }

  low = min(stop_before(quantity, rows, tolerance, run.payload, to), measured(quantity, run))
  Height {
    numerator: low * (to - speed) + measured(quantity, run) * (speed - from),
    denominator: to - from,
  }
}

// The slowest speed that was measured with a run's payload, and is no more than the tolerance below
// its own.
pub spec fn counts_from(run: Measurement, rows: [Measurement], tolerance: Int) -> Int {
  claim 0 <= result <= run.speed
  claim every other in rows {
    if other.payload == run.payload and other.speed >= run.speed - tolerance {
      result <= other.speed
    }
  }

  claim result == run.speed or any other in rows {
    other.payload == run.payload and other.speed >= run.speed - tolerance and other.speed == result
  }

  other = rows.last() else return run.speed
  earlier = counts_from(run, rows[..rows.size - 1], tolerance)
  if other.payload == run.payload and other.speed >= run.speed - tolerance {
    min(earlier, other.speed)
  } else {
    earlier
  }
}

// A curve's point at the next slower speed that was measured with its payload. If there's none, the
// curve starts from standing still, at 0.
pub spec fn stop_before(
  quantity: Quantity,
  rows: [Measurement],
  tolerance: Int,
  payload: Int,
  speed: Int,
) -> Int {
  if every run in rows { run.payload != payload or run.speed >= speed } { return 0 }
  longest_stop(quantity, rows, payload, speed_before(rows, payload, speed) + tolerance)
}

// The next slower speed that was measured with a payload, or 0.
pub spec fn speed_before(rows: [Measurement], payload: Int, speed: Int) -> Int {
  claim result >= 0
  claim every run in rows {
    if run.payload == payload and run.speed < speed { run.speed <= result }
  }

  claim result == 0 or any run in rows {
    run.payload == payload and run.speed < speed and run.speed == result
  }

  run = rows.last() else return 0
  earlier = speed_before(rows[..rows.size - 1], payload, speed)
  if run.payload == payload and run.speed < speed { max(earlier, run.speed) } else { earlier }
}

// The longest stop that was measured with a payload at this speed or a lower one, or 0.
pub spec fn longest_stop(quantity: Quantity, rows: [Measurement], payload: Int, speed: Int) -> Int {
  claim result >= 0
  claim every run in rows {
    if run.payload == payload and run.speed <= speed { measured(quantity, run) <= result }
  }

  claim result == 0 or any run in rows {
    run.payload == payload and run.speed <= speed and measured(quantity, run) == result
  }

  run = rows.last() else return 0
  earlier = longest_stop(quantity, rows[..rows.size - 1], payload, speed)
  if run.payload == payload and run.speed <= speed {
    max(earlier, measured(quantity, run))
  } else {
    earlier
  }
}

// A stop is long in distance or in time. No claim draws the times of a table that lacks one.
pub spec fn measured(quantity: Quantity, run: Measurement) -> Int {
  if quantity == :distance { run.distance } else { run.time else 0 }
}

// A payload's curve depends only on which runs were measured with it.
pub proof fn same_runs_same_curve(
  quantity: Quantity,
  run: Measurement,
  amount: Int,
  a: [Measurement],
  b: [Measurement],
  tolerance: Int,
  speed: Int,
) {
  require every other in a { other.payload != run.payload or b.has(other) }
  require every other in b { other.payload != run.payload or a.has(other) }

  claim clears_curve_to(quantity, run, amount, a, tolerance, speed)
    == clears_curve_to(quantity, run, amount, b, tolerance, speed)

  from = speed_before(a, run.payload, run.speed)
  prove from == speed_before(b, run.payload, run.speed)
}

// A wider tolerance keeps each point at its speed, and only adds to the stops that count there.
pub proof fn tolerance_never_lowers_a_curve(
  quantity: Quantity,
  run: Measurement,
  amount: Int,
  rows: [Measurement],
  narrow: Int,
  wide: Int,
  speed: Int,
) {
  require narrow <= wide, clears_curve_to(quantity, run, amount, rows, wide, speed)

  claim clears_curve_to(quantity, run, amount, rows, narrow, speed)
}
