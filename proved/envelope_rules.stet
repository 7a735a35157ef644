// What the stopping distance and the stopping time are, at each speed.

import ../measurement { Quantity }
import ../ramp { Ramp, above_ramp_covers_line }
import ../specs/curves {
  clears_curve_to, clears_curves, counts_from, longest_stop, measured, same_runs_same_curve,
  speed_before, stop_before, tolerance_never_lowers_a_curve,
}
import ../speedcap { Envelope, Measurement, MillimetresPerSecond }

// The stopping distance is the first whole millimetre that's on or above every payload's curve, and
// the stopping time is the first whole millisecond.
pub proof fn is_the_highest_curve(
  quantity: Quantity,
  envelope: Envelope,
  speed: MillimetresPerSecond,
) {
  claim if envelope.stopping(quantity, speed) is some(amount) {
    clears_curves(quantity, amount, envelope.measurements, envelope.tolerance, speed)
      and not clears_curves(quantity, amount - 1, envelope.measurements, envelope.tolerance, speed)
  }

  if envelope.stopping(quantity, speed) is some(amount) {
    prove every run in envelope.measurements {
      clears_curve_to(quantity, run, amount, envelope.measurements, envelope.tolerance, speed)
    } by {
      clears_one_stretch(quantity, envelope, run, speed)
    }

    ramp = envelope.highest_at(quantity, speed)
    ramp_is_needed(quantity, ramp, envelope.measurements, envelope.tolerance, speed)
  }
}

// From a speed where a payload was measured, the envelope is never below a stop that this payload
// made from up to the tolerance faster. A run counts as its own repeat, so it's never below a
// measured point either, at that speed or a higher one.
pub proof fn covers_every_repeat(
  envelope: Envelope,
  run: Measurement,
  repeat: Measurement,
  speed: MillimetresPerSecond,
) {
  require envelope.measurements.has(run), envelope.measurements.has(repeat)
  require repeat.payload == run.payload, repeat.speed <= run.speed + envelope.tolerance
  require run.speed <= speed

  claim if envelope.stopping_distance(speed) is some(distance) { distance >= repeat.distance }
  claim if envelope.stopping_time(speed) is some(time) {
    repeat.time is some(taken) and time >= taken
  }
}

// Between two neighbouring speeds of one payload, the envelope is never below the exact straight
// line, whatever was measured with other payloads.
pub proof fn covers_every_line(
  quantity: Quantity,
  envelope: Envelope,
  from: Measurement,
  to: Measurement,
  speed: MillimetresPerSecond,
) {
  require envelope.measurements.has(from), envelope.measurements.has(to)
  require from.payload == to.payload, from.speed < speed < to.speed
  require every run in envelope.measurements {
    not (run.payload == to.payload and from.speed < run.speed < to.speed)
  }

  claim if envelope.stopping(quantity, speed) is some(amount) {
    amount * (to.speed - from.speed)
      >= measured(quantity, from) * (to.speed - speed)
        + measured(quantity, to) * (speed - from.speed)
  }

  // The payload's curve has a stretch between the same speeds, and neither end of that is lower.
  clears_one_stretch(quantity, envelope, to, speed)
  rows = envelope.measurements
  prove speed_before(rows, to.payload, to.speed) == from.speed
}

// The same goes for the line from standing still to a payload's slowest run.
pub proof fn covers_the_first_line(
  envelope: Envelope,
  to: Measurement,
  speed: MillimetresPerSecond,
) {
  require envelope.measurements.has(to), speed < to.speed
  require every run in envelope.measurements { run.payload != to.payload or run.speed >= to.speed }

  claim if envelope.stopping_distance(speed) is some(distance) {
    distance * to.speed >= to.distance * speed
  }
}

// However slowly a payload is carried, its stopping time is no less than that of its slowest moving
// run, whatever was measured at rest.
pub proof fn brakes_take_time_to_bite(
  envelope: Envelope,
  slowest: Measurement,
  speed: MillimetresPerSecond,
) {
  require envelope.measurements.has(slowest)
  require every run in envelope.measurements {
    not (run.payload == slowest.payload and 0 < run.speed < slowest.speed)
  }

  claim if envelope.stopping_time(speed) is some(time) {
    slowest.time is some(taken) and time >= taken
  }
}

// Leaving out whole payloads, or narrowing the tolerance, never lengthens a stop.
pub proof fn is_never_higher(
  quantity: Quantity,
  part: Envelope,
  whole: Envelope,
  speed: MillimetresPerSecond,
) {
  require part.tolerance <= whole.tolerance
  require every run in part.measurements { whole.measurements.has(run) }
  require every run in part.measurements {
    every other in whole.measurements {
      other.payload != run.payload or part.measurements.has(other)
    }
  }

  claim if whole.stopping(quantity, speed) is some(long) {
    part.stopping(quantity, speed) is some(short) and short <= long
  }

  if whole.stopping(quantity, speed) is some(long) {
    // The longer stop clears the whole table's curves, and so the part's.
    is_the_highest_curve(quantity, whole, speed)
    is_the_highest_curve(quantity, part, speed)
    rows = part.measurements
    prove every run in rows {
      clears_curve_to(quantity, run, long, rows, part.tolerance, speed)
    } by {
      same_runs_same_curve(quantity, run, long, whole.measurements, rows, whole.tolerance, speed)

      // That was at the wider tolerance.
      tolerance_never_lowers_a_curve(
        quantity, run, long, rows, part.tolerance, whole.tolerance, speed,
      )
    }
  }
}

// The rest are lemmas for those rules.

// Where a curve rises, it's the ramp up to the longest stop that counts there. Where it's level,
// it's at a slower run's stop.
proof fn clears_one_stretch(
  quantity: Quantity,
  envelope: Envelope,
  run: Measurement,
  speed: MillimetresPerSecond,
) {
  require envelope.measurements.has(run)

  claim if envelope.stopping(quantity, speed) is some(amount) {
    clears_curve_to(quantity, run, amount, envelope.measurements, envelope.tolerance, speed)
  }

  rows = envelope.measurements
  from = speed_before(rows, run.payload, run.speed)
  low = stop_before(quantity, rows, envelope.tolerance, run.payload, run.speed)
  high = longest_stop(quantity, rows, run.payload, run.speed + envelope.tolerance)
  if envelope.stopping(quantity, speed) is some(amount)
      and from < speed < run.speed
      and not (quantity == :time and from == 0) {
    if low < high {
      found = rows.find_where(
        other => other.payload == run.payload
          and other.speed <= run.speed + envelope.tolerance
          and measured(quantity, other) == high
      )
      if found is some(row) {
        ramp = envelope.ramps_of(quantity)[row]
        above_ramp_covers_line(ramp, amount, speed)
      }
    } else {
      prove amount >= low
    }
  }
}

// A ramp is never above its payload's curve, so one unit less doesn't clear that.
proof fn ramp_is_needed(
  quantity: Quantity,
  ramp: Ramp,
  rows: [Measurement],
  tolerance: MillimetresPerSecond,
  speed: MillimetresPerSecond,
) {
  require rows.has(ramp.run), ramp.follows(quantity, rows, tolerance)

  claim not clears_curves(quantity, ramp.amount_at(speed) - 1, rows, tolerance, speed)

  // It's under the stretch that leads up to the speed where its run counts in full.
  to = counts_from(ramp.run, rows, tolerance)
  found = rows.first_where(run => run.payload == ramp.run.payload and run.speed == to)
  if found is some(run) and ramp.amount_at(speed) > 0 {
    low = stop_before(quantity, rows, tolerance, run.payload, run.speed)
    high = longest_stop(quantity, rows, run.payload, run.speed + tolerance)
    if speed < ramp.end_speed {
      mul_monotonic(ramp.start_amount, low, run.speed - speed)
      mul_monotonic(ramp.end_amount, high, speed - ramp.start_speed)
    }
  }
}
