// The package's rules, stated with only its public calls and the rows that were loaded. This file
// is only here for its proofs, and the package's users can't import it.

must be proved

import ./envelope { highest_is_blocking }
import ./measurement { Quantity }
import ./ramp { Ramp, above_ramp_covers_line }
import ./specs/curves {
  clears_curve_to, clears_curves, counts_from, is_blocking, longest_stop, measured,
  same_runs_same_curve, speed_before, stop_before, tolerance_never_lowers_a_curve,
}
import ./specs/tables { is_first_untimed, is_last, reaches }
import ./speedcap {
  BlockingRows, Conditions, Envelope, Measurement, MillimetresPerSecond, fastest_allowed,
  persons_travel, slower_passes_too,
}

// The stopping distance is the first whole millimetre that's on or above every payload's curve, and
// the stopping time is the first whole millisecond.
pub proof fn is_the_highest_curve(
  quantity: Quantity,
  envelope: Envelope,
  speed: MillimetresPerSecond,
) {
  claim if envelope.stopping(quantity, speed) is some(amount) {
    clears_curves(quantity, amount, envelope.measurements, envelope.tolerance, speed)
      and not clears_curves(quantity, amount - 1, envelope.measurements, envelope.tolerance, speed)
  }

  if envelope.stopping(quantity, speed) is some(amount) {
    prove every run in envelope.measurements {
      clears_curve_to(quantity, run, amount, envelope.measurements, envelope.tolerance, speed)
    } by {
      clears_one_stretch(quantity, envelope, run, speed)
    }

    ramp = envelope.highest_at(quantity, speed)
    ramp_is_needed(quantity, ramp, envelope.measurements, envelope.tolerance, speed)
  }
}

// Where a curve rises, it's the ramp up to the longest stop that counts there. Where it's level,
// it's at a slower run's stop.
proof fn clears_one_stretch(
  quantity: Quantity,
  envelope: Envelope,
  run: Measurement,
  speed: MillimetresPerSecond,
) {
  require envelope.measurements.has(run)

  claim if envelope.stopping(quantity, speed) is some(amount) {
    clears_curve_to(quantity, run, amount, envelope.measurements, envelope.tolerance, speed)
  }

  rows = envelope.measurements
  from = speed_before(rows, run.payload, run.speed)
  low = stop_before(quantity, rows, envelope.tolerance, run.payload, run.speed)
  high = longest_stop(quantity, rows, run.payload, run.speed + envelope.tolerance)
  if envelope.stopping(quantity, speed) is some(amount)
      and from < speed < run.speed
      and not (quantity == :time and from == 0) {
    if low < high {
      found = rows.find_where(
        other => other.payload == run.payload
          and other.speed <= run.speed + envelope.tolerance
          and measured(quantity, other) == high
      )
      if found is some(row) {
        ramp = envelope.ramps_of(quantity)[row]
        above_ramp_covers_line(ramp, amount, speed)
      }
    } else {
      prove amount >= low
    }
  }
}

// A ramp is never above its payload's curve, so one unit less doesn't clear that.
proof fn ramp_is_needed(
  quantity: Quantity,
  ramp: Ramp,
  rows: [Measurement],
  tolerance: MillimetresPerSecond,
  speed: MillimetresPerSecond,
) {
  require rows.has(ramp.run), ramp.follows(quantity, rows, tolerance)

  claim not clears_curves(quantity, ramp.amount_at(speed) - 1, rows, tolerance, speed)

  // It's under the stretch that leads up to the speed where its run counts in full.
  to = counts_from(ramp.run, rows, tolerance)
  found = rows.first_where(run => run.payload == ramp.run.payload and run.speed == to)
  if found is some(run) and ramp.amount_at(speed) > 0 {
    low = stop_before(quantity, rows, tolerance, run.payload, run.speed)
    high = longest_stop(quantity, rows, run.payload, run.speed + tolerance)
    if speed < ramp.end_speed {
      mul_monotonic(ramp.start_amount, low, run.speed - speed)
      mul_monotonic(ramp.end_amount, high, speed - ramp.start_speed)
    }
  }
}

// Leaving out whole payloads, or narrowing the tolerance, never lengthens a stop.
pub proof fn is_never_higher(
  quantity: Quantity,
  part: Envelope,
  whole: Envelope,
  speed: MillimetresPerSecond,
) {
  require part.tolerance <= whole.tolerance
  require every run in part.measurements { whole.measurements.has(run) }
  require every run in part.measurements {
    every other in whole.measurements {
      other.payload != run.payload or part.measurements.has(other)
    }
  }

  claim if whole.stopping(quantity, speed) is some(long) {
    part.stopping(quantity, speed) is some(short) and short <= long
  }

  if whole.stopping(quantity, speed) is some(long) {
    // The longer stop clears the whole table's curves, and so the part's.
    is_the_highest_curve(quantity, whole, speed)
    is_the_highest_curve(quantity, part, speed)
    rows = part.measurements
    prove every run in rows {
      clears_curve_to(quantity, run, long, rows, part.tolerance, speed)
    } by {
      same_runs_same_curve(quantity, run, long, whole.measurements, rows, whole.tolerance, speed)

      // That was at the wider tolerance.
      tolerance_never_lowers_a_curve(
        quantity, run, long, rows, part.tolerance, whole.tolerance, speed,
      )
    }
  }
}

// The envelope is never below a measured point, at its speed or any higher one.
pub proof fn covers_every_run(envelope: Envelope, run: Measurement, speed: MillimetresPerSecond) {
  require envelope.measurements.has(run), run.speed <= speed

  claim if envelope.stopping_distance(speed) is some(distance) { distance >= run.distance }
  claim if envelope.stopping_time(speed) is some(time) { run.time is some(taken) and time >= taken }
}

// From a speed where a payload was measured, the envelope is never below a stop that this payload
// made from up to the tolerance faster.
pub proof fn covers_every_repeat(
  envelope: Envelope,
  run: Measurement,
  repeat: Measurement,
  speed: MillimetresPerSecond,
) {
  require envelope.measurements.has(run), envelope.measurements.has(repeat)
  require repeat.payload == run.payload, repeat.speed <= run.speed + envelope.tolerance
  require run.speed <= speed

  claim if envelope.stopping_distance(speed) is some(distance) { distance >= repeat.distance }
  claim if envelope.stopping_time(speed) is some(time) {
    repeat.time is some(taken) and time >= taken
  }
}

// Between two neighbouring speeds of one payload, the envelope is never below the exact straight
// line, whatever was measured with other payloads.
pub proof fn covers_every_line(
  quantity: Quantity,
  envelope: Envelope,
  from: Measurement,
  to: Measurement,
  speed: MillimetresPerSecond,
) {
  require envelope.measurements.has(from), envelope.measurements.has(to)
  require from.payload == to.payload, from.speed < speed < to.speed
  require every run in envelope.measurements {
    not (run.payload == to.payload and from.speed < run.speed < to.speed)
  }

  claim if envelope.stopping(quantity, speed) is some(amount) {
    amount * (to.speed - from.speed)
      >= measured(quantity, from) * (to.speed - speed)
        + measured(quantity, to) * (speed - from.speed)
  }

  // The payload's curve has a stretch between the same speeds, and neither end of that is lower.
  clears_one_stretch(quantity, envelope, to, speed)
  rows = envelope.measurements
  prove speed_before(rows, to.payload, to.speed) == from.speed
}

// The same goes for the line from standing still to a payload's slowest run.
pub proof fn covers_the_first_line(
  envelope: Envelope,
  to: Measurement,
  speed: MillimetresPerSecond,
) {
  require envelope.measurements.has(to), speed < to.speed
  require every run in envelope.measurements { run.payload != to.payload or run.speed >= to.speed }

  claim if envelope.stopping_distance(speed) is some(distance) {
    distance * to.speed >= to.distance * speed
  }
}

// However slowly a payload is carried, its stopping time is no less than that of its slowest moving
// run, whatever was measured at rest.
pub proof fn brakes_take_time_to_bite(
  envelope: Envelope,
  slowest: Measurement,
  speed: MillimetresPerSecond,
) {
  require envelope.measurements.has(slowest)
  require every run in envelope.measurements {
    not (run.payload == slowest.payload and 0 < run.speed < slowest.speed)
  }

  claim if envelope.stopping_time(speed) is some(time) {
    slowest.time is some(taken) and time >= taken
  }
}

// At a granted cap and at every speed below it, the reaction distance, the stopping distance and
// the person's travel together never exceed the separation minus the margin. Both sides are in
// micrometres.
pub proof fn stops_in_time(
  envelope: Envelope,
  conditions: Conditions,
  speed: MillimetresPerSecond,
) {
  claim if fastest_allowed(envelope, conditions) is :granted(cap) and speed <= cap.speed() {
    envelope.stopping_distance(speed) is some(distance)
      and speed * conditions.reaction_ms + 1000 * distance
        <= 1000 * (conditions.separation - conditions.margin)
      and if conditions.approach_speed > 0 {
        envelope.stopping_time(speed) is some(time)
          and speed * conditions.reaction_ms
              + 1000 * distance
              + conditions.approach_speed * (conditions.reaction_ms + time)
            <= 1000 * (conditions.separation - conditions.margin)
      }
  }

  if fastest_allowed(envelope, conditions) is :granted(cap) {
    slower_passes_too(envelope, conditions, speed, cap.speed())
  }
}

// A speed is allowed just when the rows support it: every payload was measured that fast, the
// person's travel is known, and the whole millimetres that are left after that and after reacting
// clear every payload's curve.
pub proof fn allows_what_the_rows_support(
  envelope: Envelope,
  conditions: Conditions,
  speed: MillimetresPerSecond,
) {
  require speed > 0

  claim (speed <= fastest_allowed(envelope, conditions).allowed_speed())
    == (reaches(envelope.measurements, speed)
      and persons_travel(envelope, conditions, speed) is some(travel)
      and clears_curves(
        :distance,
        room_to_stop(conditions, speed, travel),
        envelope.measurements,
        envelope.tolerance,
        speed,
      ))

  stops_in_time(envelope, conditions, speed)
  is_the_highest_curve(:distance, envelope, speed)
}

spec fn room_to_stop(conditions: Conditions, speed: Int, travel: Int) -> Int {
  room = 1000 * (conditions.separation - conditions.margin)
  (room - speed * conditions.reaction_ms - travel).floor_div(1000)
}

// A larger separation never yields a lower cap, or a refusal in place of a cap. Nor does a shorter
// reaction time, a smaller margin or a slower person whose speed is in range.
pub proof fn more_room_is_never_slower(envelope: Envelope, tight: Conditions, roomy: Conditions) {
  require tight.separation <= roomy.separation
  require tight.reaction_ms >= roomy.reaction_ms, tight.margin >= roomy.margin
  require tight.approach_speed == roomy.approach_speed
    or tight.approach_speed > roomy.approach_speed >= 0

  claim if fastest_allowed(envelope, tight) is :granted(low) {
    fastest_allowed(envelope, roomy) is :granted(high) and high.speed() >= low.speed()
  }
}

// A larger tolerance never yields a higher cap, or a cap in place of a refusal.
pub proof fn more_tolerance_is_never_faster(
  narrow: Envelope,
  wide: Envelope,
  conditions: Conditions,
) {
  require narrow.measurements == wide.measurements, narrow.tolerance <= wide.tolerance

  claim if fastest_allowed(wide, conditions) is :granted(low) {
    fastest_allowed(narrow, conditions) is :granted(high) and high.speed() >= low.speed()
  }

  if fastest_allowed(wide, conditions) is :granted(cap) {
    is_never_higher(:distance, narrow, wide, cap.speed())
    is_never_higher(:time, narrow, wide, cap.speed())
  }
}

// Conditions can be built from any live readings. The refusal for an approach speed out of range is
// given just when it is, whatever the table, and gives that number.
pub proof fn every_reading_gets_an_answer(
  envelope: Envelope,
  settings: Conditions,
  separation: Int,
  approach_speed: Int,
) {
  claim match fastest_allowed(envelope, Conditions { ..settings, separation, approach_speed }) {
    :refused(:approach_out_of_range(given)) =>
      given == approach_speed and not (0 <= given <= 1_000_000_000)
    else => 0 <= approach_speed <= 1_000_000_000
  }
}

// The refusal for a missing time is given just when the person is moving, at a speed in range, and
// some row lacks one, whatever the separation.
pub proof fn a_walking_person_needs_every_time(envelope: Envelope, conditions: Conditions) {
  claim (fastest_allowed(envelope, conditions) is :refused(:missing_time(_)))
    == (0 < conditions.approach_speed <= 1_000_000_000
      and any run in envelope.measurements { run.time is none })
}

// The next five are about harm, and don't depend on how the envelope is drawn.

// If any stop that was really measured at or below the cap happened again, it would end outside the
// margin.
pub proof fn no_measured_stop_reaches_the_margin(
  envelope: Envelope,
  conditions: Conditions,
  run: Measurement,
) {
  require envelope.measurements.has(run)

  claim if fastest_allowed(envelope, conditions) is :granted(cap) and run.speed <= cap.speed() {
    1000 * (conditions.separation - run.distance) - cap.speed() * conditions.reaction_ms
      >= 1000 * conditions.margin
  }
}

// A cap that's as fast as a run leaves room for the stop of any of its repeats, however short its
// own was.
pub proof fn no_repeat_reaches_the_margin(
  envelope: Envelope,
  conditions: Conditions,
  run: Measurement,
  repeat: Measurement,
) {
  require envelope.measurements.has(run), envelope.measurements.has(repeat)
  require repeat.payload == run.payload, repeat.speed - run.speed <= envelope.tolerance

  claim if fastest_allowed(envelope, conditions) is :granted(cap) and run.speed <= cap.speed() {
    1000 * (conditions.separation - repeat.distance) - cap.speed() * conditions.reaction_ms
      >= 1000 * conditions.margin
  }
}

// The person never walks into the margin while the machine is still moving, even if it stops as far
// as one run did from the cap or below, and takes as long as another.
pub proof fn nobody_meets_a_moving_machine(
  envelope: Envelope,
  conditions: Conditions,
  far: Measurement,
  long: Measurement,
) {
  require envelope.measurements.has(far), envelope.measurements.has(long)
  require conditions.approach_speed > 0

  claim if fastest_allowed(envelope, conditions) is :granted(cap)
      and far.speed <= cap.speed()
      and long.speed <= cap.speed() {
    long.time is some(time)
      and 1000 * (conditions.separation - far.distance)
          - (cap.speed() + conditions.approach_speed) * conditions.reaction_ms
          - conditions.approach_speed * time
        >= 1000 * conditions.margin
  }
}

// No load is ever driven faster than it was measured.
pub proof fn never_faster_than_measured(
  envelope: Envelope,
  conditions: Conditions,
  run: Measurement,
) {
  require envelope.measurements.has(run)

  claim if fastest_allowed(envelope, conditions) is :granted(cap) {
    envelope.measurements.any(other => other.payload == run.payload and other.speed >= cap.speed())
  }
}

// No load is ever allowed a speed on the strength of another's measurements: a table of just its
// own rows would allow that speed too.
pub proof fn other_payloads_never_raise_a_cap(
  mixed: Envelope,
  alone: Envelope,
  payload: Int,
  conditions: Conditions,
) {
  require alone.tolerance == mixed.tolerance
  require every run in alone.measurements { run.payload == payload and mixed.measurements.has(run) }
  require every run in mixed.measurements { run.payload != payload or alone.measurements.has(run) }

  claim if fastest_allowed(mixed, conditions) is :granted(cap) {
    fastest_allowed(alone, conditions) is :granted(own) and own.speed() >= cap.speed()
  }

  if fastest_allowed(mixed, conditions) is :granted(cap) {
    is_never_higher(:distance, alone, mixed, cap.speed())
    is_never_higher(:time, alone, mixed, cap.speed())
  }
}

// A cap names a row of the table. Either its payload was measured no faster than the cap, or its
// stop is at least as long as the envelope's at the next speed, which didn't fit.
pub proof fn a_cap_names_its_limit(envelope: Envelope, conditions: Conditions) {
  claim if fastest_allowed(envelope, conditions) is :granted(cap) {
    match cap.limit() {
      :end_of_table(run) => run.speed == cap.speed() and is_last(run, envelope.measurements)
      :too_close(rows) => envelope.measurements.has(rows.for_distance)
        and envelope.stopping_distance(cap.speed() + 1) is some(distance)
        and rows.for_distance.distance >= distance
      :kept_steady(_) => false
    }
  }
}

// The rows that are named are those whose lines are highest at the first speed that didn't pass.
pub proof fn the_blocking_row_is_named(envelope: Envelope, conditions: Conditions) {
  claim match fastest_allowed(envelope, conditions) {
    :granted(cap) => if cap.limit() is :too_close(rows) {
      are_blocking(rows, envelope, conditions, cap.speed() + 1)
    }
    :refused(:too_close(shortfall)) => are_blocking(shortfall.blocked_by, envelope, conditions, 1)
    :refused(:missing_time(run)) => is_first_untimed(run, envelope.measurements)
    :refused(:approach_out_of_range(_)) => true
  }

  speed = fastest_allowed(envelope, conditions).allowed_speed()
  if speed < envelope.last.speed {
    highest_is_blocking(:distance, envelope, speed + 1)

    // The row for time is chosen in the same way, at the same speed.
    if envelope.knows(:time) { highest_is_blocking(:time, envelope, speed + 1) }
  }
}

// A row is named for time just when the person is moving.
spec fn are_blocking(
  named: BlockingRows,
  envelope: Envelope,
  conditions: Conditions,
  speed: Int,
) -> Bool {
  is_blocking(:distance, named.for_distance, envelope.measurements, envelope.tolerance, speed)
    and (named.for_time is not none) == (conditions.approach_speed > 0)
    and if named.for_time is some(run) {
      is_blocking(:time, run, envelope.measurements, envelope.tolerance, speed)
    }
}

// A refusal names a row of the table, and exactly the separation from which caps are granted.
pub proof fn a_refusal_says_what_is_needed(
  envelope: Envelope,
  conditions: Conditions,
  separation: Int,
) {
  claim if fastest_allowed(envelope, conditions) is :refused(:too_close(shortfall)) {
    envelope.measurements.has(shortfall.blocked_by.for_distance)
      and (fastest_allowed(envelope, Conditions { ..conditions, separation }) is :granted(_))
        == (separation >= shortfall.needed_separation)
  }

  later = Conditions { ..conditions, separation }
  if fastest_allowed(envelope, later) is :granted(cap) {
    slower_passes_too(envelope, later, 1, cap.speed())
  }
}
