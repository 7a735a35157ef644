// The package's rules, stated with only its public calls and the rows that were loaded. This file
// is only here for its proofs, and the package's users can't import it.

must be proved

import ./envelope { is_last }
import ./ramp { covers_line }
import ./speedcap {
  Conditions, Envelope, Measurement, MillimetresPerSecond, fastest_allowed, passes,
  slower_passes_too,
}

// The envelope is never below a measured point, at its speed or any higher one.
pub proof fn covers_every_run(envelope: Envelope, run: Measurement, speed: MillimetresPerSecond) {
  require envelope.measurements.has(run), run.speed <= speed

  claim if envelope.stopping_distance(speed) is some(distance) { distance >= run.distance }
}

// Between two neighbouring speeds of one payload, the envelope is never below the exact straight
// line, whatever was measured with other payloads.
pub proof fn covers_every_line(
  envelope: Envelope,
  from: Measurement,
  to: Measurement,
  speed: MillimetresPerSecond,
) {
  require envelope.measurements.has(from), envelope.measurements.has(to)
  require from.payload == to.payload, from.speed < speed < to.speed
  require every run in envelope.measurements {
    not (run.payload == to.payload and from.speed < run.speed < to.speed)
  }

  claim if envelope.stopping_distance(speed) is some(distance) {
    distance * (to.speed - from.speed)
      >= from.distance * (to.speed - speed) + to.distance * (speed - from.speed)
  }

  // The line is under the ramp up to `to` if it rises, and under the level of `from` if it falls.
  if envelope.stopping_distance(speed) is some(distance)
      and envelope.measurements.find(to) is some(row) {
    if from.distance <= to.distance {
      ramp = envelope.ramps[row]
      prove ramp.start_speed == from.speed and ramp.start_distance >= from.distance
      prove covers_line(distance, speed, ramp.start_speed, ramp.start_distance, to)
    } else {
      covers_every_run(envelope, from, speed)
    }
  }
}

// The same goes for the line from standing still to a payload's slowest run.
pub proof fn covers_the_first_line(
  envelope: Envelope,
  to: Measurement,
  speed: MillimetresPerSecond,
) {
  require envelope.measurements.has(to), speed < to.speed
  require every run in envelope.measurements { run.payload != to.payload or run.speed >= to.speed }

  claim if envelope.stopping_distance(speed) is some(distance) {
    distance * to.speed >= to.distance * speed
  }
}

// At a granted cap and at every speed below it, the reaction distance plus the envelope's stopping
// distance never exceeds the separation minus the margin. Both sides are in micrometres.
pub proof fn stops_in_time(
  envelope: Envelope,
  conditions: Conditions,
  speed: MillimetresPerSecond,
) {
  claim if fastest_allowed(envelope, conditions) is :granted(cap) and speed <= cap.speed() {
    envelope.stopping_distance(speed) is some(distance)
      and speed * conditions.reaction_ms + 1000 * distance
        <= 1000 * (conditions.separation - conditions.margin)
  }

  if fastest_allowed(envelope, conditions) is :granted(cap) {
    slower_passes_too(envelope, conditions, speed, cap.speed())
  }
}

// A larger separation never yields a lower cap, or a refusal in place of a cap. Nor does a shorter
// reaction time or a smaller margin.
pub proof fn more_room_is_never_slower(envelope: Envelope, tight: Conditions, roomy: Conditions) {
  require tight.separation <= roomy.separation
  require tight.reaction_ms >= roomy.reaction_ms, tight.margin >= roomy.margin

  claim if fastest_allowed(envelope, tight) is :granted(low) {
    fastest_allowed(envelope, roomy) is :granted(high) and high.speed() >= low.speed()
  }
}

// The next two are about harm, and don't depend on how the envelope is drawn.

// If any stop that was really measured at or below the cap happened again, it would end outside the
// margin.
pub proof fn no_measured_stop_reaches_the_margin(
  envelope: Envelope,
  conditions: Conditions,
  run: Measurement,
) {
  require envelope.measurements.has(run)

  claim if fastest_allowed(envelope, conditions) is :granted(cap) and run.speed <= cap.speed() {
    1000 * (conditions.separation - run.distance) - cap.speed() * conditions.reaction_ms
      >= 1000 * conditions.margin
  }
}

// No load is ever driven faster than it was measured.
pub proof fn never_faster_than_measured(
  envelope: Envelope,
  conditions: Conditions,
  run: Measurement,
) {
  require envelope.measurements.has(run)

  claim if fastest_allowed(envelope, conditions) is :granted(cap) {
    envelope.measurements.any(other => other.payload == run.payload and other.speed >= cap.speed())
  }
}

// A cap names a row of the table. Either its payload was measured no faster than the cap, or its
// stop is at least as long as the envelope's at the next speed, which didn't fit.
pub proof fn a_cap_names_its_limit(envelope: Envelope, conditions: Conditions) {
  claim if fastest_allowed(envelope, conditions) is :granted(cap) {
    match cap.limit() {
      :end_of_table(run) => run.speed == cap.speed() and is_last(run, envelope.measurements)
      :too_close(run) => envelope.measurements.has(run)
        and envelope.stopping_distance(cap.speed() + 1) is some(distance)
        and run.distance >= distance
    }
  }
}

// A refusal names a row of the table, and exactly the separation from which caps are granted.
pub proof fn a_refusal_says_what_is_needed(
  envelope: Envelope,
  conditions: Conditions,
  separation: Int,
) {
  claim if fastest_allowed(envelope, conditions) is :refused(refusal) {
    envelope.measurements.has(refusal.blocked_by)
      and (fastest_allowed(envelope, Conditions { ..conditions, separation }) is :granted(_))
        == (separation >= refusal.needed_separation)
  }

  later = Conditions { ..conditions, separation }
  if fastest_allowed(envelope, later) is :granted(cap) {
    slower_passes_too(envelope, later, 1, cap.speed())
  }
}
