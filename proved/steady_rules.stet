// When the steady check keeps the held speed, and that it keeps the ordinary check's rules too.

import ../specs/answers { are_alike }
import ../speedcap {
  Conditions, Envelope, Measurement, MillimetresPerSecond, SpeedCap, fastest_allowed, passes,
  slower_passes_too, steady_allowed,
}
import ./cap_rules {
  more_room_is_never_slower, more_tolerance_is_never_faster, other_payloads_never_raise_a_cap,
}

// The held speed is kept just when the ordinary cap is above it by no more than the band. Any other
// answer is the ordinary one.
pub proof fn keeps_a_speed_through_a_small_rise(
  envelope: Envelope,
  conditions: Conditions,
  held: SpeedCap?,
  band: MillimetresPerSecond,
) {
  spec ordinary = fastest_allowed(envelope, conditions)
  spec steady = steady_allowed(envelope, conditions, held, band)

  claim if ordinary is :granted(fastest)
      and held is some(earlier)
      and 0 < fastest.speed() - earlier.speed() <= band {
    steady is :granted(cap)
      and cap.speed() == earlier.speed()
      and cap.limit() == :kept_steady(fastest.speed())
      and passes(envelope, conditions, earlier.speed())
  } else {
    are_alike(steady, ordinary)
  }
}

// No band can hold back a fall. The ordinary cap is the fastest speed that passes, so keeping a
// held speed above it would break the separation rule.
pub proof fn a_fall_is_never_held_back(
  envelope: Envelope,
  conditions: Conditions,
  held: SpeedCap,
  band: MillimetresPerSecond,
) {
  spec ordinary = fastest_allowed(envelope, conditions)

  claim if ordinary.allowed_speed() < held.speed() {
    not passes(envelope, conditions, held.speed())
      and are_alike(steady_allowed(envelope, conditions, held, band), ordinary)
  }
}

// A steady cap is never above the ordinary one, or more than the band below it. A refusal is the
// ordinary one, and at a band of 0 so is every answer.
pub proof fn stays_near_the_ordinary_answer(
  envelope: Envelope,
  conditions: Conditions,
  held: SpeedCap?,
  band: MillimetresPerSecond,
) {
  spec ordinary = fastest_allowed(envelope, conditions)
  spec steady = steady_allowed(envelope, conditions, held, band)

  claim match ordinary {
    :granted(fastest) => steady is :granted(cap) and 0 <= fastest.speed() - cap.speed() <= band
    :refused(refusal) => steady is :refused(other) and other == refusal
  }

  claim if band == 0 { are_alike(steady, ordinary) }
}

// The separation rule holds at a steady cap and at every speed below it, whatever cap was held.
pub proof fn steady_stops_in_time(
  envelope: Envelope,
  conditions: Conditions,
  held: SpeedCap?,
  band: MillimetresPerSecond,
  speed: MillimetresPerSecond,
) {
  claim if steady_allowed(envelope, conditions, held, band) is :granted(cap)
      and speed <= cap.speed() {
    passes(envelope, conditions, speed)
  }

  if steady_allowed(envelope, conditions, held, band) is :granted(cap) {
    slower_passes_too(envelope, conditions, speed, cap.speed())
  }
}

// A larger separation never yields a lower steady cap, or a refusal in place of one. Nor does a
// shorter reaction time, a smaller margin or a slower person whose speed is in range.
pub proof fn more_room_is_never_steadily_slower(
  envelope: Envelope,
  tight: Conditions,
  roomy: Conditions,
  held: SpeedCap?,
  band: MillimetresPerSecond,
) {
  require tight.separation <= roomy.separation
  require tight.reaction_ms >= roomy.reaction_ms, tight.margin >= roomy.margin
  require tight.approach_speed == roomy.approach_speed
    or tight.approach_speed > roomy.approach_speed >= 0

  claim if steady_allowed(envelope, tight, held, band) is :granted(low) {
    steady_allowed(envelope, roomy, held, band) is :granted(high) and high.speed() >= low.speed()
  }

  more_room_is_never_slower(envelope, tight, roomy)
}

// A larger tolerance never yields a higher steady cap, or one in place of a refusal.
pub proof fn more_tolerance_is_never_steadily_faster(
  narrow: Envelope,
  wide: Envelope,
  conditions: Conditions,
  held: SpeedCap?,
  band: MillimetresPerSecond,
) {
  require narrow.measurements == wide.measurements, narrow.tolerance <= wide.tolerance

  claim if steady_allowed(wide, conditions, held, band) is :granted(low) {
    steady_allowed(narrow, conditions, held, band) is :granted(high) and high.speed() >= low.speed()
  }

  more_tolerance_is_never_faster(narrow, wide, conditions)
}

// No load gets a higher steady cap than a table of just its own rows would give it.
pub proof fn other_payloads_never_raise_a_steady_cap(
  mixed: Envelope,
  alone: Envelope,
  payload: Int,
  conditions: Conditions,
  held: SpeedCap?,
  band: MillimetresPerSecond,
) {
  require alone.tolerance == mixed.tolerance
  require every run in alone.measurements { run.payload == payload and mixed.measurements.has(run) }
  require every run in mixed.measurements { run.payload != payload or alone.measurements.has(run) }

  claim if steady_allowed(mixed, conditions, held, band) is :granted(cap) {
    steady_allowed(alone, conditions, held, band) is :granted(own) and own.speed() >= cap.speed()
  }

  other_payloads_never_raise_a_cap(mixed, alone, payload, conditions)
}

// The last two are about harm, and don't depend on when a speed is kept.

// Whatever cap was held, a stop that was really measured at or below the new cap would end outside
// the margin, even if the person kept walking for as long as another such stop took.
pub proof fn no_held_cap_reaches_the_margin(
  envelope: Envelope,
  conditions: Conditions,
  held: SpeedCap?,
  band: MillimetresPerSecond,
  far: Measurement,
  long: Measurement,
) {
  require envelope.measurements.has(far), envelope.measurements.has(long)

  claim if steady_allowed(envelope, conditions, held, band) is :granted(cap)
      and far.speed <= cap.speed()
      and long.speed <= cap.speed() {
    1000 * (conditions.separation - far.distance)
        - (cap.speed() + conditions.approach_speed) * conditions.reaction_ms
        - conditions.approach_speed * (long.time else 0)
      >= 1000 * conditions.margin
  }
}

// In a control loop, the machine never speeds up from one reading to the next while the person
// comes closer or stays put, and never slows down while they move away.
pub proof fn the_cap_never_moves_the_wrong_way(
  envelope: Envelope,
  before: Conditions,
  separation: Int,
  held: SpeedCap?,
  band: MillimetresPerSecond,
) {
  spec now = Conditions { ..before, separation }

  claim if steady_allowed(envelope, before, held, band) is :granted(cap) {
    next = steady_allowed(envelope, now, cap, band).allowed_speed()
    (separation > before.separation or next <= cap.speed())
      and (separation < before.separation or next >= cap.speed())
  }

  // The ordinary cap moves the right way.
  if separation <= before.separation {
    more_room_is_never_slower(envelope, now, before)
  } else {
    more_room_is_never_slower(envelope, before, now)
  }
}
