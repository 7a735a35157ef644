// How fast a cap the ordinary check grants.

import ../specs/curves { clears_curves }
import ../specs/tables { reaches }
import ../speedcap {
  Conditions, Envelope, Measurement, MillimetresPerSecond, fastest_allowed, persons_travel,
  slower_passes_too,
}
import ./envelope_rules { is_never_higher, is_the_highest_curve }

// At a granted cap and at every speed below it, the reaction distance, the stopping distance and
// the person's travel together never exceed the separation minus the margin. Both sides are in
// micrometres.
pub proof fn stops_in_time(
  envelope: Envelope,
  conditions: Conditions,
  speed: MillimetresPerSecond,
) {
  claim if fastest_allowed(envelope, conditions) is :granted(cap) and speed <= cap.speed() {
    envelope.stopping_distance(speed) is some(distance)
      and speed * conditions.reaction_ms + 1000 * distance
        <= 1000 * (conditions.separation - conditions.margin)
      and if conditions.approach_speed > 0 {
        envelope.stopping_time(speed) is some(time)
          and speed * conditions.reaction_ms
              + 1000 * distance
              + conditions.approach_speed * (conditions.reaction_ms + time)
            <= 1000 * (conditions.separation - conditions.margin)
      }
  }

  if fastest_allowed(envelope, conditions) is :granted(cap) {
    slower_passes_too(envelope, conditions, speed, cap.speed())
  }
}

// A speed is allowed just when the rows support it: every payload was measured that fast, the
// person's travel is known, and the whole millimetres that are left after that and after reacting
// clear every payload's curve.
pub proof fn allows_what_the_rows_support(
  envelope: Envelope,
  conditions: Conditions,
  speed: MillimetresPerSecond,
) {
  require speed > 0

  claim (speed <= fastest_allowed(envelope, conditions).allowed_speed())
    == (reaches(envelope.measurements, speed)
      and persons_travel(envelope, conditions, speed) is some(travel)
      and clears_curves(
        :distance,
        room_to_stop(conditions, speed, travel),
        envelope.measurements,
        envelope.tolerance,
        speed,
      ))

  stops_in_time(envelope, conditions, speed)
  is_the_highest_curve(:distance, envelope, speed)
}

spec fn room_to_stop(conditions: Conditions, speed: Int, travel: Int) -> Int {
  room = 1000 * (conditions.separation - conditions.margin)
  (room - speed * conditions.reaction_ms - travel).floor_div(1000)
}

// A larger separation never yields a lower cap, or a refusal in place of a cap. Nor does a shorter
// reaction time, a smaller margin or a slower person whose speed is in range.
pub proof fn more_room_is_never_slower(envelope: Envelope, tight: Conditions, roomy: Conditions) {
  require tight.separation <= roomy.separation
  require tight.reaction_ms >= roomy.reaction_ms, tight.margin >= roomy.margin
  require tight.approach_speed == roomy.approach_speed
    or tight.approach_speed > roomy.approach_speed >= 0

  claim if fastest_allowed(envelope, tight) is :granted(low) {
    fastest_allowed(envelope, roomy) is :granted(high) and high.speed() >= low.speed()
  }
}

// A larger tolerance never yields a higher cap, or a cap in place of a refusal.
pub proof fn more_tolerance_is_never_faster(
  narrow: Envelope,
  wide: Envelope,
  conditions: Conditions,
) {
  require narrow.measurements == wide.measurements, narrow.tolerance <= wide.tolerance

  claim if fastest_allowed(wide, conditions) is :granted(low) {
    fastest_allowed(narrow, conditions) is :granted(high) and high.speed() >= low.speed()
  }

  if fastest_allowed(wide, conditions) is :granted(cap) {
    is_never_higher(:distance, narrow, wide, cap.speed())
    is_never_higher(:time, narrow, wide, cap.speed())
  }
}

// The rest are about harm, and don't depend on how the envelope is drawn.

// A cap that's as fast as a run leaves room for the stop of any of its repeats, however short its
// own was. A run counts as its own repeat, so any stop that was really measured at or below the cap
// would end outside the margin.
pub proof fn no_repeat_reaches_the_margin(
  envelope: Envelope,
  conditions: Conditions,
  run: Measurement,
  repeat: Measurement,
) {
  require envelope.measurements.has(run), envelope.measurements.has(repeat)
  require repeat.payload == run.payload, repeat.speed - run.speed <= envelope.tolerance

  claim if fastest_allowed(envelope, conditions) is :granted(cap) and run.speed <= cap.speed() {
    1000 * (conditions.separation - repeat.distance) - cap.speed() * conditions.reaction_ms
      >= 1000 * conditions.margin
  }
}

// The person never walks into the margin while the machine is still moving, even if it stops as far
// as one run did from the cap or below, and takes as long as another.
pub proof fn nobody_meets_a_moving_machine(
  envelope: Envelope,
  conditions: Conditions,
  far: Measurement,
  long: Measurement,
) {
  require envelope.measurements.has(far), envelope.measurements.has(long)
  require conditions.approach_speed > 0

  claim if fastest_allowed(envelope, conditions) is :granted(cap)
      and far.speed <= cap.speed()
      and long.speed <= cap.speed() {
    long.time is some(time)
      and 1000 * (conditions.separation - far.distance)
          - (cap.speed() + conditions.approach_speed) * conditions.reaction_ms
          - conditions.approach_speed * time
        >= 1000 * conditions.margin
  }
}

// No load is ever driven faster than it was measured.
pub proof fn never_faster_than_measured(
  envelope: Envelope,
  conditions: Conditions,
  run: Measurement,
) {
  require envelope.measurements.has(run)

  claim if fastest_allowed(envelope, conditions) is :granted(cap) {
    envelope.measurements.any(other => other.payload == run.payload and other.speed >= cap.speed())
  }
}

// No load is ever allowed a speed on the strength of another's measurements: a table of just its
// own rows would allow that speed too.
pub proof fn other_payloads_never_raise_a_cap(
  mixed: Envelope,
  alone: Envelope,
  payload: Int,
  conditions: Conditions,
) {
  require alone.tolerance == mixed.tolerance
  require every run in alone.measurements { run.payload == payload and mixed.measurements.has(run) }
  require every run in mixed.measurements { run.payload != payload or alone.measurements.has(run) }

  claim if fastest_allowed(mixed, conditions) is :granted(cap) {
    fastest_allowed(alone, conditions) is :granted(own) and own.speed() >= cap.speed()
  }

  if fastest_allowed(mixed, conditions) is :granted(cap) {
    is_never_higher(:distance, alone, mixed, cap.speed())
    is_never_higher(:time, alone, mixed, cap.speed())
  }
}
