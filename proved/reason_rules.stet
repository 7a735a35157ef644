// What the ordinary check gives as its reason: each kind of refusal, and the rows that it names.

import ../measurement { Quantity }
import ../ramp { outranks_follows_rows }
import ../specs/curves { is_blocking, is_named_before }
import ../specs/tables { is_first_untimed, is_last }
import ../speedcap {
  BlockingRows, Conditions, Envelope, MillimetresPerSecond, fastest_allowed, slower_passes_too,
}

// Conditions can be built from any live readings. The refusal for an approach speed out of range is
// given just when it is, whatever the table, and gives that number.
pub proof fn every_reading_gets_an_answer(
  envelope: Envelope,
  settings: Conditions,
  separation: Int,
  approach_speed: Int,
) {
  claim match fastest_allowed(envelope, Conditions { ..settings, separation, approach_speed }) {
    :refused(:approach_out_of_range(given)) =>
      given == approach_speed and not (0 <= given <= 1_000_000_000)
    else => 0 <= approach_speed <= 1_000_000_000
  }
}

// The refusal for a missing time is given just when the person is moving, at a speed in range, and
// some row lacks one, whatever the separation.
pub proof fn a_walking_person_needs_every_time(envelope: Envelope, conditions: Conditions) {
  claim (fastest_allowed(envelope, conditions) is :refused(:missing_time(_)))
    == (0 < conditions.approach_speed <= 1_000_000_000
      and any run in envelope.measurements { run.time is none })
}

// A refusal names a row of the table, and exactly the separation from which caps are granted.
pub proof fn a_refusal_says_what_is_needed(
  envelope: Envelope,
  conditions: Conditions,
  separation: Int,
) {
  claim if fastest_allowed(envelope, conditions) is :refused(:too_close(shortfall)) {
    envelope.measurements.has(shortfall.blocked_by.for_distance)
      and (fastest_allowed(envelope, Conditions { ..conditions, separation }) is :granted(_))
        == (separation >= shortfall.needed_separation)
  }

  later = Conditions { ..conditions, separation }
  if fastest_allowed(envelope, later) is :granted(cap) {
    slower_passes_too(envelope, later, 1, cap.speed())
  }
}

// A cap names a row of the table. Either its payload was measured no faster than the cap, or its
// stop is at least as long as the envelope's at the next speed, which didn't fit.
pub proof fn a_cap_names_its_limit(envelope: Envelope, conditions: Conditions) {
  claim if fastest_allowed(envelope, conditions) is :granted(cap) {
    match cap.limit() {
      :end_of_table(run) => run.speed == cap.speed() and is_last(run, envelope.measurements)
      :too_close(rows) => envelope.measurements.has(rows.for_distance)
        and envelope.stopping_distance(cap.speed() + 1) is some(distance)
        and rows.for_distance.distance >= distance
      :kept_steady(_) => false
    }
  }
}

// The rows that are named are those whose lines are highest at the first speed that didn't pass.
pub proof fn the_blocking_row_is_named(envelope: Envelope, conditions: Conditions) {
  claim match fastest_allowed(envelope, conditions) {
    :granted(cap) => if cap.limit() is :too_close(rows) {
      are_blocking(rows, envelope, conditions, cap.speed() + 1)
    }
    :refused(:too_close(shortfall)) => are_blocking(shortfall.blocked_by, envelope, conditions, 1)
    :refused(:missing_time(run)) => is_first_untimed(run, envelope.measurements)
    :refused(:approach_out_of_range(_)) => true
  }

  speed = fastest_allowed(envelope, conditions).allowed_speed()
  if speed < envelope.last.speed {
    highest_is_blocking(:distance, envelope, speed + 1)

    // The row for time is chosen in the same way, at the same speed.
    if envelope.knows(:time) { highest_is_blocking(:time, envelope, speed + 1) }
  }
}

// A row is named for time just when the person is moving.
spec fn are_blocking(
  named: BlockingRows,
  envelope: Envelope,
  conditions: Conditions,
  speed: Int,
) -> Bool {
  is_blocking(:distance, named.for_distance, envelope.measurements, envelope.tolerance, speed)
    and (named.for_time is not none) == (conditions.approach_speed > 0)
    and if named.for_time is some(run) {
      is_blocking(:time, run, envelope.measurements, envelope.tolerance, speed)
    }
}

// The highest ramp's row is the one to name.
pub proof fn highest_is_blocking(
  quantity: Quantity,
  envelope: Envelope,
  speed: MillimetresPerSecond,
) {
  require envelope.knows(quantity)

  claim is_blocking(
    quantity,
    envelope.highest_at(quantity, speed).run,
    envelope.measurements,
    envelope.tolerance,
    speed,
  )

  highest = envelope.highest_at(quantity, speed)

  // No ramp outranks the highest, and ramps rank as their rows do.
  prove every row, run in envelope.measurements {
    not is_named_before(
      quantity, run, highest.run, envelope.measurements, envelope.tolerance, speed,
    )
  } by {
    outranks_follows_rows(
      quantity,
      envelope.ramps_of(quantity)[row],
      highest,
      envelope.measurements,
      envelope.tolerance,
      speed,
    )
  }
}
