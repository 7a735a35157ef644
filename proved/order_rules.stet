// Neither the order of a table's rows nor a row that's given twice changes an answer.

import ../measurement { Quantity }
import ../specs/answers { are_alike }
import ../specs/curves { is_blocking, is_named_before, line_height }
import ../specs/tables { is_last, same_rows }
import ../speedcap { Conditions, Envelope, Measurement, MillimetresPerSecond, fastest_allowed }
import ./envelope_rules { is_never_higher }
import ./reason_rules { highest_is_blocking }

// The tolerances may differ, here and in `same_end`.
pub proof fn same_rejection(
  a: [Measurement],
  b: [Measurement],
  a_tolerance: MillimetresPerSecond,
  b_tolerance: MillimetresPerSecond,
) {
  require same_rows(a, b)

  claim if Envelope.new(a, a_tolerance) fails :empty { Envelope.new(b, b_tolerance) fails :empty }
  claim if Envelope.new(a, a_tolerance) fails :never_moved(payload) {
    Envelope.new(b, b_tolerance) fails :never_moved(payload)
  }

  claim if Envelope.new(a, a_tolerance) fails :impossible_row(run) {
    Envelope.new(b, b_tolerance) fails :impossible_row(run)
  }
}

pub proof fn same_end(a: Envelope, b: Envelope) {
  require same_rows(a.measurements, b.measurements)

  claim a.last == b.last

  same_last(a.last, b.last, a.measurements, b.measurements)
}

pub proof fn same_envelope(a: Envelope, b: Envelope, speed: MillimetresPerSecond) {
  require same_rows(a.measurements, b.measurements), a.tolerance == b.tolerance

  claim a.stopping_distance(speed) == b.stopping_distance(speed)
  claim a.stopping_time(speed) == b.stopping_time(speed)

  // Neither is higher than the other.
  is_never_higher(:distance, a, b, speed)
  is_never_higher(:distance, b, a, speed)
  is_never_higher(:time, a, b, speed)
  is_never_higher(:time, b, a, speed)
}

pub proof fn same_answer(a: Envelope, b: Envelope, conditions: Conditions) {
  require same_rows(a.measurements, b.measurements), a.tolerance == b.tolerance

  claim are_alike(fastest_allowed(a, conditions), fastest_allowed(b, conditions))

  speed = fastest_allowed(a, conditions).allowed_speed()
  other_speed = fastest_allowed(b, conditions).allowed_speed()
  same_end(a, b)

  // Each table's cap passes on the other's envelope.
  same_envelope(a, b, speed)
  same_envelope(a, b, other_speed)
  prove speed == other_speed
  if speed < a.last.speed {
    same_envelope(a, b, speed + 1)
    same_highest_row(:distance, a, b, speed + 1)
    if a.knows(:time) { same_highest_row(:time, a, b, speed + 1) }
  }
}

// The rest are lemmas for those rules.

proof fn same_highest_row(
  quantity: Quantity,
  a: Envelope,
  b: Envelope,
  speed: MillimetresPerSecond,
) {
  require same_rows(a.measurements, b.measurements), a.tolerance == b.tolerance
  require a.knows(quantity), b.knows(quantity)

  claim a.highest_at(quantity, speed).run == b.highest_at(quantity, speed).run

  // Both tables name a blocking row, and there is only one.
  highest_is_blocking(quantity, a, speed)
  highest_is_blocking(quantity, b, speed)
  same_blocking_row(
    quantity,
    a.highest_at(quantity, speed).run,
    b.highest_at(quantity, speed).run,
    a.measurements,
    b.measurements,
    a.tolerance,
    speed,
  )
}

proof fn same_last(ours: Measurement, theirs: Measurement, a: [Measurement], b: [Measurement]) {
  require same_rows(a, b), is_last(ours, a), is_last(theirs, b)

  claim ours == theirs
}

// The rule for naming a row leaves no choice.
proof fn same_blocking_row(
  quantity: Quantity,
  ours: Measurement,
  theirs: Measurement,
  a: [Measurement],
  b: [Measurement],
  tolerance: MillimetresPerSecond,
  speed: Int,
) {
  require same_rows(a, b),
    is_blocking(quantity, ours, a, tolerance, speed),
    is_blocking(quantity, theirs, b, tolerance, speed)

  claim ours == theirs

  same_line(quantity, ours, a, b, tolerance, speed)
  same_line(quantity, theirs, a, b, tolerance, speed)
  prove not is_named_before(quantity, ours, theirs, b, tolerance, speed)
    and not is_named_before(quantity, theirs, ours, a, tolerance, speed)
}

proof fn same_line(
  quantity: Quantity,
  run: Measurement,
  a: [Measurement],
  b: [Measurement],
  tolerance: MillimetresPerSecond,
  speed: Int,
) {
  require same_rows(a, b)

  claim line_height(quantity, run, a, tolerance, speed)
    == line_height(quantity, run, b, tolerance, speed)
}
